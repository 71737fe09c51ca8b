// Measures work in the test runner's steps, so that a slow machine makes no difference.

import runtime

pub fn steps_of<E>(work: fn() fails E) -> Int fails E {
  before = runtime.read(:test_steps) else panic("tests count their steps")
  work()
  (runtime.read(:test_steps) else panic("tests count their steps")) - before
}
