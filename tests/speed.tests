// Checks that work doesn't grow much faster than the input. It's counted in the test runner's
// steps, so a slow machine makes no difference.

import fairloads { Roster }
import runtime

fn steps_of<E>(work: fn() fails E) -> Int fails E {
  before = runtime.read(:test_steps) else panic("tests count their steps")
  work()
  (runtime.read(:test_steps) else panic("tests count their steps")) - before
}

// Four times the tasks may take six times the steps. Quadratic work would take sixteen.
fn check_growth<E>(steps_for: fn(Size) -> Int fails E) fails E {
  expect steps_for(4000) <= 6 * steps_for(1000)
}

test "one worker can cover for many absent owners" {
  check_growth(count => {
    var roster = Roster<Int, Int>.new([0])
    tasks: List<(Int, List<Int>)> = List.filled_by(count, task => (task, [0, -1 - task]))
    steps_of(() => { _ = roster.add_tasks(tasks) })
  })
}
