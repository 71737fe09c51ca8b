// Replaces 100 of 1,000 workers who share 200,000 tasks, which has to take seconds at most.

import ./support/workloads { Shape, roster_of }

fn main() {
  var roster = roster_of(1000)
  _ = roster.add_tasks(Shape.scattered.tasks(200_000, 1000))

  start = Clock.monotonic()
  for leaver in 0..100 {
    stand_in = 1000 + leaver
    held = roster.tasks_of(leaver) else panic("the leaver is present")
    handoffs = roster.replace_worker(leaver, stand_in)
    if handoffs.map(handoff => handoff.task).sorted() != held.sorted()
        or handoffs.any(handoff => handoff.from != leaver or handoff.to != stand_in) {
      panic("the handoffs aren't just the leaver's tasks, going to the stand-in")
    }
  }

  elapsed = Clock.monotonic() - start
  Console.print("replaced 100 workers in {elapsed}")
  if elapsed >= 10s { panic("the takeovers took ten seconds or more") }
}
