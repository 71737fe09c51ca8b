// Replaces 100 of 1,000 workers who share 200,000 tasks, which has to take seconds at most.

import fairloads { Roster }
import ./support/timing { finish_within }
import ./support/workloads { Shape, roster_of }

fn replace_and_check(edit roster: Roster<Int, Int>, leaver: Int, stand_in: Int) {
  held = roster.tasks_of(leaver) else panic("the leaver is present")
  handoffs = roster.replace_worker(leaver, stand_in)
  if handoffs.map(handoff => handoff.task).sorted() != held.sorted()
      or handoffs.any(handoff => handoff.from != leaver or handoff.to != stand_in) {
    panic("the handoffs aren't just the leaver's tasks, going to the stand-in")
  }
}

fn main() {
  var roster = roster_of(1000)
  _ = roster.add_tasks(Shape.scattered.tasks(200_000, 1000))

  finish_within(10s, "replacing 100 workers", () => {
    for leaver in 0..100 { replace_and_check(edit roster, leaver, 1000 + leaver) }
  })
}
