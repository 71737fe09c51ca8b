// Replaces 100 of 1,000 workers who share 200,000 tasks, which has to take seconds at most.

import fairloads { Roster }
import random

fn main() {
  var rng = random.new(1), roster = Roster<Int, Int>.new(List.filled_by(1000, worker => worker))
  _ = roster.add_tasks(
    List.filled_by(200_000, task => (task, List.filled_by(3, _ => rng.below(1000))))
  )

  start = Clock.monotonic()
  for leaver in 0..100 {
    stand_in = 1000 + leaver
    held = roster.tasks_of(leaver) else panic("the leaver is present")
    handoffs = roster.replace_worker(leaver, stand_in)
    if handoffs.map(handoff => handoff.task).sorted() != held.sorted()
        or handoffs.any(handoff => handoff.from != leaver or handoff.to != stand_in) {
      panic("the handoffs aren't just the leaver's tasks, going to the stand-in")
    }
  }

  elapsed = Clock.monotonic() - start
  Console.print("replaced 100 workers in {elapsed}")
  if elapsed >= 10s { panic("the takeovers took ten seconds or more") }
}
