// Begins 100,000 of 200,000 tasks as one change, which has to take seconds and not minutes.

import fairloads { Roster }
import random

fn main() {
  var rng = random.new(1), roster = Roster<Int, Int>.new(List.filled_by(1000, worker => worker))
  tasks = List.filled_by(200_000, task => (task, List.filled_by(3, _ => rng.below(1000))))
  _ = roster.add_tasks(tasks)

  pairs = tasks[..100_000].map(((task, workers)) => (task, workers[0]))
  start = Clock.monotonic()
  _ = roster.begin_tasks(pairs)
  elapsed = Clock.monotonic() - start
  Console.print("began {pairs.size} tasks in {elapsed}")
  if elapsed >= 1m { panic("the batch took a minute or more") }

  for (task, worker) in pairs {
    if roster.worker_of(task) != worker or not roster.is_begun(task) {
      panic("a task isn't with the worker who began it")
    }
  }
}
