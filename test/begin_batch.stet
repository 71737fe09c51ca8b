// Begins 100,000 of 200,000 tasks as one change, which has to take seconds and not minutes.

import ./support/workloads { Shape, roster_of }

fn main() {
  var roster = roster_of(1000)
  tasks = Shape.scattered.tasks(200_000, 1000)
  _ = roster.add_tasks(tasks)

  pairs = tasks[..100_000].map(((task, workers)) => (task, workers[0]))
  start = Clock.monotonic()
  _ = roster.begin_tasks(pairs)
  elapsed = Clock.monotonic() - start
  Console.print("began {pairs.size} tasks in {elapsed}")
  if elapsed >= 1m { panic("the batch took a minute or more") }

  for (task, worker) in pairs {
    if roster.worker_of(task) != worker or not roster.is_begun(task) {
      panic("a task isn't with the worker who began it")
    }
  }
}
