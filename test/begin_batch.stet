// Begins 100,000 of 200,000 tasks as one change, which has to take seconds and not minutes.

import ./support/timing { finish_within }
import ./support/workloads { Shape, roster_of }

fn main() {
  var roster = roster_of(1000)
  tasks = Shape.scattered.tasks(200_000, 1000)
  _ = roster.add_tasks(tasks)

  pairs = tasks[..100_000].map(((task, workers)) => (task, workers[0]))
  finish_within(1m, "beginning half of the tasks", () => { _ = roster.begin_tasks(pairs) })

  for (task, worker) in pairs {
    if roster.worker_of(task) != worker or not roster.is_begun(task) {
      panic("a task isn't with the worker who began it")
    }
  }
}
