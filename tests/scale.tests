// Cases that are too long or too large for the model.

import ../test/support/workloads { roster_of }

fn numbers(count: Size) -> List<Int> { List.filled_by(count, n => n) }

test "a chain can run through 50,000 workers, in either direction" {
  last = 50_000
  var roster = roster_of(last + 1)
  for task in 0..last { _ = roster.add_task(task, [task, task + 1]) }

  // Only the last worker is free, so every task moves up.
  expect roster.add_task(-1, [0]).size == last + 1
  expect roster.add_task(last, [last]).size == 1

  // Now the last worker holds two, so every task moves back.
  expect roster.remove_task(-1).size == last + 1
  expect roster.loads().all((_, load) => load == 1)
}

test "a second worker takes exactly half of a large backlog" {
  var roster = roster_of(1)
  _ = roster.add_tasks(numbers(100_000).map(task => (task, numbers(2))))
  expect roster.add_worker(1).size == 50_000
  expect roster.remove_worker(0).size == 50_000
}

test "nested skills make one bottleneck for each tier" {
  // Worker n is the last who may do 400 - 2n of the tasks, so that's their fair load.
  var roster = roster_of(201), task = 0
  for worker in reverse 0..200 {
    for _ in 0..400 - 2 * worker {
      _ = roster.add_task(task, [0, worker / 2, worker])
      task += 1
    }
  }

  expect roster.loads().all((worker, load) => load == 400 - 2 * worker)
  expect roster.bottlenecks().flat_map(group => group.workers) == numbers(200)
  expect roster.bottlenecks().size == 200
}
