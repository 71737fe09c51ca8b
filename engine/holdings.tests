fn three_of_each() -> Holdings {
  var holdings = Holdings.new()
  for _ in 0..3 {
    holdings.push_task()
    holdings.push_worker()
  }

  holdings
}

fn Holdings.give(edit self, task: TaskId, worker: WorkerId) {
  @lift(task)
  @put(task, Place { worker, skill: 7 })
}

test "loads and piles follow the tasks" {
  var holdings = three_of_each()
  holdings.give(0, 0)
  holdings.give(1, 1)
  holdings.give(0, 1)
  expect holdings.loads == [0, 2, 0] and holdings.piles[0].by_skill.is_empty()
  expect holdings.top(Place { worker: 1, skill: 7 }) == 0
  expect holdings.holder(0) == 1 and holdings.holder(2) is none
}

test "a task that changes hands twice makes one move, or none if it comes back" {
  var holdings = three_of_each()
  holdings.give(0, 0)
  holdings.give(1, 0)
  expect holdings.take_moves()
    == [Move { task: 0, from: none, to: 0 }, Move { task: 1, from: none, to: 0 }]

  holdings.give(0, 1)
  holdings.give(0, 2)
  holdings.give(1, 1)
  holdings.give(1, 0)
  expect holdings.take_moves() == [Move { task: 0, from: 0, to: 2 }]

  holdings.lift(1)
  expect holdings.take_moves() == [Move { task: 1, from: 0, to: none }]
  expect holdings.take_moves().is_empty()
}
