// The workers are all present, and each list is a task's. The moves so far are forgotten.
fn balancer_of(worker_count: Size, tasks: [List<WorkerId>]) -> Balancer {
  var balancer = Balancer.new()
  for worker in 0..worker_count {
    balancer.push_worker()
    balancer.arrive(worker)
  }

  for workers in tasks { balancer.add(workers) }
  _ = balancer.take_moves()
  balancer
}

fn Balancer.add(edit self, workers: [WorkerId]) {
  @push_task()
  @set_eligible(@board.holdings.places.size - 1, workers)
}

fn Balancer.begin(edit self, task: TaskId, worker: WorkerId) {
  @begin_all(Map.of_pairs([(task, worker)]))
}

fn Balancer.loads(self) -> [Size] { @board.holdings.loads }

fn Balancer.moves_text(edit self) -> Text {
  name = ["a", "b", "c", "d", "nobody"]
  @take_moves()
    .map(move => "{move.task}: {name[move.from else 4]} to {name[move.to else 4]}")
    .join(", ")
}

test "a new task goes to its least loaded worker" {
  var balancer = balancer_of(2, [[0]])
  balancer.add([0, 1])
  expect balancer.moves_text() == "1: nobody to b"
}

test "a chain of handoffs makes room for a new task" {
  var balancer = balancer_of(3, [[0, 1], [1, 2]])
  balancer.add([0])
  expect balancer.moves_text() == "1: b to c, 0: a to b, 2: nobody to a"
  expect balancer.loads() == [1, 1, 1]
}

test "an overload stays when no chain relieves it" {
  expect balancer_of(3, [[0, 1], [0], [0], [0], [1, 2]]).loads() == [3, 1, 1]
}

test "a worker who leaves sets off a chain, and pulls a task back on returning" {
  var balancer = balancer_of(3, [[0, 1], [1], [2], [1, 2]])
  expect balancer.loads() == [1, 2, 1]
  balancer.leave(0)
  expect balancer.moves_text() == "0: a to b, 3: b to c"
  balancer.arrive(0)
  expect balancer.moves_text() == "0: b to a"
}

test "tasks wait while all of their workers are absent" {
  var balancer = balancer_of(2, [[0], [0]])
  balancer.leave(0)
  expect balancer.moves_text() == "0: a to nobody, 1: a to nobody"
  balancer.arrive(0)
  expect balancer.moves_text() == "0: nobody to a, 1: nobody to a"
}

test "a newcomer relieves the busiest first, and then those far below" {
  var balancer = balancer_of(3, [])
  balancer.leave(2)
  for _ in 0..50 { balancer.add([0]) }
  for _ in 0..2 { balancer.add([0, 2]) }
  for _ in 0..8 { balancer.add([1, 2]) }
  balancer.arrive(2)
  expect balancer.loads() == [50, 5, 5]
}

test "a chain fills the gap that a removed task leaves" {
  var balancer = balancer_of(3, [[0], [0, 1], [1, 2], [2]])
  expect balancer.loads() == [1, 1, 2]
  balancer.set_eligible(0, [])
  expect balancer.moves_text() == "0: a to nobody, 2: c to b, 1: b to a"
}

test "a task leaves a worker who is no longer eligible" {
  var balancer = balancer_of(2, [[0, 1], [0, 1]])
  balancer.set_eligible(0, [1])
  expect balancer.moves_text() == "0: a to b, 1: b to a"
}

test "a newly eligible worker only takes a task if that levels the loads" {
  var balancer = balancer_of(2, [[1], [1]])
  balancer.set_eligible(1, [])  // This leaves b with one task, at level 2.
  _ = balancer.take_moves()
  balancer.set_eligible(0, [0, 1])
  expect balancer.moves_text() == ""

  balancer = balancer_of(2, [[1], [1]])
  balancer.set_eligible(0, [0, 1])
  expect balancer.moves_text() == "0: b to a"
}

test "beginning a colleague's task sets off a chain, and beginning one's own doesn't" {
  var balancer = balancer_of(3, [[0, 1], [1, 2], [0, 2]])
  balancer.begin(0, 1)
  expect balancer.moves_text() == "0: a to b, 2: c to a, 1: b to c"
  balancer.begin(1, 2)
  expect balancer.moves_text() == ""
}

test "a begun task keeps its list, and only moves once it's put down" {
  var balancer = balancer_of(2, [[0, 1]])
  balancer.begin(0, 0)
  balancer.add([0])
  expect balancer.moves_text() == "1: nobody to a"
  expect balancer.eligible(0) == [0, 1] and balancer.is_listed(1)
  balancer.put_down(0)
  expect balancer.moves_text() == "0: a to b" and not balancer.begun.has(0)
}

test "a task stays begun just while its list has its worker" {
  var balancer = balancer_of(3, [[0, 1], [0]])
  balancer.begin(0, 0)
  _ = balancer.take_moves()
  balancer.set_eligible(0, [0, 2])
  expect balancer.moves_text() == "" and balancer.begun.has(0) and not balancer.is_listed(1)
  balancer.set_eligible(0, [1])
  expect balancer.moves_text() == "0: a to b"
  expect not balancer.begun.has(0) and not balancer.is_listed(2)
}

test "a worker who leaves hands on the tasks that they had begun" {
  var balancer = balancer_of(2, [[0, 1]])
  balancer.begin(0, 0)
  balancer.leave(0)
  expect balancer.moves_text() == "0: a to b" and not balancer.begun.has(0)
  expect balancer.eligible(0) == [0, 1]
}

test "a stand-in who is on the same lists gets just the leaver's tasks, begun or not" {
  var balancer = balancer_of(2, [])
  balancer.push_worker()
  for _ in 0..3 { balancer.add([0, 1, 2]) }
  balancer.begin(0, 0)
  held = balancer.board.holdings.tasks_of(0)
  _ = balancer.take_moves()

  balancer.swap_in(0, 2)
  expect balancer.moves_text() == held.map(task => "{task}: a to c").join(", ")
  expect not balancer.board.is_present(0) and balancer.loads() == [0, 1, 2]
  expect balancer.begun_tasks_of(2) == [0] and balancer.eligible(0) == [0, 1, 2]

  // The stand-in's load counts as the leaver's did.
  balancer.add([1, 2])
  expect balancer.moves_text() == "3: nobody to b"
}
