// A slow, plain account of SPEC.md, README.md and NOTES.md. It calls nothing of the package's.

// From a task to its worker.
pub type Assignment = Map<Int, Int>

pub data Model {
  workers: Set<Int> = Set(),
  tasks: Map<Int, Set<Int>> = Map(),
  begun: Assignment = Map(),
}

// The workers who are present and may do a task. If it's begun, nobody else may have it.
pub fn Model.options(self, task: Int) -> List<Int> {
  beginner = @begun.get(task)
  @tasks[task].keys()
    .filter(worker => @workers.has(worker) and (beginner is none or beginner == worker))
}

pub fn load(assignment: Assignment, worker: Int) -> Int {
  assignment.count((_, holder) => holder == worker)
}

pub fn Model.busiest(self, assignment: Assignment) -> Int {
  @workers.map(worker => load(assignment, worker)).max() else 0
}

// Every task with an eligible worker goes to one of them, and nothing else goes to anyone.
pub fn Model.is_complete(self, assignment: Assignment) -> Bool {
  assignment.all((task, worker) => @tasks.has(task) and @options(task).has(worker))
    and @tasks.all((task, _) => assignment.has(task) or @options(task).is_empty())
}

// The workers at whom a chain of handoffs from `start` could end.
pub fn Model.chain_ends(self, assignment: Assignment, start: Int) -> Set<Int> {
  var ends = Set.of([start])
  loop {
    size_before = ends.size
    for task, holder in assignment {
      if ends.has(holder) { ends.extend(@options(task)) }
    }

    if ends.size == size_before { return ends }
  }
}

// It's complete, and no chain ends at a worker who holds at least two fewer than its start.
pub fn Model.is_fair(self, assignment: Assignment) -> Bool {
  if not @is_complete(assignment) { return false }
  loads = Map.of(@workers.keys(), worker => (worker, load(assignment, worker)))
  @workers.all(start => @chain_ends(assignment, start).all(end => loads[start] - loads[end] < 2))
}

// The assignment in which a stand-in has the leaver's tasks and any that were waiting for them, and
// colleagues have what they had.
pub fn Model.handed_over(self, before: Assignment, leaver: Int, stand_in: Int) -> Assignment {
  var after = copy before
  for task, workers in @tasks {
    was_waiting = not before.has(task) and workers.has(stand_in)
    if was_waiting or before.get(task) == leaver { after[task] = stand_in }
  }

  after
}

pub fn Model.every_assignment(self) -> List<Assignment> {
  var assignments: List<Assignment> = [Map()]
  for task, _ in @tasks {
    options = @options(task)
    if options.is_empty() { continue }
    assignments = assignments.flat_map(partial => options.map(worker => {
      var longer = copy partial
      longer[task] = worker
      longer
    }))
  }

  assignments
}

// How many tasks have a different worker, or have one in just one of the two.
pub fn distance(a: Assignment, b: Assignment) -> Int {
  Set.of(a.keys() + b.keys()).count(task => a.get(task) != b.get(task))
}
