// Records who holds each task, and which tasks have changed hands.

import ./ids { SkillId, TaskId, WorkerId }

// A worker keeps a pile of tasks for each skill.
pub data Place { worker: WorkerId, skill: SkillId }

pub data Move { task: TaskId, from: WorkerId?, to: WorkerId? }

pub type Holdings {
  pub readonly places: List<Place?> = [],
  // By worker. No pile is empty.
  pub readonly piles: List<Map<SkillId, Set<TaskId>>> = [],
  pub readonly loads: List<Size> = [],
  // For each task that was touched since the last `take_moves`, who held it then.
  first_holders: Map<TaskId, WorkerId?> = Map(),
}

pub fn Holdings.new() -> Holdings { Holdings {} }

// Makes room for the next task, which nobody holds yet.
pub fn Holdings.push_task(edit self) { @places.push(none) }

// Makes room for the next worker, who holds nothing yet.
pub fn Holdings.push_worker(edit self) {
  @piles.push(Map())
  @loads.push(0)
}

pub fn Holdings.holder(self, task: TaskId) -> WorkerId? { @places[task]?.worker }

pub fn Holdings.has_pile(self, worker: WorkerId, skill: SkillId) -> Bool {
  @piles[worker].has(skill)
}

pub fn Holdings.tasks_of(self, worker: WorkerId) -> List<TaskId> {
  var tasks = List<TaskId>()
  for _, pile in @piles[worker] { tasks.append(pile.keys()) }
  tasks
}

// The task on top of a pile. That's usually the last to arrive, so passing it on spares the tasks
// that a worker has had for longer.
pub fn Holdings.top(self, place: Place) -> TaskId {
  pile = @piles[place.worker][place.skill]
  pile.key_at(pile.size - 1)
}

// Takes a task from whoever holds it.
pub fn Holdings.lift(edit self, task: TaskId) {
  Place { worker, skill } = @places[task] else return
  @places[task] = none
  @piles[worker][skill].swap_remove(task)
  if @piles[worker][skill].is_empty() { @piles[worker].swap_remove(skill) }
  @loads[worker] -= 1
  _ = @first_holders.get_or_insert(task, worker)
}

// Gives a worker a task that nobody holds.
pub fn Holdings.put(edit self, task: TaskId, place: Place) {
  require @places[task] is none

  @places[task] = place
  @piles[place.worker].get_or_insert(place.skill, Set()).add(task)
  @loads[place.worker] += 1
  _ = @first_holders.get_or_insert(task, none)
}

// Returns one move for each task whose holder differs from the one it had at the last call.
pub fn Holdings.take_moves(edit self) -> List<Move> {
  var moves = List<Move>()
  for task, from in @first_holders {
    to = @holder(task)
    if from != to { moves.push(Move { task, from, to }) }
  }

  @first_holders = Map()
  moves
}
