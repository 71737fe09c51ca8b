// The state that the engine works on: who may do what, who holds what, and each worker's level.
//
// Levels are the evidence that the loads are fair. Between changes:
// - A worker's load is their level (they're "full"), or one less (they "have room").
// - Each task is with a worker of the lowest level among those who could do it.
// So a chain of handoffs never leads to a lower level, and can't end two tasks below its start.

import ./holdings { Holdings, Place }
import ./ids { SkillId, TaskId, WorkerId }
import ./skills { Skills }

pub data Board {
  skills: Skills = Skills.new(),
  holdings: Holdings = Holdings.new(),
  // An absent worker has no level.
  levels: List<Size?> = [],
}

pub fn Board.task_count(self) -> Size { @holdings.places.size }

pub fn Board.worker_count(self) -> Size { @levels.size }

pub fn Board.is_present(self, worker: WorkerId) -> Bool { @levels[worker] is not none }

// Makes room for the next task, which lists nobody yet.
pub fn Board.push_task(edit self) {
  @skills.push_task()
  @holdings.push_task()
}

// Makes room for the next worker, who is absent.
pub fn Board.push_worker(edit self) {
  @skills.push_worker()
  @holdings.push_worker()
  @levels.push(none)
}

// Whether a worker's level is higher than that of one of the others.
pub fn Board.is_above_any(self, worker: WorkerId, others: [WorkerId]) -> Bool {
  level = @levels[worker] else return false
  others.any(other => @levels[other] is some(other_level) and other_level < level)
}

// The level at which a skill's tasks belong, or none if all of its workers are absent.
pub fn Board.lowest_level(self, skill: SkillId) -> Size? {
  var lowest: Size? = none
  for worker in @skills.all[skill].workers {
    level = @levels[worker] else continue
    lowest = min(level, lowest else level)
  }

  lowest
}

// The lowest level that a worker can have: no lower than their load, or than anyone else who holds
// a task that they could take.
pub fn Board.least_level_for(self, worker: WorkerId) -> Size {
  var least = @holdings.loads[worker]
  for skill in @skills.of_worker[worker] {
    for other in @skills.all[skill].workers {
      level = @levels[other] else continue
      if level > least and other != worker and @holdings.has_pile(other, skill) { least = level }
    }
  }

  least
}

// The tasks that list a worker, and that nobody present can do.
pub fn Board.waiting_for(self, worker: WorkerId) -> List<TaskId> {
  var waiting = List<TaskId>()
  for skill in @skills.of_worker[worker] {
    if @lowest_level(skill) is none { waiting.append(@skills.all[skill].tasks.keys()) }
  }

  waiting
}

// Hands one task of a skill from one worker to another.
pub fn Board.pass(edit self, skill: SkillId, from: WorkerId, to: WorkerId) {
  task = @holdings.top(Place { worker: from, skill })
  @holdings.lift(task)
  @holdings.put(task, Place { worker: to, skill })
}

// The terms that claims use.

pub spec fn Board.level(self, worker: WorkerId) -> Size? {
  if worker < @levels.size { @levels[worker] } else { none }
}

pub spec fn Board.load(self, worker: WorkerId) -> Int {
  if worker < @holdings.loads.size { @holdings.loads[worker] } else { 0 }
}

// Whether a skill's tasks list a worker.
pub spec fn Board.knows(self, worker: WorkerId, skill: SkillId) -> Bool {
  skill < @skills.all.size and @skills.all[skill].workers.has(worker)
}

// Whether a worker holds any of a skill's tasks.
pub spec fn Board.holds(self, worker: WorkerId, skill: SkillId) -> Bool {
  worker < @holdings.piles.size and @holdings.piles[worker].has(skill)
}
