// The state that the engine works on: who may do what, who holds what, and each worker's level.
//
// Levels are the evidence that the loads are fair. Between changes:
// - A worker's load is their level (they're "full"), or one less (they "have room").
// - Each task is with a worker of the lowest level among those who could do it.
// So a chain of handoffs never leads to a lower level, and can't end two tasks below its start.

import ./holdings { Holdings, Place }
import ./ids { SkillId, TaskId, WorkerId }
import ./skills { Skills }

pub data Board {
  skills: Skills = Skills.new(),
  holdings: Holdings = Holdings.new(),
  // An absent worker has no level.
  levels: List<Size?> = [],
}

pub fn Board.task_count(self) -> Size { @holdings.places.size }

pub fn Board.worker_count(self) -> Size { @levels.size }

pub fn Board.is_present(self, worker: WorkerId) -> Bool { @levels[worker] is not none }

// Makes room for the next task, which lists nobody yet.
pub fn Board.push_task(edit self) {
  @skills.push_task()
  @holdings.push_task()
}

// Makes room for the next worker, who is absent.
pub fn Board.push_worker(edit self) {
  @skills.push_worker()
  @holdings.push_worker()
  @levels.push(none)
}

// Whether a worker's level is higher than that of one of the others.
pub fn Board.is_above_any(self, worker: WorkerId, others: [WorkerId]) -> Bool {
  level = @levels[worker] else return false
  others.any(other => @levels[other] is some(other_level) and other_level < level)
}

// The level at which a skill's tasks belong, or none if all of its workers are absent.
pub fn Board.lowest_level(self, skill: SkillId) -> Size? {
  claim every worker: WorkerId {
    if @knows(worker, skill) and @level(worker) is some(level) {
      result is some(least) and least <= level
    }
  }

  claim if result is not none {
    any worker in @skills.all[skill].workers { @level(worker) is not none }
  }

  var lowest: Size? = none
  for worker in @skills.all[skill].workers {
    level = @levels[worker] else continue
    lowest = min(level, lowest else level)
  }

  lowest
}

// Gives a worker the lowest level that they can have, which makes them present if they weren't.
pub fn Board.reset_level(edit self, worker: WorkerId) {
  proved require @is_ordered() and @gap(worker) >= 0
  claim @is_ordered() and @level(worker) is not none and @gap(worker) >= 0
  claim if (old self).level(worker) is not none { @gap(worker) <= (old self).gap(worker) }
  claim every other: WorkerId { other == worker or @level(other) == (old self).level(other) }

  prove every holder: WorkerId {
    every skill: SkillId {
      if @holds(holder, skill) { @is_lowest(holder, skill) }
    }
  } by {
    holders_are_lowest(self, holder, skill)
  }

  prove if @level(worker) is some(level) { @is_high_enough(worker, level) }
  @levels[worker] = @least_level_for(worker)
}

// The lowest level that a worker can have: no lower than their load, or than anyone else who holds
// a task that they could take.
fn Board.least_level_for(self, worker: WorkerId) -> Size {
  claim @is_high_enough(worker, result)
  claim if @level(worker) is some(now) and @is_high_enough(worker, now) { result <= now }

  var least = @holdings.loads[worker]
  known = @skills.of_worker[worker]
  for at in 0..known.size {
    invariant least >= @load(worker)
    invariant if @level(worker) is some(now) and @is_high_enough(worker, now) { least <= now }
    invariant every done in 0..at {
      every other: WorkerId { @level_forced_by(worker, known.key_at(done), other) <= least }
    }

    skill = known.key_at(at)
    spec least_before = least
    for position, other in @skills.all[skill].workers {
      invariant least >= least_before
      invariant if @level(worker) is some(now) and @is_high_enough(worker, now) { least <= now }
      invariant every done in @skills.all[skill].workers[..position] {
        @level_forced_by(worker, skill, done) <= least
      }

      level = @levels[other] else continue
      if level > least and other != worker and @holdings.has_pile(other, skill) { least = level }
    }
  }

  least
}

// The tasks that list a worker, and that nobody present can do.
pub fn Board.waiting_for(self, worker: WorkerId) -> List<TaskId> {
  claim every task, needed in @skills.of_task {
    if needed is some(skill) and @knows(worker, skill) and @is_unstaffed(skill) { result.has(task) }
  }

  var waiting = List<TaskId>()
  known = @skills.of_worker[worker]
  for at in 0..known.size {
    invariant every done in 0..at {
      if @is_unstaffed(known.key_at(done)) {
        every task in @skills.all[known.key_at(done)].tasks { waiting.has(task) }
      }
    }

    skill = known.key_at(at)
    if @lowest_level(skill) is none { waiting.append(@skills.all[skill].tasks.keys()) }
  }

  waiting
}

// Hands one task of a skill from one worker to another.
pub fn Board.pass(edit self, skill: SkillId, from: WorkerId, to: WorkerId) {
  proved require @is_ordered() and @knows(to, skill) and @level(to) == @level(from)
  proved require @holds(from, skill)
  claim @is_ordered() and @rearranges(old self) and @levels == old @levels
  claim every worker: WorkerId {
    @load(worker) == (old self).load(worker) + Int(worker == to) - Int(worker == from)
  }

  claim every worker: WorkerId {
    every other: SkillId {
      if worker != from and (old self).holds(worker, other) { @holds(worker, other) }
    }
  }

  task = @holdings.top(Place { worker: from, skill })
  @holdings.lift(task)
  @holdings.put(task, Place { worker: to, skill })
}

// The terms that claims use.

pub spec fn Board.level(self, worker: WorkerId) -> Size? {
  if worker < @levels.size { @levels[worker] } else { none }
}

pub spec fn Board.load(self, worker: WorkerId) -> Int {
  if worker < @holdings.loads.size { @holdings.loads[worker] } else { 0 }
}

// Whether a skill's tasks list a worker.
pub spec fn Board.knows(self, worker: WorkerId, skill: SkillId) -> Bool {
  skill < @skills.all.size and @skills.all[skill].workers.has(worker)
}

// Whether a worker holds any of a skill's tasks.
pub spec fn Board.holds(self, worker: WorkerId, skill: SkillId) -> Bool {
  worker < @holdings.piles.size and @holdings.piles[worker].has(skill)
}

pub spec fn Board.is_unstaffed(self, skill: SkillId) -> Bool {
  every worker: WorkerId {
    if @knows(worker, skill) { @level(worker) is none }
  }
}

// How far a worker's load is below their level.
pub spec fn Board.gap(self, worker: WorkerId) -> Int {
  if @level(worker) is some(level) { level - @load(worker) } else { 0 }
}

// Whether a worker is present and knows a skill, and nobody of a lower level does.
pub spec fn Board.is_lowest(self, worker: WorkerId, skill: SkillId) -> Bool {
  @knows(worker, skill) and @level(worker) is some(level) and every other: WorkerId {
    if @knows(other, skill) and @level(other) is some(other_level) { level <= other_level }
  }
}

// The parts agree, and each task that's held is with one of its lowest workers.
pub spec fn Board.is_ordered(self) -> Bool {
  @skills.of_task.size == @holdings.places.size
    and @skills.of_worker.size == @levels.size
    and @holdings.loads.size == @levels.size
    and every task, held in @holdings.places {
      if held is some(place) {
        @skills.of_task[task] == place.skill and @is_lowest(place.worker, place.skill)
      }
    }
}

pub spec fn Board.is_held(self, task: TaskId) -> Bool {
  task < @holdings.places.size and @holdings.places[task] is not none
}

// Whether a task lists a worker who is present.
pub spec fn Board.may_do(self, worker: WorkerId, task: TaskId) -> Bool {
  task < @skills.of_task.size
    and @skills.of_task[task] is some(skill)
    and @knows(worker, skill)
    and @level(worker) is not none
}

// Whether a task is held, if anyone may do it.
pub spec fn Board.is_settled(self, task: TaskId) -> Bool {
  @is_held(task) or every worker: WorkerId { not @may_do(worker, task) }
}

// What holds between changes.
pub spec fn Board.is_balanced(self) -> Bool {
  @is_ordered()
    and (every worker: WorkerId { 0 <= @gap(worker) <= 1 })
    and every task: TaskId { @is_settled(task) }
}

// The tasks list the same workers as before, and the same workers are present.
pub spec fn Board.has_same_inputs(self, before: Board) -> Bool {
  identical(@skills, before.skills) and @has_same_workers(before, none)
}

pub spec fn Board.has_same_workers(self, before: Board, changed: WorkerId?) -> Bool {
  every worker: WorkerId {
    worker == changed or (@level(worker) is none) == (before.level(worker) is none)
  }
}

// Only levels and holders have changed, and no task has gained or lost a holder.
pub spec fn Board.rearranges(self, before: Board) -> Bool {
  @has_same_inputs(before) and every task: TaskId { @is_held(task) == before.is_held(task) }
}

spec fn Board.is_high_enough(self, worker: WorkerId, level: Int) -> Bool {
  level >= @load(worker) and every skill: SkillId {
    every other: WorkerId {
      if @knows(worker, skill) { @level_forced_by(worker, skill, other) <= level }
    }
  }
}

// The level of another worker who holds some of a skill's tasks, or else 0.
spec fn Board.level_forced_by(self, worker: WorkerId, skill: SkillId, other: WorkerId) -> Int {
  if other != worker and @knows(other, skill) and @holds(other, skill) {
    @level(other) else 0
  } else {
    0
  }
}

proof fn holders_are_lowest(board: Board, worker: WorkerId, skill: SkillId) {
  require board.is_ordered(), board.holds(worker, skill)
  claim board.is_lowest(worker, skill)

  pile = board.holdings.piles[worker][skill]
  prove pile.size > 0 and pile.has(pile.key_at(0))
}
