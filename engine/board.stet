// The state that the engine works on: who may do what, who holds what, and each worker's level.
//
// Levels are the evidence that the loads are fair. Between changes:
// - A worker's load is their level (they're "full"), or one less (they "have room").
// - Each task is with a worker of the lowest level among those who could do it.
// So a chain of handoffs never leads to a lower level, and can't end two tasks below its start.

part board_terms

import ./holdings { Holdings, Place }
import ./ids { SkillId, TaskId, WorkerId }
import ./skills { Skills }

pub data Board {
  skills: Skills = Skills.new(),
  holdings: Holdings = Holdings.new(),
  // An absent worker has no level.
  levels: List<Size?> = [],
  // The workers who have a level. Tasks may list far more who don't.
  present: Set<WorkerId> = Set(),
}

pub fn Board.task_count(self) -> Size { @holdings.places.size }

pub fn Board.worker_count(self) -> Size { @levels.size }

pub fn Board.is_present(self, worker: WorkerId) -> Bool {
  proved require worker < @levels.size

  @levels[worker] is not none
}

// Whether a worker's load is more than one below their level.
pub fn Board.is_behind(self, worker: WorkerId) -> Bool {
  proved require @has_equal_sizes() and worker < @levels.size

  @levels[worker] is some(level) and @holdings.loads[worker] < level - 1
}

// Makes room for the next task, which lists nobody yet.
pub fn Board.push_task(edit self) {
  @skills.push_task()
  @holdings.push_task()
}

// Makes room for the next worker, who is absent.
pub fn Board.push_worker(edit self) {
  @skills.push_worker()
  @holdings.push_worker()
  @levels.push(none)
}

// Whether a worker's level is higher than that of one of the others.
pub fn Board.is_above_any(self, worker: WorkerId, others: [WorkerId]) -> Bool {
  proved require worker < @levels.size and every other in others { other < @levels.size }

  level = @levels[worker] else return false
  others.any(other => @levels[other] is some(other_level) and other_level < level)
}

// The level at which a skill's tasks belong, or none if all of its workers are absent.
pub fn Board.lowest_level(self, skill: SkillId) -> Size? {
  proved require @has_equal_sizes() and skill < @skills.all.size
  claim every worker: WorkerId {
    if @knows(worker, skill) and @level(worker) is some(level) {
      result is some(least) and least <= level
    }
  }

  claim if result is not none {
    any worker in @skills.all[skill].workers { @level(worker) == result }
  }

  var lowest: Size? = none
  for worker in @skills.all[skill].workers {
    level = @levels[worker] else continue
    lowest = min(level, lowest else level)
  }

  lowest
}

// Gives a worker the lowest level that they can have, which makes them present if they weren't.
pub fn Board.reset_level(edit self, worker: WorkerId) {
  proved require @is_ordered() and worker < @levels.size and @gap(worker) >= 0
  claim @is_ordered() and @level(worker) is not none and @gap(worker) >= 0
  claim if (old self).level(worker) is not none { @gap(worker) <= (old self).gap(worker) }
  claim if (old self).level(worker) is some(level)
      and (old self).is_high_enough(worker, level - 1) {
    @gap(worker) < (old self).gap(worker)
  }

  claim every other: WorkerId { other == worker or @level(other) == (old self).level(other) }

  prove every holder: WorkerId {
    every skill: SkillId {
      if @holds(holder, skill) { @is_lowest(holder, skill) }
    }
  }

  prove if @level(worker) is some(now) { @is_high_enough(worker, now) }
  @levels[worker] = @least_level_for(worker)
  @present.add(worker)
}

// The lowest level that a worker can have: no lower than their load, or than anyone else who holds
// a task that they could take.
fn Board.least_level_for(self, worker: WorkerId) -> Size {
  proved require @has_equal_sizes() and worker < @levels.size
  claim @is_high_enough(worker, result)
  claim every enough: Int {
    if @is_high_enough(worker, enough) { result <= enough }
  }

  var least = @holdings.loads[worker]
  known = @skills.of_worker[worker].ids
  for at in 0..known.size {
    invariant least >= @load(worker)
    invariant every enough: Int {
      if @is_high_enough(worker, enough) { least <= enough }
    }

    invariant every done in 0..at {
      every other: WorkerId { @level_forced_by(worker, known.key_at(done), other) <= least }
    }

    skill = known.key_at(at)
    spec least_before = least
    for position, other in @skills.all[skill].workers {
      invariant least >= least_before
      invariant every enough: Int {
        if @is_high_enough(worker, enough) { least <= enough }
      }

      invariant every done in @skills.all[skill].workers[..position] {
        @level_forced_by(worker, skill, done) <= least
      }

      level = @levels[other] else continue
      if level > least and other != worker and @holdings.has_pile(other, skill) { least = level }
    }
  }

  least
}

// The tasks that list a worker, and that nobody present can do.
pub fn Board.waiting_for(self, worker: WorkerId) -> List<TaskId> {
  proved require @is_ordered() and worker < @levels.size
  claim every task, needed in @skills.of_task {
    if needed is some(skill) and @knows(worker, skill) and @is_unstaffed(skill) { result.has(task) }
  }

  claim every task in result { task < @holdings.places.size and not @is_held(task) }
  claim result.all_distinct(task => task)

  var waiting = List<TaskId>()
  known = @skills.of_worker[worker].ids
  for at in 0..known.size {
    invariant every done in 0..at {
      if @is_unstaffed(known.key_at(done)) {
        every task in @skills.all[known.key_at(done)].tasks.ids { waiting.has(task) }
      }
    }

    invariant waiting.all_distinct(task => task)
    invariant every task in waiting {
      task < @holdings.places.size
        and not @is_held(task)
        and @skills.of_task[task] is some(needed)
        and known.position(needed) is some(done)
        and done < at
    }

    skill = known.key_at(at)
    if @lowest_level(skill) is none { waiting.append(@skills.all[skill].tasks.ids.keys()) }
  }

  waiting
}

// Takes a task from whoever holds it, and replaces its list.
pub fn Board.relist(edit self, task: TaskId, workers: [WorkerId]) {
  proved require @is_ordered() and @skills.is_tidy() and task < @holdings.places.size
  proved require workers.all_distinct(worker => worker)
  proved require every worker in workers { worker < @levels.size }
  claim @has_lifted(old self, task)
  claim @skills.keeps_others(old @skills, task) and @skills.eligible(task) == workers

  @holdings.lift(task)
  @skills.set_eligible(task, workers)
}

// Hands one task of a skill from one worker to another.
pub fn Board.pass(edit self, skill: SkillId, from: WorkerId, to: WorkerId) {
  proved require @is_ordered() and @knows(to, skill) and @level(to) == @level(from)
  proved require @holds(from, skill)
  claim @is_ordered() and @rearranges(old self) and @levels == old @levels
  claim every worker: WorkerId {
    @load(worker) == (old self).load(worker) + Int(worker == to) - Int(worker == from)
  }

  claim every worker: WorkerId {
    every other: SkillId {
      if worker != from and (old self).holds(worker, other) { @holds(worker, other) }
    }
  }

  task = @holdings.top(Place { worker: from, skill })
  @holdings.lift(task)
  @holdings.put(task, Place { worker: to, skill })
}
