// The terms that claims about a board use.

part of board

pub spec fn Board.level(self, worker: WorkerId) -> Size? {
  if worker < @levels.size { @levels[worker] } else { none }
}

pub spec fn Board.load(self, worker: WorkerId) -> Int {
  if worker < @holdings.loads.size { @holdings.loads[worker] } else { 0 }
}

// Whether a skill's tasks list a worker.
pub spec fn Board.knows(self, worker: WorkerId, skill: SkillId) -> Bool {
  skill < @skills.all.size and @skills.all[skill].workers.has(worker)
}

// Whether a worker holds any of a skill's tasks.
pub spec fn Board.holds(self, worker: WorkerId, skill: SkillId) -> Bool {
  worker < @holdings.piles.size and @holdings.piles[worker].by_skill.has(skill)
}

pub spec fn Board.is_unstaffed(self, skill: SkillId) -> Bool {
  every worker: WorkerId {
    if @knows(worker, skill) { @level(worker) is none }
  }
}

// How far a worker's load is below their level.
pub spec fn Board.gap(self, worker: WorkerId) -> Int {
  if @level(worker) is some(level) { level - @load(worker) } else { 0 }
}

// Whether a worker is present and knows a skill, and nobody of a lower level does.
pub spec fn Board.is_lowest(self, worker: WorkerId, skill: SkillId) -> Bool {
  @knows(worker, skill) and @level(worker) is some(level) and every other: WorkerId {
    if @knows(other, skill) and @level(other) is some(other_level) { level <= other_level }
  }
}

// Whether a worker can fairly take one more of a skill's tasks, with no handoff.
pub spec fn Board.has_room_for(self, worker: WorkerId, skill: SkillId) -> Bool {
  @is_lowest(worker, skill) and @gap(worker) > 0
}

// The parts have room for the same tasks and workers.
pub spec fn Board.has_equal_sizes(self) -> Bool {
  @skills.of_task.size == @holdings.places.size
    and @skills.of_worker.size == @levels.size
    and @holdings.loads.size == @levels.size
}

// `present` has just the workers who have a level.
pub spec fn Board.tracks_presence(self) -> Bool {
  every worker: WorkerId { @present.has(worker) == (@level(worker) is not none) }
}

// The parts agree, and each task that's held is with one of its lowest workers.
pub spec fn Board.is_ordered(self) -> Bool {
  @has_equal_sizes() and @tracks_presence() and every task, held in @holdings.places {
    if held is some(place) {
      @skills.of_task[task] == place.skill and @is_lowest(place.worker, place.skill)
    }
  }
}

pub spec fn Board.holder(self, task: TaskId) -> WorkerId? {
  if task < @holdings.places.size { @holdings.places[task]?.worker } else { none }
}

pub spec fn Board.is_held(self, task: TaskId) -> Bool {
  task < @holdings.places.size and @holdings.places[task] is not none
}

// Whether a task lists a worker who is present.
pub spec fn Board.may_do(self, worker: WorkerId, task: TaskId) -> Bool {
  task < @skills.of_task.size
    and @skills.of_task[task] is some(skill)
    and @knows(worker, skill)
    and @level(worker) is not none
}

// A list has just the same present workers as a task's own.
pub spec fn Board.has_same_staff(self, task: TaskId, workers: [WorkerId]) -> Bool {
  every worker: WorkerId {
    @level(worker) is none or workers.has(worker) == @skills.lists(task, worker)
  }
}

// Whether a task is held, if anyone may do it.
pub spec fn Board.is_held_if_possible(self, task: TaskId) -> Bool {
  @is_held(task) or every worker: WorkerId { not @may_do(worker, task) }
}

// What holds between changes.
pub spec fn Board.is_balanced(self) -> Bool {
  @is_ordered()
    and (every worker: WorkerId { 0 <= @gap(worker) <= 1 })
    and every task: TaskId { @is_held_if_possible(task) }
}

// The tasks list the same workers as before, and the same workers are present.
pub spec fn Board.has_same_inputs(self, before: Board) -> Bool {
  identical(@skills, before.skills) and @has_same_workers(before, none)
}

pub spec fn Board.has_same_workers(self, before: Board, changed: WorkerId?) -> Bool {
  every worker: WorkerId {
    worker == changed or (@level(worker) is none) == (before.level(worker) is none)
  }
}

// Only levels and holders have changed, and no task has gained or lost a holder.
pub spec fn Board.rearranges(self, before: Board) -> Bool {
  @has_same_inputs(before) and every task: TaskId { @is_held(task) == before.is_held(task) }
}

// No task has changed hands.
pub spec fn Board.keeps_holders(self, before: Board) -> Bool {
  every task: TaskId { @holder(task) == before.holder(task) }
}

// All of one worker's tasks have gone to another, and no other task has changed hands.
pub spec fn Board.has_passed_on(self, before: Board, from: WorkerId, to: WorkerId) -> Bool {
  every task: TaskId {
    @holder(task) == if before.holder(task) == from { some(to) } else { before.holder(task) }
  }
}

// No level has changed, nor any load but these two, whose total is the same.
pub spec fn Board.has_shifted_load(self, before: Board, from: WorkerId, to: WorkerId) -> Bool {
  @levels == before.levels
    and @load(from) + @load(to) == before.load(from) + before.load(to)
    and every worker: WorkerId {
      worker == from or worker == to or @load(worker) == before.load(worker)
    }
}

// Nobody holds this task now, and no other has been disturbed.
pub spec fn Board.has_lifted(self, before: Board, task: TaskId) -> Bool {
  @is_ordered()
    and @skills.is_tidy()
    and task < before.holdings.places.size
    and not @is_held(task)
    and (every other: TaskId { other == task or @is_held(other) == before.is_held(other) })
    and (every other: TaskId {
      if other != task and before.is_held_if_possible(other) { @is_held_if_possible(other) }
    })
    and every worker: WorkerId {
      @gap(worker) == before.gap(worker) + Int(before.holdings.places[task]?.worker == worker)
    }
}

pub spec fn Board.is_high_enough(self, worker: WorkerId, level: Int) -> Bool {
  level >= @load(worker) and every skill: SkillId {
    every other: WorkerId {
      if @knows(worker, skill) { @level_forced_by(worker, skill, other) <= level }
    }
  }
}

// The level of another worker who holds some of a skill's tasks, or else 0.
spec fn Board.level_forced_by(self, worker: WorkerId, skill: SkillId, other: WorkerId) -> Int {
  if other != worker and @knows(other, skill) and @holds(other, skill) {
    @level(other) else 0
  } else {
    0
  }
}
