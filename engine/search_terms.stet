// The terms that the claims of search.stet use.

part of search

// Whether a search can go from a worker to a skill.
pub spec fn Goal.leads_out(self, board: Board, worker: WorkerId, skill: SkillId) -> Bool {
  if @direction is :push { board.holds(worker, skill) } else { board.knows(worker, skill) }
}

// Whether a search can go from a skill to a worker.
pub spec fn Goal.leads_in(self, board: Board, worker: WorkerId, skill: SkillId) -> Bool {
  board.level(worker) == @level
    and board.knows(worker, skill)
    and (@direction is :push or board.holds(worker, skill))
}

pub spec fn Goal.can_end_at(self, board: Board, worker: WorkerId) -> Bool {
  if @direction is :push { board.load(worker) < @level } else { board.load(worker) >= @level }
}

pub spec fn Search.has_reached(self, worker: WorkerId) -> Bool { @seen_workers.has(worker) }

// Each step is at the level, and each link stands for a handoff that can be made.
pub spec fn Search.has_usable_links(self, board: Board, goal: Goal) -> Bool {
  every at, step in @steps {
    board.level(step.worker) == goal.level
      and if step.link is some(link) {
        link.parent < at
          and goal.leads_out(board, @steps[link.parent].worker, link.skill)
          and goal.leads_in(board, step.worker, link.skill)
      }
  }
}

pub spec fn Search.has_chain(self, board: Board, goal: Goal) -> Bool {
  @has_usable_links(board, goal)
    and @steps.size > 0
    and goal.can_end_at(board, @steps[@steps.size - 1].worker)
}

// It has reached everyone whom a skill leads to.
pub spec fn Search.has_covered(self, board: Board, goal: Goal, skill: SkillId) -> Bool {
  every worker: WorkerId {
    if goal.leads_in(board, worker, skill) { @has_reached(worker) }
  }
}

// None of the workers that it has reached can end a chain, and they lead to no others.
pub spec fn Search.is_stuck(self, board: Board, goal: Goal) -> Bool {
  every worker: WorkerId {
    if @has_reached(worker) {
      board.level(worker) == goal.level
        and not goal.can_end_at(board, worker)
        and every skill: SkillId {
          if goal.leads_out(board, worker, skill) { @has_covered(board, goal, skill) }
        }
    }
  }
}

pub spec fn Search.has_finished(self, board: Board, goal: Goal, is_found: Bool) -> Bool {
  if is_found { @has_chain(board, goal) } else { @is_stuck(board, goal) }
}

spec fn Search.is_under_way(self, board: Board, goal: Goal) -> Bool {
  @has_usable_links(board, goal)
    and (every step in @steps { not goal.can_end_at(board, step.worker) })
    and every skill: SkillId {
      if @seen_skills.has(skill) { @has_covered(board, goal, skill) }
    }
}

spec fn Search.has_outcome(self, board: Board, goal: Goal, is_found: Bool) -> Bool {
  if is_found { @has_chain(board, goal) } else { @is_under_way(board, goal) }
}

// It has forgotten nothing.
spec fn Search.extends(self, before: Search) -> Bool {
  @steps.size >= before.steps.size
    and (every at, step in before.steps { @steps[at] == step })
    and every skill: SkillId {
      if before.seen_skills.has(skill) { @seen_skills.has(skill) }
    }
}

// It has forgotten nothing, and has no new starts.
spec fn Search.continues(self, before: Search) -> Bool {
  @extends(before) and every at in before.steps.size..@steps.size { @steps[at].link is not none }
}

// It has visited the skills in this range of a worker's.
spec fn Search.has_tried(
  self,
  board: Board,
  goal: Goal,
  worker: WorkerId,
  from: Int,
  to: Int,
) -> Bool {
  every at in from..to {
    if goal.direction is :push {
      if board.holdings.piles.get(worker) is some(held) and 0 <= at < held.by_skill.size {
        @seen_skills.has(held.by_skill.key_at(at))
      }
    } else {
      if board.skills.of_worker.get(worker) is some(known) and 0 <= at < known.ids.size {
        @seen_skills.has(known.ids.key_at(at))
      }
    }
  }
}

// It has visited every skill that a worker leads to.
spec fn Search.has_left(self, board: Board, goal: Goal, worker: WorkerId) -> Bool {
  every skill: SkillId {
    if goal.leads_out(board, worker, skill) { @seen_skills.has(skill) }
  }
}
