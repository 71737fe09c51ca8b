// Finds a shortest chain of handoffs among the workers of one level, breadth first.

import ./board { Board }
import ./ids { SkillId, WorkerId }
import ./marks { Marks }

// A worker that the search has reached. Those that it starts from have no link.
pub data Step { worker: WorkerId, link: Link? }

// A task of this skill can pass between a step's worker and the worker of an earlier step.
pub data Link { parent: Size, skill: SkillId }

// This is kept between searches only to reuse its memory.
pub type Search {
  // If a search succeeds, the links lead from the last step back to a start. Otherwise these are
  // the workers that it's stuck among.
  pub readonly steps: List<Step> = [],
  seen_workers: Marks = Marks.new(),
  seen_skills: Marks = Marks.new(),
}

pub fn Search.new() -> Search { Search {} }

// Looks for a chain from one of a skill's workers to a worker who has room.
pub fn Search.find_room(edit self, board: Board, level: Size, skill: SkillId) -> Bool {
  @clear()
  @visit_skill(board, level, skill, none) or @spread(board, level)
}

fn Search.clear(edit self) {
  @steps.clear()
  @seen_workers.clear()
  @seen_skills.clear()
}

// This and the functions that it calls return true as soon as they reach the end of a chain.
fn Search.spread(edit self, board: Board, level: Size) -> Bool {
  var at: Size = 0
  while at < @steps.size {
    for skill, _ in board.holdings.piles[@steps[at].worker] {
      if @visit_skill(board, level, skill, Link { parent: at, skill }) { return true }
    }

    at += 1
  }

  false
}

fn Search.visit_skill(edit self, board: Board, level: Size, skill: SkillId, link: Link?) -> Bool {
  if @seen_skills.has(skill) { return false }
  for worker in board.skills.all[skill].workers {
    if board.levels[worker] != level or @seen_workers.has(worker) { continue }
    @seen_workers.add(worker)
    @steps.push(Step { worker, link })
    if board.holdings.loads[worker] < level { return true }
  }

  @seen_skills.add(skill)
  false
}
