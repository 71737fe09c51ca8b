// Finds a shortest chain of handoffs among the workers of one level, breadth first.

import ./board { Board }
import ./ids { SkillId, WorkerId }
import ./marks { Marks }

// About this many workers' loads can be read in the time that it takes to visit one skill.
const workers_per_skill = 64

// A push sheds a task from the start of a chain, which ends at a worker who has room. A pull brings
// one to the start, from a worker who is full.
pub type Direction = push | pull

// A worker that the search has reached. Those that it starts from have no link.
pub data Step { worker: WorkerId, link: Link? }

// A task of this skill can pass between a step's worker and the worker of an earlier step.
pub data Link { parent: Size, skill: SkillId }

data Goal { direction: Direction, level: Size }

// This is kept between searches only to reuse its memory.
pub type Search {
  // If a search succeeds, the links lead from the last step back to a start. Otherwise these are
  // workers who can't end a chain, and they include all that it could reach.
  pub readonly steps: List<Step> = [],
  seen_workers: Marks = Marks.new(),
  seen_skills: Marks = Marks.new(),
}

pub fn Search.new() -> Search { Search {} }

// Looks for a chain from one of a skill's workers to a worker who has room.
pub fn Search.find_push(edit self, board: Board, level: Size, skill: SkillId) -> Bool {
  goal = Goal { direction: :push, level }
  @clear()
  @visit_skill(board, goal, skill, none) or @spread(board, goal)
}

// Looks for a chain to a worker from another who is full.
pub fn Search.find_pull(edit self, board: Board, level: Size, worker: WorkerId) -> Bool {
  @clear()
  @reach(Step { worker, link: none })
  @spread(board, Goal { direction: :pull, level })
}

fn Search.clear(edit self) {
  @steps.clear()
  @seen_workers.clear()
  @seen_skills.clear()
}

fn Search.reach(edit self, step: Step) {
  @seen_workers.add(step.worker)
  @steps.push(step)
}

// Replaces the steps with all the workers of a level.
fn Search.reach_level(edit self, board: Board, level: Size) {
  @clear()
  for worker in 0..board.worker_count() {
    if board.levels[worker] == level { @reach(Step { worker, link: none }) }
  }
}

// Visits each step in turn. This and the functions below it return true as soon as they reach the
// end of a chain.
fn Search.spread(edit self, board: Board, goal: Goal) -> Bool {
  var at: Size = 0, patience = board.worker_count() / workers_per_skill
  while at < @steps.size {
    // A search that fails would visit every skill, and most fail because nobody at this level could
    // end a chain. So look for such a worker, once the search may cost more than that would.
    if patience >= 0 {
      patience -= goal.skill_count(board, @steps[at].worker)
      if patience < 0 and not goal.has_end(board) {
        @reach_level(board, goal.level)
        return false
      }
    }

    if @visit_step(board, goal, at) { return true }
    at += 1
  }

  false
}

// Tries the skills of a step's worker, going backward from some point and then around.
fn Search.visit_step(edit self, board: Board, goal: Goal, parent: Size) -> Bool {
  worker = @steps[parent].worker
  count = goal.skill_count(board, worker)

  // A push begins with the newest pile, whose task may have moved in this change anyway. A pull
  // begins somewhere new each time, or a newcomer would keep retrying the skills that they've
  // drained.
  start = match goal.direction {
    :push => count
    :pull => (board.holdings.loads[worker] *% 7919).floor_mod(count + 1)
  }

  @visit_skills(board, goal, parent, 0, start) or @visit_skills(board, goal, parent, start, count)
}

fn Search.visit_skills(
  edit self,
  board: Board,
  goal: Goal,
  parent: Size,
  from: Size,
  to: Size,
) -> Bool {
  worker = @steps[parent].worker
  for at in reverse from..to {
    skill = goal.skill_at(board, worker, at)
    if @visit_skill(board, goal, skill, Link { parent, skill }) { return true }
  }

  false
}

fn Search.visit_skill(edit self, board: Board, goal: Goal, skill: SkillId, link: Link?) -> Bool {
  if @seen_skills.has(skill) { return false }
  for worker in board.skills.all[skill].workers {
    if board.levels[worker] != goal.level or @seen_workers.has(worker) { continue }
    if goal.direction is :pull and not board.holdings.has_pile(worker, skill) { continue }
    @reach(Step { worker, link })
    if goal.is_met_by(board.holdings.loads[worker]) { return true }
  }

  @seen_skills.add(skill)
  false
}

// A push goes on by the skills that a worker holds, and a pull by those that they could take.
fn Goal.skill_count(self, board: Board, worker: WorkerId) -> Size {
  match @direction {
    :push => board.holdings.piles[worker].size
    :pull => board.skills.of_worker[worker].size
  }
}

fn Goal.skill_at(self, board: Board, worker: WorkerId, at: Size) -> SkillId {
  match @direction {
    :push => board.holdings.piles[worker].key_at(at)
    :pull => board.skills.of_worker[worker].key_at(at)
  }
}

fn Goal.is_met_by(self, load: Size) -> Bool {
  match @direction {
    :push => load < @level
    :pull => load >= @level
  }
}

fn Goal.has_end(self, board: Board) -> Bool {
  for worker, level in board.levels {
    if level == @level and @is_met_by(board.holdings.loads[worker]) { return true }
  }

  false
}
