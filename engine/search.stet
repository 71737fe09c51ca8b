// Finds a shortest chain of handoffs among the workers of one level, breadth first.

part search_terms

import ./board { Board }
import ./ids { SkillId, WorkerId }
import ./marks { Marks }

// About this many workers' loads can be read in the time that it takes to visit one skill.
const workers_per_skill = 64

// A push sheds a task from the start of a chain, which ends at a worker who has room. A pull brings
// one to the start, from a worker who is full.
pub type Direction = push | pull

// A worker that the search has reached. Those that it starts from have no link.
pub data Step { worker: WorkerId, link: Link? }

// A task of this skill can pass between a step's worker and the worker of an earlier step.
pub data Link { parent: Size, skill: SkillId }

pub data Goal { direction: Direction, level: Size }

// This is kept between searches to reuse its memory, and to count their work.
pub type Search {
  // If a search succeeds, the links lead from the last step back to a start. Otherwise these are
  // workers who can't end a chain, and they include all that it could reach.
  pub readonly steps: List<Step> = [],
  // The work of all searches since `reset_visits`, in visits to a skill.
  pub readonly visits: Int = 0,
  seen_workers: Marks = Marks.new(),
  seen_skills: Marks = Marks.new(),
}
  claim every step in @steps { @seen_workers.has(step.worker) }
  claim every worker: WorkerId {
    if @seen_workers.has(worker) {
      any step in @steps { step.worker == worker }
    }
  }
  claim every later in 0..@steps.size {
    every at in 0..later { @steps[at].worker != @steps[later].worker }
  }

pub fn Search.new() -> Search { Search {} }

pub fn Search.reset_visits(edit self) { @visits = 0 }

// Looks for a chain from one of a skill's workers to a worker who has room.
pub fn Search.find_push(edit self, board: Board, level: Size, skill: SkillId) -> Bool {
  proved require board.is_ordered() and skill < board.skills.all.size
  claim @has_finished(board, Goal { direction: :push, level }, result)
  claim if result {
    every step in @steps {
      if step.link is none { board.knows(step.worker, skill) }
    }
  } else {
    @has_covered(board, Goal { direction: :push, level }, skill)
  }

  goal = Goal { direction: :push, level }
  @clear()
  @visit_skill(board, goal, skill, none) or @spread(board, goal)
}

// Looks for a chain to a worker from another who is full.
pub fn Search.find_pull(edit self, board: Board, level: Size, worker: WorkerId) -> Bool {
  proved require board.is_ordered()
  proved require board.level(worker) == level and board.load(worker) < level
  claim @has_finished(board, Goal { direction: :pull, level }, result)
  claim if result {
    every step in @steps {
      if step.link is none { step.worker == worker }
    }
  } else {
    @has_reached(worker)
  }

  @clear()
  @reach(Step { worker, link: none })
  @spread(board, Goal { direction: :pull, level })
}

// The count is only compared with limits, and a roster may go on for ever without resetting it.
fn Search.count_visits(edit self, count: Size) { @visits = @visits.saturating_add(count) }

fn Search.clear(edit self) {
  @steps.clear()
  @seen_workers.clear()
  @seen_skills.clear()
}

fn Search.reach(edit self, step: Step) {
  proved require not @has_reached(step.worker)

  @seen_workers.add(step.worker)
  @steps.push(step)
}

// Replaces the steps with all the workers of a level.
fn Search.reach_level(edit self, board: Board, level: Size) {
  proved require board.tracks_presence()
  claim every worker: WorkerId { @has_reached(worker) == (board.level(worker) == level) }

  @clear()
  for worker in board.present {
    invariant every other: WorkerId {
      @has_reached(other) == (not _rest.has(other) and board.level(other) == level)
    }

    if board.levels[worker] == level { @reach(Step { worker, link: none }) }
  }
}

// Visits each step in turn. This and the functions below it return true as soon as they reach the
// end of a chain.
fn Search.spread(edit self, board: Board, goal: Goal) -> Bool {
  proved require board.is_ordered() and @is_under_way(board, goal)
  claim @has_finished(board, goal, result)
  claim if result { @continues(old self) }
  claim every worker: WorkerId {
    if (old self).has_reached(worker) { @has_reached(worker) }
  }

  // A search that fails would visit every skill, and most fail because nobody at this level could
  // end a chain. So it scans the workers for an end, once its skills would cost more than that.
  scan_cost = board.present.size / workers_per_skill
  var skills_so_far = 0, has_scanned = false

  // No worker has more than one step.
  for at in 0..board.worker_count() + 1 {
    invariant every done in 0..at { @has_left(board, goal, @steps[done].worker) }

    proof pigeonhole_in_range(@steps, step => step.worker, 0, board.levels.size)
    if at == @steps.size { return false }

    if not has_scanned { skills_so_far += goal.skill_count(board, @steps[at].worker) }
    should_scan = not has_scanned and skills_so_far > scan_cost

    // If this is moved into the `if` below, the compiled code makes the scan twice.
    end = if should_scan { goal.find_end(board) } else { none }
    if should_scan {
      has_scanned = true
      @count_visits(scan_cost)
      if end is none {
        @reach_level(board, goal.level)
        return false
      }
    }

    if @visit_step(board, goal, at, end) { return true }
  }

  never
}

// Tries the skills of a step's worker, going backward from some point and then around. `end` is a
// worker who could end a chain, if this step's scan found one.
fn Search.visit_step(edit self, board: Board, goal: Goal, parent: Size, end: WorkerId?) -> Bool {
  proved require if end is some(id) { id < board.levels.size }
  proved require parent < @steps.size
  proved require board.is_ordered() and @is_under_way(board, goal)
  claim @continues(old self) and @has_outcome(board, goal, result)
  claim if not result { @has_left(board, goal, @steps[parent].worker) }

  worker = @steps[parent].worker
  count = goal.skill_count(board, worker)

  // A push begins with the newest pile, whose task may have moved in this change anyway.
  start = match goal.direction {
    :push => count
    :pull => start_of_pull(board, worker, end)
  }

  @visit_skills(board, goal, parent, 0, start) or @visit_skills(board, goal, parent, start, count)
}

// Where a pull begins among a worker's skills, which only affects its speed and its ties. It's
// somewhere new each time, or a newcomer would keep retrying the skills that they've drained.
fn start_of_pull(board: Board, worker: WorkerId, end: WorkerId?) -> Size {
  proved require board.has_equal_sizes() and worker < board.levels.size
  proved require if end is some(id) { id < board.levels.size }
  claim result <= board.skills.of_worker[worker].ids.size

  skills = board.skills.of_worker[worker].ids
  load = board.holdings.loads[worker]

  // Few of their skills may lead to anyone who could end the chain, so sample the end's piles for
  // one that does. The sample is small, since the two may have nothing in common.
  if end is some(id) {
    piles = board.holdings.piles[id].by_skill
    for tries in 0..min(piles.size, skills.size.isqrt()) {
      skill = piles.key_at(scatter(load + tries, piles.size))
      if skills.position(skill) is some(at) { return at + 1 }
    }
  }

  scatter(load, skills.size + 1)
}

// A position below `size`, which is usually far from the one for the next seed.
fn scatter(seed: Int, size: Int) -> Int {
  proved require size > 0
  claim 0 <= result < size

  (seed *% 2_654_435_761).floor_mod(size)
}

fn Search.visit_skills(
  edit self,
  board: Board,
  goal: Goal,
  parent: Size,
  from: Size,
  to: Size,
) -> Bool {
  proved require parent < @steps.size
  proved require board.is_ordered() and @is_under_way(board, goal)
  proved require from <= to <= goal.skill_count(board, @steps[parent].worker)
  claim @continues(old self) and @has_outcome(board, goal, result)
  claim if not result { @has_tried(board, goal, @steps[parent].worker, from, to) }

  worker = @steps[parent].worker
  for at in reverse from..to {
    skill = goal.skill_at(board, worker, at)
    if @visit_skill(board, goal, skill, Link { parent, skill }) { return true }
  }

  false
}

fn Search.visit_skill(edit self, board: Board, goal: Goal, skill: SkillId, link: Link?) -> Bool {
  proved require board.is_ordered() and @is_under_way(board, goal)
  proved require skill < board.skills.all.size
  proved require if link is some(way) {
    way.skill == skill
      and way.parent < @steps.size
      and goal.leads_out(board, @steps[way.parent].worker, skill)
  }

  claim @extends(old self) and @has_outcome(board, goal, result)
  claim every at in old @steps.size..@steps.size {
    @steps[at].link == link and board.knows(@steps[at].worker, skill)
  }

  claim result or @seen_skills.has(skill)

  @count_visits(1)
  if @seen_skills.has(skill) { return false }
  for position, worker in board.skills.all[skill].workers {
    invariant @is_under_way(board, goal) and @extends(old self)
    invariant every at in old @steps.size..@steps.size {
      @steps[at].link == link and board.knows(@steps[at].worker, skill)
    }

    invariant every other in board.skills.all[skill].workers[..position] {
      if goal.leads_in(board, other, skill) { @has_reached(other) }
    }

    if board.levels[worker] != goal.level or @seen_workers.has(worker) { continue }
    if goal.direction is :pull and not board.holdings.has_pile(worker, skill) { continue }
    @reach(Step { worker, link })
    if goal.is_met_by(board.holdings.loads[worker]) { return true }
  }

  @seen_skills.add(skill)
  false
}

// A push goes on by the skills that a worker holds, and a pull by those that they could take.
fn Goal.skill_count(self, board: Board, worker: WorkerId) -> Size {
  proved require board.has_equal_sizes() and worker < board.levels.size

  match @direction {
    :push => board.holdings.piles[worker].by_skill.size
    :pull => board.skills.of_worker[worker].ids.size
  }
}

fn Goal.skill_at(self, board: Board, worker: WorkerId, at: Size) -> SkillId {
  proved require board.has_equal_sizes() and worker < board.levels.size
  proved require at < @skill_count(board, worker)

  match @direction {
    :push => board.holdings.piles[worker].by_skill.key_at(at)
    :pull => board.skills.of_worker[worker].ids.key_at(at)
  }
}

fn Goal.is_met_by(self, load: Size) -> Bool {
  match @direction {
    :push => load < @level
    :pull => load >= @level
  }
}

fn Goal.find_end(self, board: Board) -> WorkerId? {
  proved require board.has_equal_sizes() and board.tracks_presence()
  claim every worker: WorkerId {
    if board.level(worker) == @level and @can_end_at(board, worker) { result is not none }
  }

  claim if result is some(worker) { worker < board.levels.size }

  for worker in board.present {
    if board.levels[worker] == @level and @is_met_by(board.holdings.loads[worker]) { return worker }
  }

  none
}
