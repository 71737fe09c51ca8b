// Finds the groups of workers whose overload is unavoidable, on a board whose loads are fair.
//
// A worker's peak is the highest load of anyone who could pass them a task, directly or by a chain,
// or else their own. Unlike a level, it's the same in every fair assignment. A group is the workers
// of one peak who are joined by the tasks that they hold. Each holds the peak or one fewer, and
// nobody else could take one of their tasks but a worker with a higher peak.

part groups_terms

import graph { UnionFind }
import ./board { Board }
import ./counting { is_among, shares_add_up }
import ./ids { SkillId, TaskId, WorkerId }

// The workers hold all of the skills' tasks, and no others.
pub data Group { peak: Size, workers: List<WorkerId> = [], skills: Set<SkillId> = Set() }

// Returns the groups whose peak is at least two above the lightest load, highest first.
pub fn overloaded_groups(board: Board) -> List<Group> {
  proved require can_survey(board)
  claim are_overloaded_groups(board, result)

  loads = board.holdings.loads
  present = busiest_first(board)
  lightest = present.last() else return []

  var survey = Survey {}
  for at, worker in present {
    invariant survey.is_complete(board)
    invariant every done in present[..at] {
      survey.peaks.has(done) or board.load(done) < board.load(lightest) + 2
    }

    invariant every _, peak in survey.peaks {
      peak >= board.load(lightest) + 2 and (at == present.size or peak >= board.load(present[at]))
    }

    if loads[worker] >= loads[lightest] + 2 { survey.spread_from(board, worker) }
  }

  survey.into_groups(board)
}

pub fn Group.task_count(self, board: Board) -> Size {
  proved require board.is_ordered() and @is_level(board)
  claim result == board.holdings.places.count(held => is_among(held?.worker, @workers))

  proof loads_add_up(board, @workers)
  @workers.sum(worker => board.holdings.loads[worker])
}

// The workers who are present.
fn busiest_first(board: Board) -> List<WorkerId> {
  proved require board.is_ordered()
  claim every worker: WorkerId { result.has(worker) == (board.level(worker) is not none) }
  claim every later in 0..result.size {
    every at in 0..later { board.load(result[at]) >= board.load(result[later]) }
  }

  var present =
    List.filled_by(board.worker_count(), id => WorkerId(id)).filter(id => board.is_present(id))
  present.sort_by_int(worker => -board.holdings.loads[worker])
  present
}

data Survey {
  peaks: Map<WorkerId, Size> = Map(),
  joined: UnionFind = UnionFind.new(),
  seen_skills: Set<SkillId> = Set(),
  // These have a peak, and their skills have yet to be visited.
  pending: List<WorkerId> = [],
}

// Makes a worker's load the peak of everyone whom their chains reach, unless they have one already.
// So the busiest workers have to go first.
fn Survey.spread_from(edit self, board: Board, start: WorkerId) {
  proved require can_survey(board) and board.level(start) is not none
  proved require @is_complete(board) and @has_come_down_to(board, board.load(start))
  claim @is_complete(board) and @peaks.has(start)
  claim @keeps_peaks(old self, board.holdings.loads[start])

  if @peaks.has(start) { return }
  peak = board.holdings.loads[start]
  @peaks[start] = peak
  @pending.push(start)
  prove @is_joined_to_load(board, start, peak)
  prove @has_true_peaks(board)
  prove every skill in @seen_skills { @has_covered(board, skill) }

  // No worker is pending more than once.
  for done in 0..board.worker_count() + 1 {
    invariant @is_under_way(board, peak) and @keeps_peaks(old self, peak) and @peaks.has(start)
    invariant every worker in @pending { @peaks.get(worker) == peak }
    invariant every worker, _ in @peaks { @pending.has(worker) or @has_left(board, worker) }
    invariant done + @pending.size <= @peaks.size and done <= board.levels.size

    proof pigeonhole_in_range(@peaks.keys(), worker => worker, 0, board.levels.size)
    giver = @pending.pop() else return
    spec before = self
    prove every worker, _ in @peaks {
      worker == giver or @pending.has(worker) or @has_left(board, worker)
    }

    @visit_worker(board, giver, peak)
    prove every worker: WorkerId {
      if before.has_left(board, worker) { @has_left(board, worker) }
    }
  }

  never
}

fn Survey.visit_worker(edit self, board: Board, giver: WorkerId, peak: Size) {
  proved require can_survey(board) and @is_under_way(board, peak) and @peaks.get(giver) == peak
  claim @is_under_way(board, peak) and @extends(old self, peak) and @has_left(board, giver)

  piles = board.holdings.piles[giver].by_skill
  for skill, _ in piles {
    invariant @is_under_way(board, peak) and @extends(old self, peak)
    invariant every held: SkillId {
      if board.holds(giver, held) and not _rest.has(held) { @seen_skills.has(held) }
    }

    if not @seen_skills.has(skill) { @visit_skill(board, giver, peak, skill) }
  }
}

fn Survey.visit_skill(edit self, board: Board, giver: WorkerId, peak: Size, skill: SkillId) {
  proved require can_survey(board) and @is_under_way(board, peak) and @peaks.get(giver) == peak
  proved require board.holds(giver, skill) and not @seen_skills.has(skill)
  claim @is_under_way(board, peak) and @extends(old self, peak) and @seen_skills.has(skill)

  proof holders_are_lowest(board, skill)
  for at, taker in board.skills.all[skill].workers {
    invariant @has_true_peaks(board) and @extends(old self, peak) and @keeps_joins(old self)
    invariant @has_come_down_to(board, peak)
    invariant every done in board.skills.all[skill].workers[..at] {
      board.level(done) is none or @allows(giver, done)
    }

    if board.is_present(taker) { @reach(board, giver, peak, taker) }
  }

  prove every seen in @seen_skills { @has_covered(board, seen) }
  prove every taker: WorkerId {
    if board.knows(taker, skill) and board.level(taker) is not none { @allows(giver, taker) }
  }

  // Anyone with a higher peak has had all of their skills visited, so they hold none of this one.
  prove every holder, other in @peaks { other == peak or not board.holds(holder, skill) }
  prove every holder: WorkerId {
    if board.holds(holder, skill) { @peaks.get(holder) == peak and @root(holder) == @root(giver) }
  }

  prove @has_covered(board, skill)
  spec covered = self
  @seen_skills.add(skill)
  prove every seen in @seen_skills { covered.has_covered(board, seen) }
  prove @is_sound(board)
  prove every worker, other in @peaks { other == peak or (old self).has_left(board, worker) }
}

// Gives a taker the peak, unless they have one, and joins them to the giver if theirs is the same.
fn Survey.reach(edit self, board: Board, giver: WorkerId, peak: Size, taker: WorkerId) {
  proved require can_survey(board) and @has_true_peaks(board) and @has_come_down_to(board, peak)
  proved require @peaks.get(giver) == peak and board.level(taker) is some(level) and level >= peak
  claim @has_true_peaks(board) and @extends(old self, peak) and @keeps_joins(old self)
  claim @allows(giver, taker)

  if not @peaks.has(taker) {
    @peaks[taker] = peak
    @pending.push(taker)
  }

  if @peaks[taker] == peak { _ = @joined.union(giver, taker) }
}

fn Survey.into_groups(take self, board: Board) -> List<Group> {
  proved require can_survey(board) and @is_complete(board)
  claim every group in result { group.is_level(board) and group.has_its_skills(board) }
  claim every group in result { group.is_confined(board, result) }
  claim are_apart(result)
  claim every group in result {
    any _, peak in @peaks { group.peak == peak }
  }

  claim every worker, _ in @peaks {
    any group in result { group.workers.has(worker) }
  }

  var groups = Map<WorkerId, Group>()
  for at in 0..@peaks.size {
    invariant every worker: WorkerId { @root(worker) == (old self).root(worker) }
    invariant (old self).is_sorted_into(board, groups, at)

    (worker, peak) = (@peaks.key_at(at), @peaks.value_at(at))
    groups.get_or_insert(@joined.find(worker), Group { peak }).add(board, worker)
  }

  prove every root, group in groups {
    group.is_level(board) and group.is_confined(board, groups.values())
  } by {
    (old self).group_is_level(board, groups, root)
    (old self).group_is_confined(board, groups, root, groups.values())
  }

  groups.values()
}

fn Group.add(edit self, board: Board, worker: WorkerId) {
  proved require worker < board.holdings.piles.size
  claim @workers == old @workers + [worker]
  claim every skill: SkillId {
    @skills.has(skill) == ((old @skills).has(skill) or board.holds(worker, skill))
  }

  @workers.push(worker)
  for skill, _ in board.holdings.piles[worker].by_skill { @skills.add(skill) }
}
