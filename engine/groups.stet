// Finds the groups of workers whose overload is unavoidable, on a board whose loads are fair.
//
// A worker's peak is the highest load of anyone who could pass them a task, directly or by a chain,
// or else their own. Unlike a level, it's the same in every fair assignment. A group is the workers
// of one peak who are joined by the tasks that they hold. Each holds the peak or one fewer, and
// nobody else could take one of their tasks but a worker with a higher peak.

import graph { UnionFind }
import ./board { Board }
import ./ids { SkillId, WorkerId }

// The workers hold all of the skills' tasks, and no others.
pub data Group { peak: Size, workers: List<WorkerId> = [], skills: Set<SkillId> = Set() }

// Returns the groups whose peak is at least two above the lightest load, highest first.
pub fn overloaded_groups(board: Board) -> List<Group> {
  loads = board.holdings.loads
  var present =
    List.filled_by(board.worker_count(), id => WorkerId(id)).filter(id => board.is_present(id))
  present.sort_by_int(worker => -loads[worker])
  lightest = present.last() else return []

  var survey = Survey {}
  for worker in present {
    if loads[worker] >= loads[lightest] + 2 { survey.spread_from(board, worker) }
  }

  var groups = Map<WorkerId, Group>()
  for worker, peak in survey.peaks {
    edit group = groups.get_or_insert(survey.joined.find(worker), Group { peak })
    group.workers.push(worker)
    for skill, _ in board.holdings.piles[worker] { group.skills.add(skill) }
  }

  groups.values()
}

data Survey {
  peaks: Map<WorkerId, Size> = Map(),
  joined: UnionFind = UnionFind.new(),
  seen_skills: Set<SkillId> = Set(),
}

// Makes a worker's load the peak of everyone whom their chains reach, unless they have one already.
// So the busiest workers have to go first.
fn Survey.spread_from(edit self, board: Board, start: WorkerId) {
  if @peaks.has(start) { return }
  peak = board.holdings.loads[start]
  @peaks[start] = peak
  var pending: List<WorkerId> = [start]
  while pending.pop() is some(giver) {
    for skill, _ in board.holdings.piles[giver] {
      if not @seen_skills.add(skill) { continue }
      for taker in board.skills.all[skill].workers {
        if not board.is_present(taker) { continue }
        if not @peaks.has(taker) {
          @peaks[taker] = peak
          pending.push(taker)
        }

        if @peaks[taker] == peak { _ = @joined.union(giver, taker) }
      }
    }
  }
}
