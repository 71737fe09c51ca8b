// The terms that the claims of leveling.stet use, and a lemma for one of its proofs.

part of leveling

// Nobody is above their level, and nobody has fallen further behind than having room.
spec fn keeps_gaps(board: Board, before: Board) -> Bool {
  every worker: WorkerId { 0 <= board.gap(worker) <= max(1, before.gap(worker)) }
}

// What holds between the steps of a change, when a worker may be far below their level.
pub spec fn is_sound(board: Board) -> Bool {
  board.is_ordered() and every worker: WorkerId { board.gap(worker) >= 0 }
}

// Only these tasks have yet to be given out, and only these workers have fallen behind.
pub spec fn can_rebalance(board: Board, tasks: [TaskId], workers: [WorkerId]) -> Bool {
  is_sound(board)
    and tasks.all_distinct(task => task)
    and (every task in tasks {
      task < board.holdings.places.size and not board.is_held(task)
    })
    and (every task: TaskId { tasks.has(task) or board.is_held_if_possible(task) })
    and (every worker in workers { worker < board.levels.size })
    and every worker: WorkerId { workers.has(worker) or board.gap(worker) <= 1 }
}

// These tasks have these lists on the board, and the others have those that they had.
pub spec fn has_listed(board: Board, before: Board, batch: [Listing]) -> Bool {
  board.holdings.places.size == before.holdings.places.size
    and board.levels.size == before.levels.size
    and (every listing in batch {
      every worker: WorkerId {
        board.skills.lists(listing.task, worker) == listing.workers.has(worker)
      }
    })
    and every task: TaskId {
      batch.any(listing => listing.task == task) or every worker: WorkerId {
        board.skills.lists(task, worker) == before.skills.lists(task, worker)
      }
    }
}

// Only the loads at the two ends of a chain have changed.
spec fn has_moved_one(
  board: Board,
  before: Board,
  goal: Goal,
  start: WorkerId,
  end: WorkerId,
) -> Bool {
  (from, to) = if goal.direction is :push { (start, end) } else { (end, start) }
  every worker: WorkerId {
    board.load(worker) == before.load(worker) + Int(worker == to) - Int(worker == from)
  }
}

proof fn lone_worker_is_too_high(board: Board, search: Search, worker: WorkerId, level: Size) {
  require board.is_ordered() and search.is_stuck(board, Goal { direction: :pull, level })
  require search.has_reached(worker) and search.steps.size <= 1
  claim board.is_high_enough(worker, level - 1)

  prove every other: WorkerId {
    every skill: SkillId {
      if board.holds(other, skill) { board.is_lowest(other, skill) }
    }
  }
}
