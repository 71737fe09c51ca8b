// Moves tasks' lists between the board and the record of begun tasks. Pinning a task leaves only
// its worker on the board's list, and unpinning puts the rest back. The caller then gives it out
// again.

import ./begun { Begun }
import ./board { Board }
import ./ids { TaskId, WorkerId }

// Records these tasks as begun, and takes them from their holders, whom it returns.
pub fn pin_all(
  edit board: Board,
  edit begun: Begun,
  beginners: Map<TaskId, WorkerId>,
) -> List<WorkerId> {
  proved require board.is_balanced() and are_consistent(board, begun)
  proved require every task, worker in beginners {
    not begun.has(task) and board.skills.lists(task, worker)
  }

  claim are_consistent(board, begun)
  claim has_same_lists(board, begun, old board, old begun)
  claim every task: TaskId {
    if beginners.get(task) is some(worker) {
      begun.worker_of(task) == worker and not board.is_held(task)
    } else {
      begun.worker_of(task) == (old begun).worker_of(task) and board.is_held_if_possible(task)
    }
  }

  claim every worker: WorkerId {
    board.gap(worker) >= 0 and (result.has(worker) or board.gap(worker) <= 1)
  }

  claim every worker in result { worker < board.levels.size }

  var holders = Set<WorkerId>()
  for task, worker in beginners {
    invariant are_consistent(board, begun)
    invariant has_same_lists(board, begun, old board, old begun)
    invariant every other: TaskId {
      if beginners.get(other) is some(beginner) and not _rest.has(other) {
        begun.worker_of(other) == beginner and not board.is_held(other)
      } else {
        begun.worker_of(other) == (old begun).worker_of(other) and board.is_held_if_possible(other)
      }
    }

    invariant every other: WorkerId {
      board.gap(other) >= 0 and (holders.has(other) or board.gap(other) <= 1)
    }

    invariant every holder in holders { holder < board.levels.size }

    if board.holdings.holder(task) is some(holder) { holders.add(holder) }
    pin(edit board, edit begun, task, worker)
  }

  holders.keys()
}

fn pin(edit board: Board, edit begun: Begun, task: TaskId, worker: WorkerId) {
  proved require are_consistent(board, begun)
  proved require not begun.has(task) and board.skills.lists(task, worker)
  claim board.has_lifted(old board, task) and are_consistent(board, begun)
  claim has_same_lists(board, begun, old board, old begun)
  claim begun.worker_of(task) == worker and begun.keeps_others(old begun, task)

  begun.put(task, worker, board.skills.eligible(task))
  board.relist(task, [worker])
}

// Makes ordinary tasks of any of these that are begun.
pub fn unpin_all(edit board: Board, edit begun: Begun, tasks: [TaskId]) {
  proved require are_consistent(board, begun)
  proved require every task in tasks { not board.is_held(task) }
  claim are_consistent(board, begun)
  claim has_same_lists(board, begun, old board, old begun)
  claim every worker: WorkerId { board.gap(worker) == (old board).gap(worker) }
  claim every task: TaskId {
    if tasks.has(task) {
      not begun.has(task) and not board.is_held(task)
    } else {
      begun.worker_of(task) == (old begun).worker_of(task)
        and if (old board).is_held_if_possible(task) { board.is_held_if_possible(task) }
    }
  }

  for at, task in tasks {
    invariant are_consistent(board, begun)
    invariant has_same_lists(board, begun, old board, old begun)
    invariant every worker: WorkerId { board.gap(worker) == (old board).gap(worker) }
    invariant every done in tasks[..at] { not begun.has(done) }
    invariant every other: TaskId {
      if tasks.has(other) {
        not board.is_held(other)
      } else {
        begun.worker_of(other) == (old begun).worker_of(other)
          and if (old board).is_held_if_possible(other) { board.is_held_if_possible(other) }
      }
    }

    if begun.has(task) { unpin(edit board, edit begun, task) }
  }
}

fn unpin(edit board: Board, edit begun: Begun, task: TaskId) {
  proved require are_consistent(board, begun)
  proved require begun.has(task)
  claim board.has_lifted(old board, task) and are_consistent(board, begun)
  claim has_same_lists(board, begun, old board, old begun)
  claim not begun.has(task) and begun.keeps_others(old begun, task)

  board.relist(task, begun.skills.eligible(task))
  begun.remove(task)
}

// Records that a begun task is another worker's now, and takes it from its holder.
pub fn repin(edit board: Board, edit begun: Begun, task: TaskId, worker: WorkerId) {
  proved require are_consistent(board, begun)
  proved require begun.skills.lists(task, worker)
  claim board.has_lifted(old board, task) and are_consistent(board, begun)
  claim has_same_lists(board, begun, old board, old begun)
  claim begun.worker_of(task) == worker and begun.keeps_others(old begun, task)

  begun.set_worker(task, worker)
  board.relist(task, [worker])
}

// What holds between the steps of a change, when some tasks may have yet to be given out.
pub spec fn are_consistent(board: Board, begun: Begun) -> Bool {
  board.is_ordered() and board.skills.is_tidy() and is_pinned(board, begun)
}

// On the board, each begun task lists its worker and nobody else.
pub spec fn is_pinned(board: Board, begun: Begun) -> Bool {
  begun.skills.of_task.size == board.skills.of_task.size
    and begun.skills.of_worker.size == board.skills.of_worker.size
    and every task, worker in begun.workers {
      board.skills.lists(task, worker)
        and every other: WorkerId { other == worker or not board.skills.lists(task, other) }
    }
}

// A task's whole list is on the board, unless it's begun.
pub spec fn whole_list_has(board: Board, begun: Begun, task: TaskId, worker: WorkerId) -> Bool {
  board.skills.lists(task, worker) or begun.skills.lists(task, worker)
}

// Each task's whole list is as it was, wherever it's kept.
pub spec fn has_same_lists(
  board: Board,
  begun: Begun,
  board_before: Board,
  begun_before: Begun,
) -> Bool {
  board.holdings.places.size == board_before.holdings.places.size and every task: TaskId {
    every worker: WorkerId {
      whole_list_has(board, begun, task, worker)
        == whole_list_has(board_before, begun_before, task, worker)
    }
  }
}
