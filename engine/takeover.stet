// Gives one worker's tasks to another of the same level, who is on all of the same lists. That
// takes no search and no other handoff.

import ./begun { Begun }
import ./board { Board }
import ./holdings { Place }
import ./ids { TaskId, WorkerId }
import ./pins { are_consistent, has_same_lists, repin, whole_list_has }

// Moves all of the leaver's tasks to a stand-in who is present, at the same level.
pub fn hand_over_all(edit board: Board, edit begun: Begun, leaver: WorkerId, stand_in: WorkerId) {
  proved require can_hand_over(board, begun, leaver, stand_in)
  claim are_consistent(board, begun)
  claim has_same_lists(board, begun, old board, old begun) and begun.has_same_tasks(old begun)
  claim board.has_shifted_load(old board, leaver, stand_in)
  claim board.has_passed_on(old board, leaver, stand_in)

  tasks = board.holdings.tasks_of(leaver)
  for at, task in tasks {
    invariant every other: TaskId {
      board.holder(other)
        == if tasks[..at].has(other) { some(stand_in) } else { (old board).holder(other) }
    }

    hand_over(edit board, edit begun, task, leaver, stand_in)
  }
}

fn hand_over(
  edit board: Board,
  edit begun: Begun,
  task: TaskId,
  leaver: WorkerId,
  stand_in: WorkerId,
) {
  proved require can_hand_over(board, begun, leaver, stand_in) and board.holder(task) == leaver
  claim can_hand_over(board, begun, leaver, stand_in)
  claim has_same_lists(board, begun, old board, old begun) and begun.has_same_tasks(old begun)
  claim board.has_shifted_load(old board, leaver, stand_in)
  claim every other: TaskId {
    board.holder(other) == if other == task { some(stand_in) } else { (old board).holder(other) }
  }

  if begun.has(task) {
    repin(edit board, edit begun, task, stand_in)
  } else {
    board.holdings.lift(task)
  }

  skill = board.skills.of_task[task] else never
  board.holdings.put(task, Place { worker: stand_in, skill })
}

// The two are at the same level, and the stand-in is on each whole list that has the leaver.
pub spec fn can_hand_over(
  board: Board,
  begun: Begun,
  leaver: WorkerId,
  stand_in: WorkerId,
) -> Bool {
  are_consistent(board, begun)
    and leaver != stand_in
    and board.level(leaver) is not none
    and board.level(stand_in) == board.level(leaver)
    and every task: TaskId {
      if whole_list_has(board, begun, task, leaver) { whole_list_has(board, begun, task, stand_in) }
    }
}
