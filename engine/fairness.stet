// The three rules of SPEC.md, proved for every state that a Balancer can be in. roster/rules.stet
// carries them over to a caller's names.

import ./balancer { Balancer }
import ./board { Board }
import ./ids { TaskId, WorkerId }

// Every task with an eligible worker goes to exactly one of them.
pub proof fn tasks_go_to_eligible_workers(balancer: Balancer) {
  claim is_assignment(balancer.board, holders(balancer.board))
}

// No chain of handoffs could take a task from one worker and end at another holding at least two
// fewer.
pub proof fn no_chain_would_help(balancer: Balancer, chain: [WorkerId]) {
  require chain.size > 0
  require every at in 1..chain.size { can_hand_off(balancer.board, chain[at - 1], chain[at]) }
  claim count(holders(balancer.board), chain[0])
      - count(holders(balancer.board), chain[chain.size - 1])
    < 2

  board = balancer.board
  (first, last) = (chain[0], chain[chain.size - 1])

  // Levels never fall along the chain, and each load is within one of its level.
  prove every at in 1..chain.size { height(board, chain[at - 1]) <= height(board, chain[at]) }

  load_is_count(balancer, first)
  load_is_count(balancer, last)
}

// The busiest worker's count is the lowest possible: if any assignment keeps everyone within a
// limit, then so does this one.
pub proof fn busiest_is_lowest_possible(
  balancer: Balancer,
  other: [WorkerId?],
  limit: Int,
  worker: WorkerId,
) {
  require is_assignment(balancer.board, other)
  require every anyone: WorkerId { count(other, anyone) <= limit }
  claim count(holders(balancer.board), worker) <= limit

  board = balancer.board

  // Otherwise the workers whose level is over the limit would hold more here than in `other`. But
  // nobody else may do their tasks.
  if board.load(worker) > limit {
    high_workers_hold_more(balancer, other, limit, worker, board.levels.size)
    high_workers_keep_their_tasks(balancer, other, limit)
  }
}

// Who holds each task.
pub spec fn holders(board: Board) -> [WorkerId?] {
  board.holdings.places.map(place => place?.worker)
}

pub spec fn count(assignment: [WorkerId?], worker: Int) -> Int {
  assignment.count(holder => holder is some(id) and id == worker)
}

// It gives each task to a worker who may do it, unless there's none.
pub spec fn is_assignment(board: Board, assignment: [WorkerId?]) -> Bool {
  assignment.size == board.skills.of_task.size and every task, holder in assignment {
    match holder {
      some(worker) => board.may_do(worker, task)
      none => every worker: WorkerId { not board.may_do(worker, task) }
    }
  }
}

pub spec fn can_hand_off(board: Board, from: WorkerId, to: WorkerId) -> Bool {
  any task, place in board.holdings.places { place?.worker == from and board.may_do(to, task) }
}

// The rest is the steps of those proofs.

spec fn height(board: Board, worker: WorkerId) -> Int { board.level(worker) else 0 }

// How many tasks go to workers whose number is below `end`, and whose level is over the limit.
spec fn count_high(board: Board, assignment: [WorkerId?], limit: Int, end: Int) -> Int {
  assignment.count(holder => is_high(board, holder, limit, end))
}

spec fn is_high(board: Board, holder: WorkerId?, limit: Int, end: Int) -> Bool {
  holder is some(worker) and worker < end and height(board, worker) > limit
}

pub proof fn load_is_count(balancer: Balancer, worker: WorkerId) {
  claim count(holders(balancer.board), worker) == balancer.board.load(worker)
  claim 0 <= height(balancer.board, worker) - balancer.board.load(worker) <= 1
}

proof fn high_workers_hold_more(
  balancer: Balancer,
  other: [WorkerId?],
  limit: Int,
  worker: WorkerId,
  end: Size,
) {
  require every anyone: WorkerId { count(other, anyone) <= limit }
  require balancer.board.load(worker) > limit
  claim count_high(balancer.board, holders(balancer.board), limit, end)
    >= count_high(balancer.board, other, limit, end) + Int(worker < end)
  decreases end

  if end > 0 {
    high_workers_hold_more(balancer, other, limit, worker, end - 1)
    count_one_more_worker(balancer.board, holders(balancer.board), limit, end - 1)
    count_one_more_worker(balancer.board, other, limit, end - 1)
    load_is_count(balancer, end - 1)
  }
}

proof fn count_one_more_worker(
  board: Board,
  assignment: [WorkerId?],
  limit: Int,
  worker: WorkerId,
) {
  claim count_high(board, assignment, limit, worker + 1)
      - count_high(board, assignment, limit, worker)
    == if height(board, worker) > limit { count(assignment, worker) } else { 0 }

  if assignment.size > 0 {
    count_one_more_worker(board, assignment[..assignment.size - 1], limit, worker)
  }
}

proof fn high_workers_keep_their_tasks(balancer: Balancer, other: [WorkerId?], limit: Int) {
  require is_assignment(balancer.board, other)
  claim count_high(balancer.board, holders(balancer.board), limit, balancer.board.levels.size)
    <= count_high(balancer.board, other, limit, balancer.board.levels.size)

  tasks_go_to_eligible_workers(balancer)
}
