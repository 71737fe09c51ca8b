// Makes a board's loads fair again after a change. board.stet explains the levels that it uses.
//
// A change to one task goes through `reassign`, which searches for a chain of handoffs. A change to
// many ends with `rebalance`, which starts with a search for each task that it has to move. If
// those run long, it drops them, and follows a plan for the whole board instead (see plan.stet).

part leveling_terms

import ./batch { Listing }
import ./board { Board }
import ./holdings { Place }
import ./ids { SkillId, TaskId, WorkerId }
import ./plan { Plan, cost_in_visits, plan_for }
import ./search { Goal, Search }

// Replaces a task's list on the board, and levels the loads.
pub fn reassign(edit board: Board, edit search: Search, task: TaskId, workers: [WorkerId]) {
  proved require board.is_balanced() and board.skills.is_tidy()
  proved require task < board.holdings.places.size
  proved require every worker in workers { worker < board.levels.size }
  proved require workers.all_distinct(worker => worker)
  claim board.is_balanced() and board.skills.is_tidy()
  claim task < board.skills.of_task.size and board.skills.eligible(task) == workers
  claim board.skills.keeps_others(old board.skills, task)
    and board.has_same_workers(old board, none)
  claim if (old board).has_same_staff(task, workers) { board.keeps_holders(old board) }

  holder = board.holdings.holder(task)
  if holder is some(worker) and workers.has(worker) and board.is_above_any(worker, workers) {
    tighten(edit board, edit search, worker)
  }

  spec is_same = (old board).has_same_staff(task, workers)
  prove if is_same { identical(board, old board) }
  board.relist(task, workers)

  // If the same workers may do it, it goes straight back to its holder.
  prove if is_same and holder is some(worker) {
    board.skills.of_task[task] is some(skill) and board.has_room_for(worker, skill)
  }

  prove if is_same and holder is none {
    every worker: WorkerId { not board.may_do(worker, task) }
  }

  place(edit board, edit search, task, holder)
  prove if is_same {
    board.keeps_holders(old board) and if holder is some(worker) { board.gap(worker) <= 1 }
  }

  // Only the old holder can have fallen behind.
  prove every worker: WorkerId { worker == holder or board.gap(worker) <= 1 }
  if holder is some(worker) { _ = refill(edit board, edit search, worker, none) }
}

// Writes down the lists of tasks that nobody holds, and returns those tasks for `rebalance` to give
// out.
pub fn record_lists(edit board: Board, batch: [Listing]) -> List<TaskId> {
  proved require board.is_balanced() and board.skills.is_tidy()
  proved require batch.all_distinct(listing => listing.task)
  proved require every listing in batch {
    listing.task < board.holdings.places.size
      and not board.is_held(listing.task)
      and listing.workers.all_distinct(worker => worker)
      and every worker in listing.workers { worker < board.levels.size }
  }

  claim can_rebalance(board, result, []) and board.skills.is_tidy()
  claim has_listed(board, old board, batch)

  for at, listing in batch {
    invariant board.is_ordered() and board.skills.is_tidy()
    invariant has_listed(board, old board, batch[..at])

    board.skills.set_eligible(listing.task, listing.workers)
  }

  batch.map(listing => listing.task)
}

// Ends a change to many tasks, by giving out those that it lifted and refilling the workers whom it
// left behind. A search for each is best if they're few or short. But any search may go through the
// whole board, so once they've cost about as much as a plan would, it follows a plan instead.
pub fn rebalance(edit board: Board, edit search: Search, tasks: [TaskId], workers: [WorkerId]) {
  proved require can_rebalance(board, tasks, workers)
  claim board.is_balanced() and board.has_same_inputs(old board)

  search.reset_visits()
  if not rebalance_by_searches(edit board, edit search, tasks, workers, cost_in_visits(board)) {
    follow(edit board, edit search, plan_for(board))
  }
}

// Returns false, with the job part done, once the searches' visits reach the limit.
fn rebalance_by_searches(
  edit board: Board,
  edit search: Search,
  tasks: [TaskId],
  workers: [WorkerId],
  visit_limit: Size,
) -> Bool {
  proved require can_rebalance(board, tasks, workers)
  claim board.is_ordered() and board.has_same_inputs(old board)
  claim if result { board.is_balanced() }

  for at, task in tasks {
    invariant can_rebalance(board, tasks[at..], workers) and board.has_same_inputs(old board)

    if search.visits >= visit_limit { return false }
    place(edit board, edit search, task, none)
  }

  refill_all(edit board, edit search, workers, visit_limit)
}

// Gives the workers a plan's levels, and the tasks to its holders wherever that's fair. Searches
// then make up for anything that it got wrong.
fn follow(edit board: Board, edit search: Search, plan: Plan) {
  proved require board.is_ordered() and plan.fits(board)
  claim board.is_balanced() and board.has_same_inputs(old board)

  plan.clear_the_way(edit board)
  for task, holder in plan.holders {
    invariant is_sound(board) and board.has_same_inputs(old board)
    invariant every done in 0..task { board.is_held_if_possible(done) }

    if board.holdings.holder(task) is none { place(edit board, edit search, task, holder) }
  }

  _ = refill_all(edit board, edit search, board.present.keys(), none)
}

// Gives out a task that nobody holds, if any of its workers is present. It goes to the favorite
// whenever that's fair.
fn place(edit board: Board, edit search: Search, task: TaskId, favorite: WorkerId?) {
  proved require is_sound(board) and task < board.holdings.places.size and not board.is_held(task)
  proved require if favorite is some(worker) { worker < board.levels.size }
  claim board.is_ordered() and keeps_gaps(board, old board) and board.has_same_inputs(old board)
  claim every other: TaskId {
    if other == task or (old board).is_held_if_possible(other) { board.is_held_if_possible(other) }
  }

  claim every other: TaskId {
    other == task or board.is_held(other) == (old board).is_held(other)
  }

  claim if favorite is some(worker)
      and (old board).skills.of_task[task] is some(skill)
      and (old board).has_room_for(worker, skill) {
    board.gap(worker) < (old board).gap(worker) and every other: TaskId {
      board.holder(other) == if other == task { favorite } else { (old board).holder(other) }
    }
  }

  claim if (every worker: WorkerId { not (old board).may_do(worker, task) }) {
    board.keeps_holders(old board)
  }

  skill = board.skills.of_task[task] else return
  worker = make_room(edit board, edit search, skill, favorite) else return
  board.holdings.put(task, Place { worker, skill })
}

// Returns a worker who can fairly take one more task of a skill, unless all are absent.
fn make_room(
  edit board: Board,
  edit search: Search,
  skill: SkillId,
  favorite: WorkerId?,
) -> WorkerId? {
  proved require is_sound(board) and skill < board.skills.all.size
  proved require if favorite is some(worker) { worker < board.levels.size }
  claim board.is_ordered() and board.rearranges(old board)
  claim if result is some(worker) {
    board.is_lowest(worker, skill)
  } else {
    board.is_unstaffed(skill)
  }

  claim every worker: WorkerId {
    0 <= board.gap(worker) - Int(result == worker) <= max(1, (old board).gap(worker))
  }

  claim if favorite is some(worker) and (old board).has_room_for(worker, skill) {
    result == worker and identical(board, old board)
  }

  claim if (old board).is_unstaffed(skill) { identical(board, old board) }

  // A raise gives room to the workers that the search starts from, so the second try succeeds.
  for tries in 0..2 {
    invariant tries < 2  // The loop never runs out.
    invariant if tries > 0 {
      any worker in board.skills.all[skill].workers {
        board.is_lowest(worker, skill) and board.gap(worker) > 0
      }
    }

    level = try board.lowest_level(skill)
    if favorite is some(worker)
        and board.levels[worker] == level
        and board.holdings.loads[worker] < level
        and board.skills.get(skill).workers.has(worker) {
      return worker
    }

    goal = Goal { direction: :push, level }
    if search.find_push(board, level, skill) { return pass_along(edit board, search, goal) }
    shift_levels(edit board, search, goal)
  }

  never
}

// Refills the workers whom a change left behind, or everyone after a plan.
fn refill_all(
  edit board: Board,
  edit search: Search,
  workers: [WorkerId],
  visit_limit: Size?,
) -> Bool {
  proved require is_sound(board) and every worker in workers { worker < board.levels.size }
  proved require every task: TaskId { board.is_held_if_possible(task) }
  claim board.is_ordered() and board.rearranges(old board) and keeps_gaps(board, old board)
  claim result or visit_limit is not none
  claim if result {
    every worker in workers { board.gap(worker) <= 1 }
  }

  claim every task: TaskId { board.is_held_if_possible(task) }

  for worker in workers {
    if not refill(edit board, edit search, worker, visit_limit) { return false }
  }

  true
}

// Brings a worker's load back within one of their level. If there's a limit, it returns false, with
// the job part done, once the searches' visits reach it.
fn refill(edit board: Board, edit search: Search, worker: WorkerId, visit_limit: Size?) -> Bool {
  proved require is_sound(board) and worker < board.levels.size
  claim board.is_ordered() and board.rearranges(old board) and keeps_gaps(board, old board)
  claim result or visit_limit is not none
  claim if result { board.gap(worker) <= 1 }
  claim every task: TaskId {
    if (old board).is_held_if_possible(task) { board.is_held_if_possible(task) }
  }

  claim if (old board).gap(worker) <= 1 { board.keeps_holders(old board) }

  gap = (board.levels[worker] else return true) - board.holdings.loads[worker]
  for done in 0..gap {
    invariant board.is_ordered() and board.rearranges(old board) and keeps_gaps(board, old board)
    invariant board.gap(worker) <= gap - done

    if not board.is_behind(worker) { return true }
    if visit_limit is some(limit) and search.visits >= limit { return false }
    narrow_gap(edit board, edit search, worker)
  }

  true
}

// Pulls one task to a worker if anyone can spare one, and otherwise lowers their level.
fn narrow_gap(edit board: Board, edit search: Search, worker: WorkerId) {
  proved require is_sound(board) and board.gap(worker) > 1
  claim board.is_ordered() and board.rearranges(old board) and keeps_gaps(board, old board)
  claim board.gap(worker) < (old board).gap(worker)

  level = board.levels[worker] else never
  goal = Goal { direction: :pull, level }
  if search.find_pull(board, level, worker) {
    _ = pass_along(edit board, search, goal)
  } else if search.steps.size > 1 or board.holdings.loads[worker] == level - 2 {
    shift_levels(edit board, search, goal)
  } else {
    // Nobody at this level has a task for them, and the next who does may be far below. Finding
    // out takes a look at every skill that they have, so it's skipped if one level is enough.
    proof lone_worker_is_too_high(board, search, worker, level)
    board.reset_level(worker)
  }
}

// Lowers a worker's level if it's higher than it has to be. Otherwise they could lose a task to
// someone of a lower level who holds only one fewer, which would gain nothing.
fn tighten(edit board: Board, edit search: Search, worker: WorkerId) {
  proved require is_sound(board) and worker < board.levels.size
  claim board.is_ordered() and board.rearranges(old board) and keeps_gaps(board, old board)

  claim if (old board).is_balanced() { board.is_balanced() }

  level = board.levels[worker] else return
  if board.holdings.loads[worker] < level and not search.find_pull(board, level, worker) {
    shift_levels(edit board, search, Goal { direction: :pull, level })
  }
}

// Makes the handoffs of the chain that a search found, and returns the worker that it started from.
fn pass_along(edit board: Board, search: Search, goal: Goal) -> WorkerId {
  proved require board.is_ordered() and search.has_chain(board, goal)
  claim board.is_ordered() and board.rearranges(old board) and board.levels == old board.levels
  claim any step in search.steps { step.worker == result and step.link is none }
  claim has_moved_one(board, old board, goal, result, search.steps[search.steps.size - 1].worker)

  steps = search.steps
  var at: Size = steps.size - 1
  for done in 0..steps.size {
    invariant at + done < steps.size

    // Everyone between this step and the end has taken one task and given one.
    invariant at < steps.size
      and has_moved_one(board, old board, goal, steps[at].worker, steps[steps.size - 1].worker)

    // Those who have yet to give still hold all that they did.
    invariant every earlier in 0..at + Int(goal.direction is :pull) {
      every skill: SkillId {
        if (old board).holds(steps[earlier].worker, skill) {
          board.holds(steps[earlier].worker, skill)
        }
      }
    }

    link = steps[at].link else return steps[at].worker
    (near, far) = (steps[link.parent].worker, steps[at].worker)
    match goal.direction {
      :push => board.pass(link.skill, near, far)
      :pull => board.pass(link.skill, far, near)
    }

    at = link.parent
  }

  never  // Each link leads to an earlier step.
}

// After a search that failed, raises the workers that a push reached, who are all full, or lowers
// those that a pull reached, who all have room.
fn shift_levels(edit board: Board, search: Search, goal: Goal) {
  proved require is_sound(board) and search.is_stuck(board, goal) and not search.steps.is_empty()
  claim board.is_ordered() and board.rearranges(old board) and keeps_gaps(board, old board)
  claim every worker: WorkerId {
    board.load(worker) == (old board).load(worker)
      and if search.has_reached(worker) {
        board.level(worker) is some(level)
          and level == goal.level + if goal.direction is :push { 1 } else { -1 }
      } else {
        board.level(worker) == (old board).level(worker)
      }
  }

  level: Size = if goal.direction is :push { goal.level + 1 } else { goal.level - 1 }
  for at, step in search.steps {
    invariant board.levels.size == old board.levels.size
    invariant every worker: WorkerId {
      if search.steps[..at].any(done => done.worker == worker) {
        board.level(worker) == level
      } else {
        board.level(worker) == (old board).level(worker)
      }
    }

    board.levels[step.worker] = level
  }

  prove every worker: WorkerId {
    if search.has_reached(worker) {
      board.level(worker) == level
    } else {
      board.level(worker) == (old board).level(worker)
    }
  }
}
