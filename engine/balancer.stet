// Keeps a board's loads fair through every change. board.stet explains the levels that it uses.

import ./batch { Listing, most_begun_first, neediest_first }
import ./begun { Begun }
import ./board { Board }
import ./holdings { Move, Place }
import ./ids { SkillId, TaskId, WorkerId }
import ./pins { is_pinned, pin_all, unpin_all }
import ./plan { Plan, cost_in_visits, plan_for }
import ./search { Goal, Search }
import ./takeover { hand_over_all }

pub type Balancer {
  pub readonly board: Board = Board {},
  pub readonly begun: Begun = Begun.new(),
  search: Search = Search.new(),
}
  claim @board.is_balanced()
  claim @board.skills.is_tidy()
  claim is_pinned(@board, @begun)
  claim every _, worker in @begun.workers { @board.level(worker) is not none }

pub fn Balancer.new() -> Balancer { Balancer {} }

// Makes room for the next task, which lists nobody yet.
pub fn Balancer.push_task(edit self) {
  claim @board.holdings.places == old @board.holdings.places + [none]
  claim @board.holdings.reported == old @board.holdings.reported + [none]
  claim @keeps_lists(old self, none)

  @board.push_task()
  @begun.push_task()
}

// Makes room for the next worker, who is absent.
pub fn Balancer.push_worker(edit self) {
  claim @board.levels.size == old @board.levels.size + 1
  claim @keeps_lists(old self, none) and @board.has_same_workers(old @board, none)

  @board.push_worker()
  @begun.push_worker()
}

// A task's whole list, whether or not it's begun.
pub fn Balancer.eligible(self, task: TaskId) -> [WorkerId] {
  proved require task < @board.holdings.places.size
  claim every worker: WorkerId { result.has(worker) == @lists(task, worker) }
  claim result.all_distinct(worker => worker)

  if @begun.has(task) { @begun.skills.eligible(task) } else { @board.skills.eligible(task) }
}

// Whether any task's whole list has a worker.
pub fn Balancer.is_listed(self, worker: WorkerId) -> Bool {
  proved require worker < @board.levels.size
  claim result == any task: TaskId { @lists(task, worker) }

  @board.skills.is_listed(worker) or @begun.skills.is_listed(worker)
}

// The tasks whose whole lists have a worker.
pub fn Balancer.tasks_listing(self, worker: WorkerId) -> List<TaskId> {
  proved require worker < @board.levels.size
  claim every task: TaskId { result.has(task) == @lists(task, worker) }

  @board.skills.tasks_listing(worker).filter(task => not @begun.has(task))
    + @begun.skills.tasks_listing(worker)
}

// The tasks that an absent worker could be given but another couldn't, in the order in which to
// offer them.
pub fn Balancer.extra_tasks(self, worker: WorkerId, other: WorkerId) -> List<TaskId> {
  proved require worker < @board.levels.size and @board.levels[worker] is none
  claim every task: TaskId { result.has(task) == @is_extra(task, worker, other) }

  listed = @board.skills.tasks_listing(worker)
  tasks = listed.filter(task => not @board.skills.eligible(task).has(other))
  prove every task: TaskId {
    tasks.has(task) == (listed.has(task) and not @board.skills.lists(task, other))
  }

  // On the board, a begun task lists nobody who is absent.
  prove every task in listed { not @begun.has(task) }
  neediest_first(tasks, @board)
}

pub fn Balancer.begun_tasks_of(self, worker: WorkerId) -> List<TaskId> {
  proved require worker < @board.levels.size
  claim every task: TaskId { result.has(task) == (@begun.worker_of(task) == worker) }
  claim result.all_distinct(task => task)

  @board.holdings.tasks_of(worker).filter(task => @begun.has(task))
}

// Returns one move for each task whose holder differs from the one it had at the last call.
pub fn Balancer.take_moves(edit self) -> List<Move> { @board.holdings.take_moves() }

// Replaces the list of workers who may do a task. An empty list stands for a task that isn't there,
// so this also adds and removes tasks. A begun task stays begun if the list still has its worker.
pub fn Balancer.set_eligible(edit self, task: TaskId, workers: [WorkerId]) {
  proved require task < @board.holdings.places.size
  proved require every worker in workers { worker < @board.levels.size }
  proved require workers.all_distinct(worker => worker)
  claim every worker: WorkerId { @lists(task, worker) == workers.has(worker) }
  claim @keeps_lists(old self, task) and @board.has_same_workers(old @board, none)
  claim @keeps_begun(old self, task)
  claim if (old @begun).worker_of(task) is some(worker) and workers.has(worker) {
    @begun.worker_of(task) == worker
  } else {
    not @begun.has(task)
  }

  // Nothing moves if only absent workers are added or taken off.
  claim if (every worker: WorkerId {
    @board.level(worker) is none or workers.has(worker) == (old self).lists(task, worker)
  }) {
    @board.keeps_holders(old @board)
  }

  if @begun.worker_of(task) is some(worker) and workers.has(worker) {
    @begun.put(task, worker, workers)
  } else {
    @begun.remove(task)
    reassign(edit @board, edit @search, task, workers)
  }
}

// Gives lists to tasks that have none yet, and gives those tasks out in this order.
pub fn Balancer.add_all(edit self, batch: [Listing]) {
  proved require batch.all_distinct(listing => listing.task)
  proved require every listing in batch {
    listing.task < @board.holdings.places.size
      and (every worker: WorkerId { not @lists(listing.task, worker) })
      and listing.workers.all_distinct(worker => worker)
      and every worker in listing.workers { worker < @board.levels.size }
  }

  claim has_listed(@board, old @board, batch) and @board.has_same_workers(old @board, none)
  claim every listing in batch {
    every worker: WorkerId { @lists(listing.task, worker) == listing.workers.has(worker) }
  }

  tasks = list_all(edit @board, batch)
  settle(edit @board, edit @search, tasks, [])
}

// Has each of these tasks begun by the worker that it maps to, and levels the rest around them.
pub fn Balancer.begin_all(edit self, beginners: Map<TaskId, WorkerId>) {
  proved require @can_begin(beginners)
  claim @keeps_lists(old self, none) and @board.has_same_workers(old @board, none)
  claim every task: TaskId {
    if beginners.get(task) is some(worker) {
      @begun.worker_of(task) == worker
    } else {
      @begun.worker_of(task) == (old @begun).worker_of(task)
    }
  }

  // They're all lifted before any is placed, so that most find room without a chain.
  holders = pin_all(edit @board, edit @begun, beginners)
  settle(edit @board, edit @search, most_begun_first(beginners), holders)
}

// Makes a begun task an ordinary one, and levels the loads.
pub fn Balancer.put_down(edit self, task: TaskId) {
  proved require @begun.has(task)
  claim not @begun.has(task) and @keeps_begun(old self, task)
  claim @keeps_lists(old self, none) and @board.has_same_workers(old @board, none)

  reassign(edit @board, edit @search, task, @begun.skills.eligible(task))
  @begun.remove(task)
}

// Brings in an absent worker, who takes the tasks that were waiting and then relieves the others.
pub fn Balancer.arrive(edit self, worker: WorkerId) {
  proved require worker < @board.levels.size and @board.levels[worker] is none
  claim @board.level(worker) is not none and @board.has_same_workers(old @board, worker)
  claim identical(@board.skills, old @board.skills)

  waiting = @board.waiting_for(worker)
  @board.reset_level(worker)
  settle(edit @board, edit @search, waiting, [worker])
}

// Makes a worker absent, and shares out their tasks, including those that they had begun.
pub fn Balancer.leave(edit self, worker: WorkerId) {
  proved require worker < @board.levels.size
  claim @board.level(worker) is none and @board.has_same_workers(old @board, worker)
  claim @keeps_lists(old self, none)
  claim every task: TaskId {
    before = (old @begun).worker_of(task)
    @begun.worker_of(task) == if before == worker { none } else { before }
  }

  prove every task, beginner in @begun.workers { @board.holdings.places[task]?.worker == beginner }
  tasks = @board.holdings.lift_all(worker)

  // So the begun tasks that they held are just those that they began.
  prove every task, beginner in @begun.workers { tasks.has(task) == (beginner == worker) }
  @board.levels[worker] = none
  @board.present.swap_remove(worker)
  unpin_all(edit @board, edit @begun, tasks)
  settle(edit @board, edit @search, tasks, [])
}

// Brings in an absent worker in place of one who could be given just the same tasks. They get all
// of the leaver's, begun or not, and nothing else moves.
pub fn Balancer.replace(edit self, leaver: WorkerId, stand_in: WorkerId) {
  proved require leaver < @board.levels.size and @board.levels[leaver] is not none
  proved require stand_in < @board.levels.size and @board.levels[stand_in] is none
  proved require every task: TaskId {
    if @lists(task, leaver) {
      @lists(task, stand_in)
    } else {
      not @is_extra(task, stand_in, leaver)
    }
  }

  claim @has_replaced(old self, leaver, stand_in) and @keeps_lists(old self, none)
  claim @board.has_passed_on(old @board, leaver, stand_in)

  // The stand-in starts with nothing, and whoever has begun a task holds it.
  prove @board.load(stand_in) == 0 by { @board.holdings.has_no_load(stand_in) }
  prove every task, beginner in @begun.workers { @board.holder(task) == beginner }
  @board.levels[stand_in] = @board.levels[leaver]
  @board.present.add(stand_in)
  hand_over_all(edit @board, edit @begun, leaver, stand_in)

  // So the stand-in has the leaver's load, and the tasks that the leaver had begun.
  prove @board.load(leaver) == 0 by { @board.holdings.has_no_load(leaver) }
  prove every task, beginner in @begun.workers { @board.holder(task) == beginner }
  @board.levels[leaver] = none
  @board.present.swap_remove(leaver)
}

// The stand-in is present in place of the leaver, and has begun what the leaver had.
pub spec fn Balancer.has_replaced(
  self,
  before: Balancer,
  leaver: WorkerId,
  stand_in: WorkerId,
) -> Bool {
  (every worker: WorkerId {
    (@board.level(worker) is not none)
      == (worker == stand_in or (worker != leaver and before.board.level(worker) is not none))
  })
    and every task: TaskId {
      beginner = before.begun.worker_of(task)
      @begun.worker_of(task) == if beginner == leaver { some(stand_in) } else { beginner }
    }
}

// Whether a task's whole list has a worker.
pub spec fn Balancer.lists(self, task: TaskId, worker: WorkerId) -> Bool {
  @board.skills.lists(task, worker) or @begun.skills.lists(task, worker)
}

// A task isn't begun, and lists one worker but not the other.
pub spec fn Balancer.is_extra(self, task: TaskId, worker: WorkerId, other: WorkerId) -> Bool {
  not @begun.has(task) and @lists(task, worker) and not @lists(task, other)
}

// None of these tasks is begun, and each lists its worker, who is present.
pub spec fn Balancer.can_begin(self, beginners: Map<TaskId, WorkerId>) -> Bool {
  every task, worker in beginners {
    not @begun.has(task) and @lists(task, worker) and @board.level(worker) is not none
  }
}

// No task but this one has a different list.
pub spec fn Balancer.keeps_lists(self, before: Balancer, changed: TaskId?) -> Bool {
  every task: TaskId {
    every worker: WorkerId {
      task == changed or @lists(task, worker) == before.lists(task, worker)
    }
  }
}

// One worker has joined or left these tasks' lists. The same workers are present, and have begun
// the same tasks.
pub spec fn Balancer.has_relisted(
  self,
  before: Balancer,
  tasks: [TaskId],
  worker: WorkerId,
  is_listed: Bool,
) -> Bool {
  @board.has_same_workers(before.board, none)
    and (every task: TaskId { @begun.worker_of(task) == before.begun.worker_of(task) })
    and every task: TaskId {
      every other: WorkerId {
        @lists(task, other)
          == if other == worker and tasks.has(task) { is_listed } else { before.lists(task, other) }
      }
    }
}

// Every task but this one is begun by the same worker as before, or still by nobody.
pub spec fn Balancer.keeps_begun(self, before: Balancer, changed: TaskId) -> Bool {
  every task: TaskId {
    task == changed or @begun.worker_of(task) == before.begun.worker_of(task)
  }
}

// Nobody is above their level, and nobody has fallen further behind than having room.
spec fn keeps_gaps(board: Board, before: Board) -> Bool {
  every worker: WorkerId { 0 <= board.gap(worker) <= max(1, before.gap(worker)) }
}

// What holds between the steps of a change, when a worker may be far below their level.
spec fn is_sound(board: Board) -> Bool {
  board.is_ordered() and every worker: WorkerId { board.gap(worker) >= 0 }
}

// Replaces a task's list on the board, and levels the loads.
fn reassign(edit board: Board, edit search: Search, task: TaskId, workers: [WorkerId]) {
  proved require board.is_balanced() and board.skills.is_tidy()
  proved require task < board.holdings.places.size
  proved require every worker in workers { worker < board.levels.size }
  proved require workers.all_distinct(worker => worker)
  claim board.is_balanced() and board.skills.is_tidy()
  claim task < board.skills.of_task.size and board.skills.eligible(task) == workers
  claim board.skills.keeps_others(old board.skills, task)
    and board.has_same_workers(old board, none)
  claim if (old board).has_same_staff(task, workers) { board.keeps_holders(old board) }

  holder = board.holdings.holder(task)
  if holder is some(worker) and workers.has(worker) and board.is_above_any(worker, workers) {
    tighten(edit board, edit search, worker)
  }

  spec is_same = (old board).has_same_staff(task, workers)
  prove if is_same { identical(board, old board) }
  board.relist(task, workers)

  // If the same workers may do it, it goes straight back to its holder.
  prove if is_same and holder is some(worker) {
    board.skills.of_task[task] is some(skill) and board.has_room_for(worker, skill)
  }

  prove if is_same and holder is none {
    every worker: WorkerId { not board.may_do(worker, task) }
  }

  place(edit board, edit search, task, holder)
  prove if is_same {
    board.keeps_holders(old board) and if holder is some(worker) { board.gap(worker) <= 1 }
  }

  // Only the old holder can have fallen behind.
  prove every worker: WorkerId { worker == holder or board.gap(worker) <= 1 }
  if holder is some(worker) { refill(edit board, edit search, worker) }
}

// Sets the lists of tasks that nobody holds, and returns those tasks.
fn list_all(edit board: Board, batch: [Listing]) -> List<TaskId> {
  proved require board.is_balanced() and board.skills.is_tidy()
  proved require batch.all_distinct(listing => listing.task)
  proved require every listing in batch {
    listing.task < board.holdings.places.size
      and not board.is_held(listing.task)
      and listing.workers.all_distinct(worker => worker)
      and every worker in listing.workers { worker < board.levels.size }
  }

  claim can_settle(board, result, []) and board.skills.is_tidy()
  claim has_listed(board, old board, batch)

  for at, listing in batch {
    invariant board.is_ordered() and board.skills.is_tidy()
    invariant has_listed(board, old board, batch[..at])

    board.skills.set_eligible(listing.task, listing.workers)
  }

  batch.map(listing => listing.task)
}

// These tasks have these lists on the board, and the others have those that they had.
pub spec fn has_listed(board: Board, before: Board, batch: [Listing]) -> Bool {
  board.holdings.places.size == before.holdings.places.size
    and board.levels.size == before.levels.size
    and (every listing in batch {
      every worker: WorkerId {
        board.skills.lists(listing.task, worker) == listing.workers.has(worker)
      }
    })
    and every task: TaskId {
      batch.any(listing => listing.task == task) or every worker: WorkerId {
        board.skills.lists(task, worker) == before.skills.lists(task, worker)
      }
    }
}

// Ends a change to many tasks, by giving out those that it lifted and refilling the workers whom it
// left behind. A search for each is best if they're few or short. But any search may go through the
// whole board, so once they've cost about as much as a plan would, it follows a plan instead.
fn settle(edit board: Board, edit search: Search, tasks: [TaskId], workers: [WorkerId]) {
  proved require can_settle(board, tasks, workers)
  claim board.is_balanced() and board.has_same_inputs(old board)

  search.allow(cost_in_visits(board))
  if not settle_by_searches(edit board, edit search, tasks, workers) {
    follow(edit board, edit search, plan_for(board))
  }
}

// Only these tasks have yet to be given out, and only these workers have fallen behind.
spec fn can_settle(board: Board, tasks: [TaskId], workers: [WorkerId]) -> Bool {
  is_sound(board)
    and tasks.all_distinct(task => task)
    and (every task in tasks {
      task < board.holdings.places.size and not board.is_held(task)
    })
    and (every task: TaskId { tasks.has(task) or board.is_settled(task) })
    and (every worker in workers { worker < board.levels.size })
    and every worker: WorkerId { workers.has(worker) or board.gap(worker) <= 1 }
}

// Returns false, with the job part done, if the search's allowance runs out.
fn settle_by_searches(
  edit board: Board,
  edit search: Search,
  tasks: [TaskId],
  workers: [WorkerId],
) -> Bool {
  proved require can_settle(board, tasks, workers)
  claim board.is_ordered() and board.has_same_inputs(old board)
  claim if result { board.is_balanced() }

  for at, task in tasks {
    invariant can_settle(board, tasks[at..], workers) and board.has_same_inputs(old board)

    if search.allowance == 0 { return false }
    place(edit board, edit search, task, none)
  }

  for at, worker in workers {
    gap = (board.levels[worker] else continue) - board.holdings.loads[worker]
    for done in 0..gap {
      invariant can_settle(board, [], workers[at..]) and board.has_same_inputs(old board)
      invariant board.gap(worker) <= max(1, gap - done)

      if not board.is_behind(worker) { break }
      if search.allowance == 0 { return false }
      narrow_gap(edit board, edit search, worker)
    }
  }

  true
}

// Gives the workers a plan's levels, and the tasks to its holders wherever that's fair. Searches
// then make up for anything that it got wrong.
fn follow(edit board: Board, edit search: Search, plan: Plan) {
  proved require board.is_ordered() and plan.fits(board)
  claim board.is_balanced() and board.has_same_inputs(old board)

  plan.clear_the_way(edit board)
  for task, holder in plan.holders {
    invariant is_sound(board) and board.has_same_inputs(old board)
    invariant every done in 0..task { board.is_settled(done) }

    if board.holdings.holder(task) is none { place(edit board, edit search, task, holder) }
  }

  refill_all(edit board, edit search, board.present.keys())
}

// Gives out a task that nobody holds, if any of its workers is present. It goes to the favorite
// whenever that's fair.
fn place(edit board: Board, edit search: Search, task: TaskId, favorite: WorkerId?) {
  proved require is_sound(board) and task < board.holdings.places.size and not board.is_held(task)
  proved require if favorite is some(worker) { worker < board.levels.size }
  claim board.is_ordered() and keeps_gaps(board, old board) and board.has_same_inputs(old board)
  claim every other: TaskId {
    if other == task or (old board).is_settled(other) { board.is_settled(other) }
  }

  claim every other: TaskId {
    other == task or board.is_held(other) == (old board).is_held(other)
  }

  claim if favorite is some(worker)
      and (old board).skills.of_task[task] is some(skill)
      and (old board).has_room_for(worker, skill) {
    board.gap(worker) < (old board).gap(worker) and every other: TaskId {
      board.holder(other) == if other == task { favorite } else { (old board).holder(other) }
    }
  }

  claim if (every worker: WorkerId { not (old board).may_do(worker, task) }) {
    board.keeps_holders(old board)
  }

  skill = board.skills.of_task[task] else return
  worker = make_room(edit board, edit search, skill, favorite) else return
  board.holdings.put(task, Place { worker, skill })
}

// Returns a worker who can fairly take one more task of a skill, unless all are absent.
fn make_room(
  edit board: Board,
  edit search: Search,
  skill: SkillId,
  favorite: WorkerId?,
) -> WorkerId? {
  proved require is_sound(board) and skill < board.skills.all.size
  proved require if favorite is some(worker) { worker < board.levels.size }
  claim board.is_ordered() and board.rearranges(old board)
  claim if result is some(worker) {
    board.is_lowest(worker, skill)
  } else {
    board.is_unstaffed(skill)
  }

  claim every worker: WorkerId {
    0 <= board.gap(worker) - Int(result == worker) <= max(1, (old board).gap(worker))
  }

  claim if favorite is some(worker) and (old board).has_room_for(worker, skill) {
    result == worker and identical(board, old board)
  }

  claim if (old board).is_unstaffed(skill) { identical(board, old board) }

  // A raise gives room to the workers that the search starts from, so the second try succeeds.
  for tries in 0..2 {
    invariant tries < 2  // The loop never runs out.
    invariant if tries > 0 {
      any worker in board.skills.all[skill].workers {
        board.is_lowest(worker, skill) and board.gap(worker) > 0
      }
    }

    level = try board.lowest_level(skill)
    if favorite is some(worker)
        and board.levels[worker] == level
        and board.holdings.loads[worker] < level
        and board.skills.get(skill).workers.has(worker) {
      return worker
    }

    goal = Goal { direction: :push, level }
    if search.find_push(board, level, skill) { return pass_along(edit board, search, goal) }
    shift_levels(edit board, search, goal)
  }

  never
}

fn refill_all(edit board: Board, edit search: Search, workers: [WorkerId]) {
  proved require is_sound(board) and every worker in workers { worker < board.levels.size }
  proved require every task: TaskId { board.is_settled(task) }
  claim board.is_ordered() and board.rearranges(old board) and keeps_gaps(board, old board)
  claim every worker in workers { board.gap(worker) <= 1 }
  claim every task: TaskId { board.is_settled(task) }

  for worker in workers { refill(edit board, edit search, worker) }
}

// Brings a worker's load back within one of their level.
fn refill(edit board: Board, edit search: Search, worker: WorkerId) {
  proved require is_sound(board) and worker < board.levels.size
  claim board.is_ordered() and board.rearranges(old board) and keeps_gaps(board, old board)
  claim board.gap(worker) <= 1
  claim every task: TaskId {
    if (old board).is_settled(task) { board.is_settled(task) }
  }

  claim if (old board).gap(worker) <= 1 { board.keeps_holders(old board) }

  gap = (board.levels[worker] else return) - board.holdings.loads[worker]
  for done in 0..gap {
    invariant board.is_ordered() and board.rearranges(old board) and keeps_gaps(board, old board)
    invariant board.gap(worker) <= gap - done

    if not board.is_behind(worker) { return }
    narrow_gap(edit board, edit search, worker)
  }
}

// Pulls one task to a worker if anyone can spare one, and otherwise lowers their level.
fn narrow_gap(edit board: Board, edit search: Search, worker: WorkerId) {
  proved require is_sound(board) and board.gap(worker) > 1
  claim board.is_ordered() and board.rearranges(old board) and keeps_gaps(board, old board)
  claim board.gap(worker) < (old board).gap(worker)

  level = board.levels[worker] else never
  goal = Goal { direction: :pull, level }
  if search.find_pull(board, level, worker) {
    _ = pass_along(edit board, search, goal)
  } else if search.steps.size > 1 or board.holdings.loads[worker] == level - 2 {
    shift_levels(edit board, search, goal)
  } else {
    // Nobody at this level has a task for them, and the next who does may be far below. Finding
    // out takes a look at every skill that they have, so it's skipped if one level is enough.
    proof lone_worker_is_too_high(board, search, worker, level)
    board.reset_level(worker)
  }
}

proof fn lone_worker_is_too_high(board: Board, search: Search, worker: WorkerId, level: Size) {
  require board.is_ordered() and search.is_stuck(board, Goal { direction: :pull, level })
  require search.has_reached(worker) and search.steps.size <= 1
  claim board.is_high_enough(worker, level - 1)

  prove every other: WorkerId {
    every skill: SkillId {
      if board.holds(other, skill) { board.is_lowest(other, skill) }
    }
  }
}

// Lowers a worker's level if it's higher than it has to be. Otherwise they could lose a task to
// someone of a lower level who holds only one fewer, which would gain nothing.
fn tighten(edit board: Board, edit search: Search, worker: WorkerId) {
  proved require is_sound(board) and worker < board.levels.size
  claim board.is_ordered() and board.rearranges(old board) and keeps_gaps(board, old board)

  claim if (old board).is_balanced() { board.is_balanced() }

  level = board.levels[worker] else return
  if board.holdings.loads[worker] < level and not search.find_pull(board, level, worker) {
    shift_levels(edit board, search, Goal { direction: :pull, level })
  }
}

// Makes the handoffs of the chain that a search found, and returns the worker that it started from.
fn pass_along(edit board: Board, search: Search, goal: Goal) -> WorkerId {
  proved require board.is_ordered() and search.has_chain(board, goal)
  claim board.is_ordered() and board.rearranges(old board) and board.levels == old board.levels
  claim any step in search.steps { step.worker == result and step.link is none }
  claim has_moved_one(board, old board, goal, result, search.steps[search.steps.size - 1].worker)

  steps = search.steps
  var at: Size = steps.size - 1
  for done in 0..steps.size {
    invariant at + done < steps.size

    // Everyone between this step and the end has taken one task and given one.
    invariant at < steps.size
      and has_moved_one(board, old board, goal, steps[at].worker, steps[steps.size - 1].worker)

    // Those who have yet to give still hold all that they did.
    invariant every earlier in 0..at + Int(goal.direction is :pull) {
      every skill: SkillId {
        if (old board).holds(steps[earlier].worker, skill) {
          board.holds(steps[earlier].worker, skill)
        }
      }
    }

    link = steps[at].link else return steps[at].worker
    (near, far) = (steps[link.parent].worker, steps[at].worker)
    match goal.direction {
      :push => board.pass(link.skill, near, far)
      :pull => board.pass(link.skill, far, near)
    }

    at = link.parent
  }

  never  // Each link leads to an earlier step.
}

// Only the loads at the two ends of a chain have changed.
spec fn has_moved_one(
  board: Board,
  before: Board,
  goal: Goal,
  start: WorkerId,
  end: WorkerId,
) -> Bool {
  (from, to) = if goal.direction is :push { (start, end) } else { (end, start) }
  every worker: WorkerId {
    board.load(worker) == before.load(worker) + Int(worker == to) - Int(worker == from)
  }
}

// After a search that failed, raises the workers that a push reached, who are all full, or lowers
// those that a pull reached, who all have room.
fn shift_levels(edit board: Board, search: Search, goal: Goal) {
  proved require is_sound(board) and search.is_stuck(board, goal) and not search.steps.is_empty()
  claim board.is_ordered() and board.rearranges(old board) and keeps_gaps(board, old board)
  claim every worker: WorkerId {
    board.load(worker) == (old board).load(worker)
      and if search.has_reached(worker) {
        board.level(worker) is some(level)
          and level == goal.level + if goal.direction is :push { 1 } else { -1 }
      } else {
        board.level(worker) == (old board).level(worker)
      }
  }

  level: Size = if goal.direction is :push { goal.level + 1 } else { goal.level - 1 }
  for at, step in search.steps {
    invariant board.levels.size == old board.levels.size
    invariant every worker: WorkerId {
      if search.steps[..at].any(done => done.worker == worker) {
        board.level(worker) == level
      } else {
        board.level(worker) == (old board).level(worker)
      }
    }

    board.levels[step.worker] = level
  }

  prove every worker: WorkerId {
    if search.has_reached(worker) {
      board.level(worker) == level
    } else {
      board.level(worker) == (old board).level(worker)
    }
  }
}
