// The steps that a Roster's changes are made of. They turn a caller's names into the engine's
// numbers, and back. Those that change a task's list are in lists.stet.

part of fairloads

// This is a type of its own so that a Roster can claim more than holds between these steps.
type Registry<Task: Key + Copy + Owned, Worker: Key + Copy + Owned> {
  task_ids: Numbering<Task>,
  // This has the workers who are present, and those whom some task lists.
  worker_ids: Numbering<Worker>,
  balancer: Balancer,
}
  claim @task_ids.keys.size == @balancer.board.holdings.places.size
  claim @worker_ids.keys.size == @balancer.board.levels.size
  // A number that's free has nothing on the board, so its next owner inherits nothing.
  claim every id: TaskId {
    if @task_ids.owner(id) is none {
      every worker: WorkerId { not @balancer.lists(id, worker) }
    }
  }
  claim every id: WorkerId {
    if @worker_ids.owner(id) is none {
      @balancer.board.level(id) is none and every task: TaskId { not @balancer.lists(task, id) }
    }
  }
  // Nor does a handoff that has yet to be taken name it.
  claim every id, held in @balancer.board.holdings.reported {
    if held is some(place) {
      @task_ids.owner(id) is not none and @worker_ids.owner(place.worker) is not none
    }
  }
  claim every method except [take_handoffs] { @keeps_reported(old self) }
  claim every method except [set_list, set_list_by_names, leave, replace, begin_all, put_down] {
    @keeps_begun(old self, none)
  }

fn Registry.new() -> Registry<Task, Worker> {
  claim every task: Task { result.task_ids.find(task) is none }
  claim every worker: Worker { not result.remembers(worker) }
  claim result.is_reported()

  Registry { task_ids: Numbering.new(), worker_ids: Numbering.new(), balancer: Balancer.new() }
}

fn Registry.board(self) -> read Board { @balancer.board }

fn Registry.find_present(self, worker: Worker) -> WorkerId? {
  id = try @worker_ids.find(worker)
  if @board().is_present(id) { id } else { none }
}

// Each task's number, once.
fn Registry.find_tasks(self, tasks: [Task]) -> List<TaskId> fails Refusal<Task, Worker> {
  claim if tasks.first_where(task => @task_ids.find(task) is none) is some(task) {
    fails :unknown_task(task)
  } else {
    succeeds
  }

  claim if succeeds {
    (every id in result { @task_ids.owner(id) is not none }) and every task: Task {
      tasks.has(task) == (@task_ids.find(task) is some(id) and result.has(id))
    }
  }

  var ids = Set<TaskId>()
  for at, task in tasks {
    invariant every id in ids { @task_ids.owner(id) is not none }
    invariant every other: Task {
      tasks[..at].has(other) == (@task_ids.find(other) is some(id) and ids.has(id))
    }

    ids.add(@task_ids.find(task) else fail :unknown_task(task))
  }

  ids.keys()
}

fn Registry.task_keys(self, ids: [TaskId]) -> List<Task> {
  proved require every id in ids { @task_ids.owner(id) is not none }
  claim result.size == ids.size and every at, id in ids { @task_ids.owner(id) == result[at] }
  claim every task: Task {
    result.has(task) == (@task_ids.find(task) is some(id) and ids.has(id))
  }

  claim if ids.all_distinct(id => id) { result.all_distinct(task => task) }

  ids.map(id => @task_ids.key(id))
}

fn Registry.worker_key(self, id: WorkerId?) -> Worker? {
  proved require id is none or @worker_named(id) is not none
  claim result == @worker_named(id)

  @worker_ids.key(try id)
}

fn Registry.worker_keys(self, ids: [WorkerId]) -> List<Worker> {
  proved require every id in ids { @worker_ids.owner(id) is not none }
  claim result.size == ids.size and every at, id in ids { @worker_ids.owner(id) == result[at] }
  claim every worker: Worker {
    result.has(worker) == (@worker_ids.find(worker) is some(id) and ids.has(id))
  }

  claim if ids.all_distinct(id => id) { result.all_distinct(worker => worker) }

  ids.map(id => @worker_ids.key(id))
}

fn Registry.enter_task(edit self, task: Task) -> TaskId {
  claim @task_ids.find(task) == result and @keeps_inputs(old self, none)
  claim every other: Task {
    other == task or @task_ids.find(other) == (old @task_ids).find(other)
  }

  id = @task_ids.enter(task)
  if id == @balancer.board.task_count() { @balancer.push_task() }
  id
}

fn Registry.enter_worker(edit self, worker: Worker) -> WorkerId {
  claim @worker_ids.find(worker) == result and @keeps_worker_ids(old self)
  claim @keeps_inputs(old self, none) and @adds_only(old self, [worker])

  id = @worker_ids.enter(worker)
  if id == @balancer.board.worker_count() { @balancer.push_worker() }
  id
}

fn Registry.enter_workers(edit self, workers: [Worker]) -> List<WorkerId> {
  claim @stand_for(result, workers) and result.all_distinct(id => id)
  claim @keeps_worker_ids(old self)
  claim @keeps_inputs(old self, none) and @adds_only(old self, workers)

  var ids = List<WorkerId>()
  for at, worker in workers {
    invariant @stand_for(ids, workers[..at]) and @keeps_worker_ids(old self)

    ids.push(@enter_worker(worker))
  }

  in_standard_order(ids)
}

// Gives numbers to tasks and their workers, and changes no list.
fn Registry.enter_batch(edit self, tasks: [(Task, List<Worker>)]) -> List<Listing> {
  claim @are_listings_of(result, tasks) and @keeps_inputs(old self, none)
  claim @adds_only_listed(old self, tasks)
  claim every task: Task {
    tasks.any(pair => pair.0 == task) or @task_ids.find(task) == (old @task_ids).find(task)
  }

  var batch = List<Listing>()
  batch.reserve(tasks.size)
  for at, (task, eligible) in tasks {
    invariant @are_listings_of(batch, tasks[..at]) and @keeps_inputs(old self, none)

    spec before = self
    listing = Listing { task: @enter_task(task), workers: @enter_workers(eligible) }

    // The earlier tasks and their workers keep their numbers.
    prove @keeps_worker_ids(before)
    prove every done, earlier in batch { @task_ids.find(tasks[done].0) == earlier.task }
    prove every done, earlier in batch { @stand_for(earlier.workers, tasks[done].1) }
    batch.push(listing)
  }

  batch
}

fn Registry.arrive(edit self, id: WorkerId) {
  proved require @balancer.board.level(id) is none
  proved require @worker_ids.owner(id) is not none
  claim @worker_ids.owner(id) is some(worker) and @is_present(worker)
  claim @keeps_workers(old self, @worker_ids.owner(id)) and @keeps_lists(old self, none)

  @balancer.arrive(id)
}

fn Registry.arrive_all(edit self, ids: [WorkerId]) {
  proved require ids.all_distinct(id => id)
  proved require every id in ids {
    @worker_ids.owner(id) is not none and @balancer.board.level(id) is none
  }

  claim every id: WorkerId {
    (@balancer.board.level(id) is not none)
      == (ids.has(id) or (old @balancer).board.level(id) is not none)
  }

  claim identical(@balancer.board.skills, old @balancer.board.skills)

  for at, id in ids {
    invariant every other: WorkerId {
      (@balancer.board.level(other) is not none)
        == (ids[..at].has(other) or (old @balancer).board.level(other) is not none)
    }

    @balancer.arrive(id)
  }
}

fn Registry.leave(edit self, id: WorkerId) {
  proved require @worker_ids.owner(id) is not none
  claim @worker_ids.owner(id) is some(worker) and not @is_present(worker)
  claim @keeps_workers(old self, @worker_ids.owner(id)) and @keeps_lists(old self, none)
  claim every task: Task {
    before = (old self).begun_by(task)
    @begun_by(task) == if before == @worker_ids.owner(id) { none } else { before }
  }

  @balancer.leave(id)
}

fn Registry.begin_all(edit self, beginners: Map<TaskId, WorkerId>) {
  proved require @balancer.can_begin(beginners)
  claim @keeps_inputs(old self, none)
  claim every task: Task {
    if @task_ids.find(task) is some(id) and beginners.get(id) is some(worker) {
      @begun_by(task) == @worker_ids.owner(worker)
    } else {
      @begun_by(task) == (old self).begun_by(task)
    }
  }

  @balancer.begin_all(beginners)
}

fn Registry.put_down(edit self, id: TaskId) {
  proved require @balancer.begun.has(id)
  claim @task_ids.owner(id) is some(task) and @begun_by(task) is none
  claim @keeps_inputs(old self, none) and @keeps_begun(old self, @task_ids.owner(id))

  @balancer.put_down(id)
}

// Forgets a task that lists nobody.
fn Registry.release_task(edit self, id: TaskId) {
  proved require @is_reported()
  proved require @task_ids.owner(id) is some(task)
    and every worker: Worker { not @lists(task, worker) }
  claim @keeps_inputs(old self, none)
  claim every task: Task {
    @task_ids.find(task)
      == if (old @task_ids).owner(id) == task { none } else { (old @task_ids).find(task) }
  }

  // It lists no name, so it lists no number.
  prove every worker: WorkerId { not @balancer.lists(id, worker) } by { @lists_by_name(id, worker) }

  @task_ids.release(id)
}

// Forgets a worker who is absent and whom no task lists. Any handoffs have to be taken first, since
// they may name that worker.
fn Registry.release_if_unneeded(edit self, id: WorkerId) {
  proved require @is_reported() and @worker_ids.owner(id) is not none
  claim @keeps_inputs(old self, none)
  claim every worker: Worker {
    is_released = (old @worker_ids).find(worker) == id and not (old self).needs(worker)
    @worker_ids.find(worker) == if is_released { none } else { (old @worker_ids).find(worker) }
  }

  is_listed = @balancer.is_listed(id)
  proof if is_listed { @is_needed_for_a_skill(id) }
  if not is_listed and not @board().is_present(id) { @worker_ids.release(id) }
}

fn Registry.release_unneeded(edit self, ids: [WorkerId]) {
  proved require @is_reported() and ids.all_distinct(id => id)
  proved require every id in ids { @worker_ids.owner(id) is not none }
  claim @has_released(old self, ids)

  for at, id in ids {
    invariant @has_released(old self, ids[..at])

    prove not ids[..at].has(id)
    prove (old @worker_ids).owner(id) is some(worker) and @worker_ids.find(worker) == id
    @release_if_unneeded(id)
  }
}

fn Registry.take_handoffs(edit self) -> List<Handoff<Task, Worker>> {
  claim @keeps_inputs(old self, none) and @is_reported()
  claim @balancer.board.holdings.places == old @balancer.board.holdings.places
  claim result.all_distinct(handoff => handoff.task)
  claim every handoff in result {
    handoff.from == (old self).reported_holder(handoff.task)
      and handoff.to == @holder(handoff.task)
      and handoff.from != handoff.to
  }

  claim every task: Task {
    @holder(task) == (old self).reported_holder(task)
      or any handoff in result { handoff.task == task }
  }

  // A task that's held lists its holder, so both have names.
  prove every id, held in @balancer.board.holdings.places {
    if held is some(place) {
      @balancer.lists(id, place.worker)
        and @task_ids.owner(id) is not none
        and @worker_ids.owner(place.worker) is not none
    }
  }

  moves = @balancer.take_moves()
  handoffs = @name_moves(moves)

  // The handoffs and the moves have the same tasks.
  prove every at, handoff in handoffs { @task_ids.find(handoff.task) == moves[at].task }
  prove every task: Task {
    if @task_ids.find(task) is some(id) and moves.any(move => move.task == id) {
      any handoff in handoffs { handoff.task == task }
    }
  }

  handoffs
}

// This can't use `map`. A release proves that again for each closure and each type, and with this
// one it fails for some types of names. slow/importer.sh tries many.
fn Registry.name_moves(self, moves: [Move]) -> List<Handoff<Task, Worker>> {
  proved require every move in moves {
    @task_ids.owner(move.task) is not none
      and (move.from is none or @worker_named(move.from) is not none)
      and (move.to is none or @worker_named(move.to) is not none)
  }

  claim @are_handoffs_of(result, moves)

  var handoffs = List<Handoff<Task, Worker>>()
  handoffs.reserve(moves.size)
  for at, move in moves {
    invariant @are_handoffs_of(handoffs, moves[..at])

    (from, to) = (@worker_key(move.from), @worker_key(move.to))
    handoffs.push(Handoff { task: @task_ids.key(move.task), from, to })
  }

  handoffs
}
