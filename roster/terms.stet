// The terms that claims about a Roster use.

part of fairloads

// Whether a task is in the roster and lists a worker, who may be absent. `eligible` returns these.
pub spec fn Roster.lists(self, task: Task, worker: Worker) -> Bool { @registry.lists(task, worker) }

// Who holds a task. `worker_of` returns this.
pub spec fn Roster.holder(self, task: Task) -> Worker? { @registry.holder(task) }

// Who has begun a task, if anyone has. `is_begun` and `begun_tasks_of` answer by this.
pub spec fn Roster.begun_by(self, task: Task) -> Worker? { @registry.begun_by(task) }

// Each task in the roster, once.
pub spec fn Roster.tasks(self) -> [Task] {
  claim every task: Task { result.has(task) == @has_task(task) }
  claim result.all_distinct(task => task) by { slots_are_distinct(@registry.task_ids.keys) }

  @registry.task_ids.keys.filter_map(slot => slot)
}

// How many tasks a worker holds.
pub spec fn Roster.load(self, worker: Worker) -> Int {
  opaque
  @tasks().count(task => @holder(task) == worker)
}

pub spec fn Roster.may_do(self, worker: Worker, task: Task) -> Bool {
  @has_worker(worker) and @lists(task, worker)
}

// A task may go to someone who may do it, or to nobody if there's no such worker.
pub spec fn Roster.may_go_to(self, task: Task, holder: Worker?) -> Bool {
  match holder {
    some(worker) => @may_do(worker, task)
    none => every worker: Worker { not @may_do(worker, task) }
  }
}

pub spec fn Roster.can_hand_off(self, from: Worker, to: Worker) -> Bool {
  opaque
  any task: Task {
    @holder(task) == from and @begun_by(task) is none and @may_do(to, task)
  }
}

// Whether the tasks could be given out in this other way, with the begun ones where they are.
pub spec fn Roster.could_assign(self, other: Map<Task, Worker>) -> Bool {
  opaque
  every task: Task {
    @may_go_to(task, other.get(task))
      and (@begun_by(task) is none or other.get(task) == @begun_by(task))
  }
}

// How many tasks a worker would hold in another assignment.
pub spec fn Roster.load_under(self, other: Map<Task, Worker>, worker: Worker) -> Int {
  opaque
  @tasks().count(task => other.get(task) == worker)
}

// A task is in the roster, and lists these workers and no others.
pub spec fn Roster.lists_just(self, task: Task, workers: [Worker]) -> Bool {
  @has_task(task) and every worker: Worker { @lists(task, worker) == workers.has(worker) }
}

// No task but these has come or gone, or has a different list.
pub spec fn Roster.keeps_tasks(self, before: Roster<Task, Worker>, changed: [Task]) -> Bool {
  every task: Task {
    if not changed.has(task) {
      @has_task(task) == before.has_task(task)
        and every worker: Worker { @lists(task, worker) == before.lists(task, worker) }
    }
  }
}

// No worker but this one has come or gone.
pub spec fn Roster.keeps_workers(self, before: Roster<Task, Worker>, changed: Worker?) -> Bool {
  every worker: Worker {
    worker == changed or @has_worker(worker) == before.has_worker(worker)
  }
}

// Every task but these is begun by the same worker as before, or still by nobody.
pub spec fn Roster.keeps_begun(self, before: Roster<Task, Worker>, changed: [Task]) -> Bool {
  every task: Task {
    changed.has(task) or @begun_by(task) == before.begun_by(task)
  }
}

// Whoever has begun a task had begun it before.
pub spec fn Roster.begins_nothing(self, before: Roster<Task, Worker>) -> Bool {
  every task: Task {
    @begun_by(task) is none or @begun_by(task) == before.begun_by(task)
  }
}

// Whoever had begun a task still has, if they may still do it.
pub spec fn Roster.spares_begun_tasks(self, before: Roster<Task, Worker>) -> Bool {
  every task: Task {
    if before.begun_by(task) is some(worker) and @may_do(worker, task) { @begun_by(task) == worker }
  }
}

// Every task that lists the stand-in is begun, or lists the leaver too.
pub spec fn Roster.adds_no_skill(self, stand_in: Worker, leaver: Worker) -> Bool {
  every task: Task {
    if @lists(task, stand_in) { @begun_by(task) is not none or @lists(task, leaver) }
  }
}

// Why a worker can't begin a task after these earlier pairs of a batch, if they can't.
pub spec fn Roster.refusal_to_begin(
  self,
  task: Task,
  worker: Worker,
  earlier: [(Task, Worker)],
) -> Refusal<Task, Worker>? {
  if not @has_task(task) { return :unknown_task(task) }
  if not @has_worker(worker) { return :unknown_worker(worker) }
  if @begun_by(task) is not none or earlier.any(pair => pair.0 == task) {
    return :already_begun(task)
  }

  if not @lists(task, worker) { return :not_eligible(task, worker) }
  none
}

// No pair before `end` is at fault.
pub spec fn Roster.can_begin(self, pairs: [(Task, Worker)], end: Int) -> Bool {
  every at, (task, worker) in pairs {
    at >= end or @refusal_to_begin(task, worker, pairs[..at]) is none
  }
}

// A refusal is the one for the first pair that's at fault.
pub spec fn Roster.is_first_refusal(
  self,
  pairs: [(Task, Worker)],
  refusal: Refusal<Task, Worker>,
) -> Bool {
  any at, (task, worker) in pairs {
    @can_begin(pairs, at) and @refusal_to_begin(task, worker, pairs[..at]) == refusal
  }
}

// The handoffs have just the tasks that have changed hands, each once and with the right workers.
pub spec fn Roster.differs_by(
  self,
  before: Roster<Task, Worker>,
  handoffs: [Handoff<Task, Worker>],
) -> Bool {
  handoffs.all_distinct(handoff => handoff.task)
    and (every handoff in handoffs {
      handoff.from == before.holder(handoff.task)
        and handoff.to == @holder(handoff.task)
        and handoff.from != handoff.to
    })
    and every task: Task {
      @holder(task) == before.holder(task) or any handoff in handoffs { handoff.task == task }
    }
}

// The rest is about the Registry inside it.

spec fn Registry.is_present(self, worker: Worker) -> Bool {
  @worker_ids.find(worker) is some(id) and @balancer.board.level(id) is not none
}

spec fn Registry.lists(self, task: Task, worker: Worker) -> Bool {
  @task_ids.find(task) is some(task_id)
    and @worker_ids.find(worker) is some(worker_id)
    and @balancer.lists(task_id, worker_id)
}

spec fn Registry.begun_by(self, task: Task) -> Worker? {
  if @task_ids.find(task) is some(id) and @balancer.begun.worker_of(id) is some(worker) {
    @worker_ids.owner(worker)
  } else {
    none
  }
}

// Every task but this one is begun by the same worker as before, or still by nobody.
spec fn Registry.keeps_begun(self, before: Registry<Task, Worker>, changed: Task?) -> Bool {
  every task: Task { task == changed or @begun_by(task) == before.begun_by(task) }
}

// A task is begun just if it was before, and it still lists that worker.
spec fn Registry.keeps_begun_if_listed(self, before: Registry<Task, Worker>) -> Bool {
  every task: Task {
    @begun_by(task)
      == if before.begun_by(task) is some(worker) and @lists(task, worker) {
        some(worker)
      } else {
        none
      }
  }
}

spec fn Registry.remembers(self, worker: Worker) -> Bool { @worker_ids.find(worker) is not none }

spec fn Registry.needs(self, worker: Worker) -> Bool {
  @is_present(worker) or any task: Task { @lists(task, worker) }
}

// It remembers no workers but these that it didn't before.
spec fn Registry.adds_only(self, before: Registry<Task, Worker>, added: [Worker]) -> Bool {
  every worker: Worker {
    if @remembers(worker) { before.remembers(worker) or added.has(worker) }
  }
}

spec fn Registry.adds_only_listed(
  self,
  before: Registry<Task, Worker>,
  tasks: [(Task, List<Worker>)],
) -> Bool {
  every worker: Worker {
    if @remembers(worker) {
      before.remembers(worker) or tasks.any(pair => pair.1.has(worker))
    }
  }
}

spec fn Registry.holder(self, task: Task) -> Worker? {
  @worker_at(@balancer.board.holdings.places, task)
}

// Who held a task when the handoffs were last taken.
spec fn Registry.reported_holder(self, task: Task) -> Worker? {
  @worker_at(@balancer.board.holdings.reported, task)
}

spec fn Registry.is_reported(self) -> Bool {
  @balancer.board.holdings.reported == @balancer.board.holdings.places
}

spec fn Registry.keeps_reported(self, before: Registry<Task, Worker>) -> Bool {
  every task: Task { @reported_holder(task) == before.reported_holder(task) }
}

spec fn Registry.keeps_holders(self, before: Registry<Task, Worker>) -> Bool {
  @balancer.board.keeps_holders(before.balancer.board)
}

// Who holds a task, according to a list of places.
spec fn Registry.worker_at(self, places: [Place?], task: Task) -> Worker? {
  if @task_ids.find(task) is some(id) and id < places.size and places[id] is some(place) {
    @worker_ids.owner(place.worker)
  } else {
    none
  }
}

// These numbers are all in use, and belong to just these workers.
spec fn Registry.stand_for(self, ids: [WorkerId], workers: [Worker]) -> Bool {
  (every id in ids {
    @worker_ids.owner(id) is some(worker) and workers.has(worker)
  }) and every worker in workers { @worker_ids.find(worker) is some(id) and ids.has(id) }
}

// Every worker who had a number has the same one.
spec fn Registry.keeps_worker_ids(self, before: Registry<Task, Worker>) -> Bool {
  (every worker: Worker {
    if before.worker_ids.find(worker) is some(id) { @worker_ids.find(worker) == id }
  })
    and every id: WorkerId {
      if before.worker_ids.owner(id) is some(worker) { @worker_ids.owner(id) == worker }
    }
}

// No task but this one has a different list.
spec fn Registry.keeps_lists(self, before: Registry<Task, Worker>, changed: Task?) -> Bool {
  every task: Task {
    every worker: Worker {
      task == changed or @lists(task, worker) == before.lists(task, worker)
    }
  }
}

// No worker but this one has come or gone.
spec fn Registry.keeps_workers(self, before: Registry<Task, Worker>, changed: Worker?) -> Bool {
  every worker: Worker {
    worker == changed or @is_present(worker) == before.is_present(worker)
  }
}

spec fn Registry.keeps_inputs(self, before: Registry<Task, Worker>, changed: Task?) -> Bool {
  @keeps_lists(before, changed) and @keeps_workers(before, none)
}

spec fn Registry.are_listings_of(self, batch: [Listing], tasks: [(Task, List<Worker>)]) -> Bool {
  batch.size == tasks.size and every at, listing in batch {
    @task_ids.find(tasks[at].0) == listing.task
      and @stand_for(listing.workers, tasks[at].1)
      and listing.workers.all_distinct(id => id)
  }
}

spec fn Registry.worker_named(self, id: WorkerId?) -> Worker? {
  if id is some(known) { @worker_ids.owner(known) } else { none }
}

spec fn Registry.are_handoffs_of(self, handoffs: [Handoff<Task, Worker>], moves: [Move]) -> Bool {
  handoffs.size == moves.size and every at, handoff in handoffs {
    @task_ids.owner(moves[at].task) == handoff.task
      and handoff.from == @worker_named(moves[at].from)
      and handoff.to == @worker_named(moves[at].to)
  }
}

// The map has just these pairs, by their numbers.
spec fn Registry.are_beginners_of(
  self,
  beginners: Map<TaskId, WorkerId>,
  pairs: [(Task, Worker)],
) -> Bool {
  (every (task, worker) in pairs {
    @task_ids.find(task) is some(task_id)
      and @worker_ids.find(worker) is some(worker_id)
      and beginners.get(task_id) == worker_id
  })
    and every task: Task {
      if @task_ids.find(task) is some(id) and beginners.has(id) {
        pairs.any(pair => pair.0 == task)
      }
    }
}

// These tasks have these lists, and nothing else that the caller chose has changed.
spec fn Registry.has_set_lists(self, before: Registry<Task, Worker>, batch: [Listing]) -> Bool {
  @keeps_workers(before, none)
    and (every listing in batch {
      every id: WorkerId { @balancer.lists(listing.task, id) == listing.workers.has(id) }
    })
    and every task: Task {
      if not batch.any(listing => @task_ids.find(task) == listing.task) {
        every worker: Worker { @lists(task, worker) == before.lists(task, worker) }
      }
    }
}

// These tasks list one more worker, and nothing else that the caller chose has changed.
spec fn Registry.has_added_to_lists(
  self,
  before: Registry<Task, Worker>,
  tasks: [TaskId],
  added: WorkerId,
) -> Bool {
  @keeps_workers(before, none) and every task: Task {
    every worker: Worker {
      is_added =
        @worker_ids.find(worker) == added and @task_ids.find(task) is some(id) and tasks.has(id)
      @lists(task, worker) == (before.lists(task, worker) or is_added)
    }
  }
}

// What a takeover does to the workers, the lists, the begun tasks and the holders.
spec fn Registry.has_replaced(
  self,
  before: Registry<Task, Worker>,
  leaver: Worker,
  stand_in: Worker,
) -> Bool {
  (every worker: Worker {
    @is_present(worker) == (worker == stand_in or (worker != leaver and before.is_present(worker)))
  })
    and (every task: Task {
      every worker: Worker {
        @lists(task, worker)
          == (before.lists(task, worker) or (worker == stand_in and before.lists(task, leaver)))
      }
    })
    and (every task: Task {
      @begun_by(task)
        == if before.begun_by(task) == leaver { some(stand_in) } else { before.begun_by(task) }
    })
    and if (every task: Task {
      if before.lists(task, stand_in) {
        before.begun_by(task) is not none or before.lists(task, leaver)
      }
    }) {
      every task: Task {
        @holder(task)
          == if before.holder(task) == leaver { some(stand_in) } else { before.holder(task) }
      }
    }
}

// It has forgotten those of these workers that it didn't need, and no others.
spec fn Registry.has_released(self, before: Registry<Task, Worker>, ids: [WorkerId]) -> Bool {
  @keeps_inputs(before, none) and @keeps_reported(before) and every worker: Worker {
    is_released =
      before.worker_ids.find(worker) is some(id) and ids.has(id) and not before.needs(worker)
    @worker_ids.find(worker) == if is_released { none } else { before.worker_ids.find(worker) }
  }
}
