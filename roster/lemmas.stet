// Lemmas that say the same thing in the engine's numbers and in a caller's names.

part of fairloads

// The engine's load for a worker's number is that worker's load.
proof fn Roster.loads_agree(self, worker: Worker) {
  claim @load(worker)
    == if @registry.worker_ids.find(worker) is some(id) {
      @registry.balancer.board.load(id)
    } else {
      0
    }

  count_slots(@registry.task_ids.keys, task => @holder(task) == worker)
  if @registry.worker_ids.find(worker) is some(id) {
    count_in_step(
      @registry.task_ids.keys,
      @registry.balancer.board.holdings.places,
      slot => slot is some(task) and @holder(task) == worker,
      held => held is some(place) and place.worker == id,
    )
  } else {
    prove every task: Task { @holder(task) != worker }
    count_range(@tasks(), task => @holder(task) == worker)
  }
}

proof fn Roster.can_hand_off_by_number(self, from: Worker, to: Worker) {
  require @can_hand_off(from, to)
  claim @registry.worker_ids.find(from) is some(giver)
    and @registry.worker_ids.find(to) is some(taker)
    and fairness.can_hand_off(@registry.balancer.board, giver, taker)
}

// An assignment as the engine would write it.
spec fn Roster.numbered(self, other: Map<Task, Worker>) -> [WorkerId?] {
  @registry.task_ids.keys.map(slot => @numbered_holder(other, slot))
}

spec fn Roster.numbered_holder(self, other: Map<Task, Worker>, slot: Task?) -> WorkerId? {
  if slot is some(task) and other.get(task) is some(worker) {
    @registry.worker_ids.find(worker)
  } else {
    none
  }
}

proof fn Roster.numbered_is_assignment(self, other: Map<Task, Worker>) {
  require @could_assign(other)
  claim fairness.is_assignment(@registry.balancer.board, @numbered(other))

  prove every id, slot in @registry.task_ids.keys {
    every worker_id: WorkerId {
      if @registry.balancer.board.may_do(worker_id, id) {
        slot is some(task)
          and @registry.worker_ids.owner(worker_id) is some(worker)
          and @may_do(worker, task)
      }
    }
  }
}

proof fn Roster.numbered_loads_agree(self, other: Map<Task, Worker>, id: WorkerId) {
  claim fairness.count(@numbered(other), id)
    == if @registry.worker_ids.owner(id) is some(worker) { @load_under(other, worker) } else { 0 }

  if @registry.worker_ids.owner(id) is some(worker) {
    count_slots(@registry.task_ids.keys, task => other.get(task) == worker)
    count_in_step(
      @registry.task_ids.keys,
      @numbered(other),
      slot => slot is some(task) and other.get(task) == worker,
      holder => holder is some(number) and number == id,
    )
  }
}

proof fn Registry.lists_by_name(self, task_id: TaskId, worker_id: WorkerId) {
  claim if @balancer.lists(task_id, worker_id) {
    @task_ids.owner(task_id) is some(task)
      and @worker_ids.owner(worker_id) is some(worker)
      and @lists(task, worker)
  }
}

proof fn Registry.is_needed_for_a_skill(self, id: WorkerId) {
  require any task: TaskId { @balancer.lists(task, id) }
  claim @worker_ids.owner(id) is some(worker) and @needs(worker)

  prove every task: TaskId {
    if @balancer.lists(task, id) { @worker_ids.owner(id) is some(worker) and @needs(worker) }
  } by {
    @lists_by_name(task, id)
  }
}

// Whoever was needed still is, unless the one task whose list may have shrunk had listed them.
proof fn Registry.still_needs(self, before: Registry<Task, Worker>, changed: Task?) {
  require every worker: Worker {
    if before.is_present(worker) { @is_present(worker) }
  }

  require every task: Task {
    every worker: Worker {
      if task != changed and before.lists(task, worker) { @lists(task, worker) }
    }
  }

  claim every worker: Worker {
    if before.needs(worker) {
      @needs(worker) or (changed is some(task) and before.lists(task, worker))
    }
  }
}

proof fn Registry.skill_has_names(self, id: SkillId) {
  require id < @balancer.board.skills.all.size
  require not @balancer.board.skills.all[id].workers.is_empty()
  claim every task in @balancer.board.skills.all[id].tasks.ids { @task_ids.owner(task) is not none }
  claim every worker in @balancer.board.skills.all[id].workers {
    @worker_ids.owner(worker) is not none
  }

  (skills, skill) = (@balancer.board.skills, @balancer.board.skills.all[id])
  prove every task in skill.tasks.ids { skills.lists(task, skill.workers[0]) }
  prove every worker in skill.workers { skills.lists(skill.tasks.ids.key_at(0), worker) }
}

proof fn Registry.has_set_named_lists(
  self,
  before: Registry<Task, Worker>,
  batch: [Listing],
  tasks: [(Task, List<Worker>)],
) {
  require @are_listings_of(batch, tasks) and @has_set_lists(before, batch)
  claim every (task, eligible) in tasks {
    @task_ids.find(task) is not none
      and every worker: Worker { @lists(task, worker) == eligible.has(worker) }
  }

  claim every task: Task {
    if not tasks.any(pair => pair.0 == task) {
      every worker: Worker { @lists(task, worker) == before.lists(task, worker) }
    }
  }

  prove every at, (task, eligible) in tasks {
    @task_ids.find(task) == batch[at].task and @stand_for(batch[at].workers, eligible)
  }
}
