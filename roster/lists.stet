// The Registry's steps that change a task's list, each of which leaves the loads fair. No other
// step changes one.

part of fairloads

// Replaces one task's list.
fn Registry.set_list(edit self, task: TaskId, workers: [WorkerId]) {
  proved require workers.all_distinct(id => id)
  proved require @task_ids.owner(task) is not none
  proved require every id in workers { @worker_ids.owner(id) is not none }
  claim @keeps_inputs(old self, @task_ids.owner(task))
  claim every id: WorkerId { @balancer.lists(task, id) == workers.has(id) }
  claim @keeps_begun_if_listed(old self)
  claim if (every id: WorkerId {
    (old @balancer).board.level(id) is none or workers.has(id) == (old @balancer).lists(task, id)
  }) {
    @keeps_holders(old self)
  }

  @balancer.set_eligible(task, workers)
}

// Replaces one task's list, after giving numbers to any of these workers who have none.
fn Registry.set_list_by_names(edit self, task: TaskId, eligible: [Worker]) {
  proved require @task_ids.owner(task) is not none
  claim @keeps_inputs(old self, @task_ids.owner(task)) and @keeps_worker_ids(old self)
  claim @adds_only(old self, eligible) and @keeps_begun_if_listed(old self)
  claim if @task_ids.owner(task) is some(name) {
    every worker: Worker { @lists(name, worker) == eligible.has(worker) }
  }

  workers = @enter_workers(eligible)
  @set_list(task, workers)
}

// Gives numbers to new tasks and their workers, and sets their lists in the order that's fastest.
fn Registry.add_tasks(edit self, tasks: [(Task, List<Worker>)]) {
  proved require tasks.all_distinct(pair => pair.0)
  proved require every (task, _) in tasks { @task_ids.find(task) is none }
  claim @keeps_workers(old self, none) and @adds_only_listed(old self, tasks)
  claim every (task, eligible) in tasks {
    @task_ids.find(task) is not none
      and every worker: Worker { @lists(task, worker) == eligible.has(worker) }
  }

  claim every task: Task {
    if not tasks.any(pair => pair.0 == task) {
      @task_ids.find(task) == (old @task_ids).find(task)
        and every worker: Worker { @lists(task, worker) == (old self).lists(task, worker) }
    }
  }

  var batch = @enter_batch(tasks)
  spec listings = batch
  prove every listing in batch {
    every id: WorkerId { not @balancer.lists(listing.task, id) }
  } by {
    @lists_by_name(listing.task, id)
  }

  sort_by_demand(edit batch, @board())

  // The sort repeats no task, so no list overwrites another.
  prove batch.all_distinct(listing => listing.task) by {
    permutation_distinct(batch, listings, listing => listing.task)
  }

  spec entered = self
  @set_lists_of_new_tasks(batch)
  prove @has_set_lists(entered, listings)
  proof @has_set_named_lists(entered, listings, tasks)
}

// Gives lists to tasks that have none yet, and gives those tasks out in this order.
fn Registry.set_lists_of_new_tasks(edit self, batch: [Listing]) {
  proved require batch.all_distinct(listing => listing.task)
  proved require every listing in batch {
    @task_ids.owner(listing.task) is not none
      and (every id: WorkerId { not @balancer.lists(listing.task, id) })
      and listing.workers.all_distinct(id => id)
      and every id in listing.workers { @worker_ids.owner(id) is not none }
  }

  claim @has_set_lists(old self, batch)

  @balancer.set_lists_of_new_tasks(batch)
}

// Adds a worker to the list of each of these tasks.
fn Registry.add_to_lists(edit self, tasks: [TaskId], worker: WorkerId) {
  proved require @worker_ids.owner(worker) is not none
  proved require every task in tasks { @task_ids.owner(task) is not none }
  claim @has_added_to_lists(old self, tasks, worker)
  claim @balancer.has_relisted(old @balancer, tasks, :add, worker)
  claim if tasks.is_empty() or (old @balancer).board.level(worker) is none {
    @keeps_holders(old self)
  }

  @balancer.change_lists(tasks, :add, worker)
}

// Has a stand-in take over, which adds them to every list that has the leaver.
fn Registry.replace(edit self, leaver: WorkerId, stand_in: WorkerId) {
  proved require @balancer.board.level(leaver) is not none
  proved require @worker_ids.owner(stand_in) is not none and @balancer.board.level(stand_in) is none
  claim @worker_ids.owner(leaver) is some(from)
    and @worker_ids.owner(stand_in) is some(to)
    and @has_replaced(old self, from, to)

  @balancer.replace(leaver, stand_in)

  // An extra task has a name, and if there's one, the claim doesn't say who holds what.
  prove every id: TaskId {
    if (old @balancer).is_extra(id, stand_in, leaver) {
      @task_ids.owner(id) is some(task)
        and @worker_ids.owner(leaver) is some(from)
        and @worker_ids.owner(stand_in) is some(to)
        and (old self).lists(task, to)
        and not (old self).lists(task, from)
        and (old self).begun_by(task) is none
    }
  }
}
