// The steps that a Roster's changes are made of. They turn a caller's names into the engine's
// numbers, and back.

part of fairloads

// This is a type of its own so that a Roster can claim more than holds between these steps.
type Registry<Task: Key + Copy + Owned, Worker: Key + Copy + Owned> {
  task_ids: Numbering<Task>,
  // This has the workers who are present, and those whom some task lists.
  worker_ids: Numbering<Worker>,
  balancer: Balancer,
}

fn Registry.new() -> Registry<Task, Worker> {
  Registry { task_ids: Numbering.new(), worker_ids: Numbering.new(), balancer: Balancer.new() }
}

fn Registry.board(self) -> read Board { @balancer.board }

fn Registry.find_present(self, worker: Worker) -> WorkerId? {
  id = try @worker_ids.find(worker)
  if @board().is_present(id) { id } else { none }
}

fn Registry.task_keys(self, ids: [TaskId]) -> List<Task> { ids.map(id => @task_ids.key(id)) }

fn Registry.worker_keys(self, ids: [WorkerId]) -> List<Worker> {
  ids.map(id => @worker_ids.key(id))
}

fn Registry.enter_task(edit self, task: Task) -> TaskId {
  id = @task_ids.enter(task)
  if id == @board().task_count() { @balancer.push_task() }
  id
}

fn Registry.enter_worker(edit self, worker: Worker) -> WorkerId {
  id = @worker_ids.enter(worker)
  if id == @board().worker_count() { @balancer.push_worker() }
  id
}

fn Registry.enter_workers(edit self, workers: [Worker]) -> List<WorkerId> {
  var ids = List<WorkerId>()
  for worker in workers { ids.push(@enter_worker(worker)) }
  in_standard_order(ids)
}

// Sorts workers and drops repeats, so that the same workers always make the same skill.
fn in_standard_order(take workers: List<WorkerId>) -> List<WorkerId> {
  workers.sort()
  workers.dedup()
  workers
}

fn Registry.list_workers(edit self, task: TaskId, eligible: [Worker]) {
  workers = @enter_workers(eligible)
  @balancer.set_eligible(task, workers)
}

// Enters new tasks, and gives them out in the order that's fastest.
fn Registry.add_batch(edit self, tasks: [(Task, List<Worker>)]) {
  var batch = List<Listing>()
  for (task, eligible) in tasks {
    batch.push(Listing { task: @enter_task(task), workers: @enter_workers(eligible) })
  }

  sort_by_demand(edit batch, @board())
  for listing in batch { @balancer.set_eligible(listing.task, listing.workers) }
}

// Adds a worker to a task's list.
fn Registry.also_list(edit self, task: TaskId, worker: WorkerId) {
  workers = in_standard_order(@board().skills.eligible(task) + [worker])
  @balancer.set_eligible(task, workers)
}

// Forgets a worker who is absent and whom no task lists. Any handoffs have to be taken first, since
// they may name that worker.
fn Registry.release_if_unneeded(edit self, worker: WorkerId) {
  is_listed = not @board().skills.of_worker[worker].is_empty()
  if not is_listed and not @board().is_present(worker) { @worker_ids.release(worker) }
}

fn Registry.take_handoffs(edit self) -> List<Handoff<Task, Worker>> {
  moves = @balancer.take_moves()
  moves.map(move => Handoff {
    task: @task_ids.key(move.task),
    from: move.from.map(id => @worker_ids.key(id)),
    to: move.to.map(id => @worker_ids.key(id)),
  })
}
