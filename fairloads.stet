// Gives each task to one of the workers allowed to do it, and keeps their loads as level as they
// can be while tasks and workers come and go.

pub module

import ./engine/balancer { Balancer }
import ./engine/batch { Listing, sort_by_demand }
import ./engine/groups { Group, overloaded_groups }
import ./engine/ids { SkillId, TaskId, WorkerId }
import ./engine/numbering { Numbering }

// Tasks of equal size, and the workers who share them. Both are named by keys of your choice.
//
// A task may list workers who aren't in the roster. They count from when they're added, and a task
// waits while none of its workers is there.
pub type Roster<Task: Key + Copy + Owned, Worker: Key + Copy + Owned> {
  task_ids: Numbering<Task>,
  // This has the workers who are present, and those whom some task lists.
  worker_ids: Numbering<Worker>,
  balancer: Balancer,
}

// A task that changed hands. `from` is none if it's new or was waiting, and `to` is none if it was
// removed or now waits. A change returns at most one for each task.
pub data Handoff<Task, Worker> { task: Task, from: Worker?, to: Worker? }

// Workers whose overload is unavoidable. Their tasks can go to nobody else, except to the workers
// of a bottleneck that's busier still.
pub data Bottleneck<Task, Worker> {
  workers: List<Worker>,
  task_count: Size,
  // The tasks divided by the workers, rounded up. Each worker holds this many, or one fewer.
  busiest_load: Size,
  // These divide up the group's tasks. Those with the most tasks for each worker come first.
  skills: List<ScarceSkill<Task, Worker>>,
}

// Tasks of a bottleneck that all list the same workers.
pub data ScarceSkill<Task, Worker> {
  tasks: List<Task>,
  // Each worker that they list is in this bottleneck, in a busier one, or not in the roster.
  workers: List<Worker>,
  busier_workers: List<Worker>,
  absent_workers: List<Worker>,
}

// Why a change was refused. The roster is left as it was.
pub type Refusal<Task, Worker> =
  | duplicate_task(Task)
  | unknown_task(Task)
  | duplicate_worker(Worker)
  | unknown_worker(Worker)

Refusal<Task, Worker> is Shown {
  fn text(self) -> Text {
    match self {
      :duplicate_task(_) => "a task was added twice"
      :unknown_task(_) => "the task isn't in the roster"
      :duplicate_worker(_) => "a worker was added twice"
      :unknown_worker(_) => "the worker isn't in the roster"
    }
  }
}

// Starts a roster that has these workers and no tasks. A repeated worker counts once.
pub fn Roster.new(workers: [Worker] = []) -> Roster<Task, Worker> {
  var roster = Roster<Task, Worker> {
    task_ids: Numbering.new(),
    worker_ids: Numbering.new(),
    balancer: Balancer.new(),
  }

  for id in roster.enter_workers(workers) { roster.balancer.arrive(id) }
  roster
}

// Adds a task, with the workers who may do it. Their order and any repeats don't matter.
pub fn Roster.add_task(edit self, task: Task, eligible: [Worker]) -> List<Handoff<Task, Worker>>
    fails Refusal<Task, Worker> {
  if @has_task(task) { fail :duplicate_task(task) }
  @list_workers(@enter_task(task), eligible)
  @take_handoffs()
}

// Adds several tasks as one change, so that none is handed to one worker and then on to another.
pub fn Roster.add_tasks(edit self, tasks: [(Task, List<Worker>)]) -> List<Handoff<Task, Worker>>
    fails Refusal<Task, Worker> {
  var seen = Set<Task>()
  for (task, _) in tasks {
    if @has_task(task) or not seen.add(task) { fail :duplicate_task(task) }
  }

  var batch = List<Listing>()
  for (task, eligible) in tasks {
    batch.push(Listing { task: @enter_task(task), workers: @enter_workers(eligible) })
  }

  sort_by_demand(edit batch, @balancer.board)
  for listing in batch { @balancer.set_eligible(listing.task, listing.workers) }
  @take_handoffs()
}

pub fn Roster.remove_task(edit self, task: Task) -> List<Handoff<Task, Worker>>
    fails Refusal<Task, Worker> {
  id = @task_ids.find(task) else fail :unknown_task(task)
  handoffs = @set_eligible(task, [])
  @task_ids.release(id)
  handoffs
}

// Replaces the workers who may do a task.
pub fn Roster.set_eligible(edit self, task: Task, eligible: [Worker]) -> List<Handoff<Task, Worker>>
    fails Refusal<Task, Worker> {
  id = @task_ids.find(task) else fail :unknown_task(task)
  listed_before = copy @balancer.board.skills.eligible(id)
  @list_workers(id, eligible)
  handoffs = @take_handoffs()
  for worker in listed_before { @release_if_unneeded(worker) }
  handoffs
}

// Adds a worker, who may do every task that lists them. They're first added to the list of each
// task in `also_eligible_for`.
pub fn Roster.add_worker(
  edit self,
  worker: Worker,
  also_eligible_for: [Task] = [],
) -> List<Handoff<Task, Worker>> fails Refusal<Task, Worker> {
  if @has_worker(worker) { fail :duplicate_worker(worker) }
  var tasks = Set<TaskId>()
  for task in also_eligible_for {
    tasks.add(@task_ids.find(task) else fail :unknown_task(task))
  }

  id = @enter_worker(worker)
  for task in tasks {
    workers = in_standard_order(@balancer.board.skills.eligible(task) + [id])
    @balancer.set_eligible(task, workers)
  }

  @balancer.arrive(id)
  @take_handoffs()
}

// Removes a worker. Tasks go on listing them, so they're eligible as before if they're added again.
pub fn Roster.remove_worker(edit self, worker: Worker) -> List<Handoff<Task, Worker>>
    fails Refusal<Task, Worker> {
  id = @find_present(worker) else fail :unknown_worker(worker)
  @balancer.leave(id)
  handoffs = @take_handoffs()
  @release_if_unneeded(id)
  handoffs
}

pub fn Roster.has_task(self, task: Task) -> Bool { @task_ids.find(task) is not none }

pub fn Roster.has_worker(self, worker: Worker) -> Bool { @find_present(worker) is not none }

// Who holds a task, or none if it's waiting or isn't in the roster.
pub fn Roster.worker_of(self, task: Task) -> Worker? {
  @worker_ids.key(try @balancer.board.holdings.holder(try @task_ids.find(task)))
}

// The tasks that a worker holds, or none if they aren't in the roster.
pub fn Roster.tasks_of(self, worker: Worker) -> List<Task>? {
  @task_keys(@balancer.board.holdings.tasks_of(try @find_present(worker)))
}

// The workers that a task lists, including absent ones, or none if it isn't in the roster.
pub fn Roster.eligible(self, task: Task) -> List<Worker>? {
  @worker_keys(@balancer.board.skills.eligible(try @task_ids.find(task)))
}

// Who holds each task. It leaves out those that are waiting.
pub fn Roster.assignment(self) -> Map<Task, Worker> {
  var holders = Map<Task, Worker>()
  for task, id in @task_ids.numbers {
    if @balancer.board.holdings.holder(id) is some(holder) {
      holders[task] = @worker_ids.key(holder)
    }
  }

  holders
}

// The tasks that no worker in the roster may do.
pub fn Roster.waiting(self) -> List<Task> {
  @task_ids.numbers.filter((_, id) => @balancer.board.holdings.holder(id) is none).keys()
}

// How many tasks each worker in the roster holds.
pub fn Roster.loads(self) -> Map<Worker, Size> {
  var loads = Map<Worker, Size>()
  for worker, id in @worker_ids.numbers {
    if @balancer.board.is_present(id) { loads[worker] = @balancer.board.holdings.loads[id] }
  }

  loads
}

// The groups in which someone holds at least two tasks more than the least loaded worker, busiest
// first. So there are none exactly when all loads are within one of each other.
pub fn Roster.bottlenecks(self) -> List<Bottleneck<Task, Worker>> {
  overloaded_groups(@balancer.board).map(group => @describe_group(group))
}

fn Roster.describe_group(self, group: Group) -> Bottleneck<Task, Worker> {
  members = Set.of(group.workers)
  var skills = group.skills.map(skill => @describe_skill(skill, members))
  skills.sort_by(skill => -F64(skill.tasks.size) / F64(skill.workers.size))
  Bottleneck {
    workers: @worker_keys(group.workers.sorted()),
    task_count: skills.sum(skill => skill.tasks.size),
    busiest_load: group.peak,
    skills,
  }
}

fn Roster.describe_skill(self, id: SkillId, members: Set<WorkerId>) -> ScarceSkill<Task, Worker> {
  board = @balancer.board
  skill = board.skills.all[id]
  outsiders = skill.workers.filter(worker => not members.has(worker))
  ScarceSkill {
    tasks: @task_keys(skill.tasks.keys()),
    workers: @worker_keys(skill.workers.filter(worker => members.has(worker))),
    busier_workers: @worker_keys(outsiders.filter(worker => board.is_present(worker))),
    absent_workers: @worker_keys(outsiders.filter(worker => not board.is_present(worker))),
  }
}

fn Roster.find_present(self, worker: Worker) -> WorkerId? {
  id = try @worker_ids.find(worker)
  if @balancer.board.is_present(id) { id } else { none }
}

fn Roster.task_keys(self, ids: [TaskId]) -> List<Task> { ids.map(id => @task_ids.key(id)) }

fn Roster.worker_keys(self, ids: [WorkerId]) -> List<Worker> { ids.map(id => @worker_ids.key(id)) }

fn Roster.enter_task(edit self, task: Task) -> TaskId {
  id = @task_ids.enter(task)
  if id == @balancer.board.task_count() { @balancer.push_task() }
  id
}

fn Roster.enter_worker(edit self, worker: Worker) -> WorkerId {
  id = @worker_ids.enter(worker)
  if id == @balancer.board.worker_count() { @balancer.push_worker() }
  id
}

fn Roster.enter_workers(edit self, workers: [Worker]) -> List<WorkerId> {
  var ids = List<WorkerId>()
  for worker in workers { ids.push(@enter_worker(worker)) }
  in_standard_order(ids)
}

// Sorts workers and drops repeats, so that the same workers always make the same skill.
fn in_standard_order(take workers: List<WorkerId>) -> List<WorkerId> {
  workers.sort()
  workers.dedup()
  workers
}

fn Roster.list_workers(edit self, task: TaskId, eligible: [Worker]) {
  workers = @enter_workers(eligible)
  @balancer.set_eligible(task, workers)
}

// Forgets a worker who is absent and whom no task lists. Any handoffs have to be taken first, since
// they may name that worker.
fn Roster.release_if_unneeded(edit self, worker: WorkerId) {
  is_listed = not @balancer.board.skills.of_worker[worker].is_empty()
  if not is_listed and not @balancer.board.is_present(worker) { @worker_ids.release(worker) }
}

fn Roster.take_handoffs(edit self) -> List<Handoff<Task, Worker>> {
  moves = @balancer.take_moves()
  moves.map(move => Handoff {
    task: @task_ids.key(move.task),
    from: move.from.map(id => @worker_ids.key(id)),
    to: move.to.map(id => @worker_ids.key(id)),
  })
}
