// Gives each task to one of the workers allowed to do it, and keeps their loads as level as they
// can be while tasks and workers come and go.

pub module

must not panic

part roster/terms, roster/rules, roster/registry, roster/lists, roster/lemmas
part roster/bottlenecks, roster/bottleneck_terms, roster/bottleneck_lemmas

import ./engine/balancer { Balancer }
import ./engine/batch { Listing, sort_by_demand }
import ./engine/board { Board }
import ./engine/counting {
  count_in_step, count_is_less, count_slots, is_among, shares_add_up, slots_are_distinct,
  sum_is_less,
}
import ./engine/fairness
import ./engine/groups {
  Group, are_apart, are_overloaded_groups, holders_are_lowest, holds_all_of_its_skills, is_overload,
  overloaded_groups,
}
import ./engine/holdings { Move, Place }
import ./engine/ids { SkillId, TaskId, WorkerId }
import ./engine/numbering { Numbering }
import ./engine/skills { in_standard_order }

// Tasks of equal size, and the workers who share them. Both are named by keys of your choice.
//
// A task may list workers who aren't in the roster. They count from when they're added, and a task
// waits while none of its workers is there. Any task may be handed off, unless it's begun.
pub type Roster<Task: Key + Copy + Owned, Worker: Key + Copy + Owned> {
  registry: Registry<Task, Worker>,
}
  // No handoff is left over for the next change to return.
  claim @registry.is_reported()
  // A worker is only kept in memory while they're present, or some task lists them.
  claim every worker: Worker {
    if @registry.remembers(worker) { @registry.needs(worker) }
  }
  // A change that's refused changes nothing.
  claim every pub method {
    if fails { identical(self, old self) }
  }
  // Until they put it down, nobody loses a task that they've begun and may still do.
  claim every pub method except [put_down] { @spares_begun_tasks(old self) }

// A task that changed hands. `from` is none if it's new or was waiting, and `to` is none if it was
// removed or now waits. A change returns at most one for each task.
pub data Handoff<Task, Worker> { task: Task, from: Worker?, to: Worker? }

// Workers whose overload is unavoidable. Their tasks can go to nobody else, except to the workers
// of a bottleneck that's busier still. A begun task counts as listing only its worker.
pub data Bottleneck<Task, Worker> {
  workers: List<Worker>,
  // This includes the begun tasks.
  task_count: Size,
  // The tasks divided by the workers, rounded up. Each worker holds this many, or one fewer.
  busiest_load: Size,
  // These divide up the tasks that aren't begun, so there may be none. Those with the most tasks
  // for each worker come first.
  skills: List<ScarceSkill<Task, Worker>>,
  // Teaching someone wouldn't move these.
  begun_tasks: List<Task> = [],
}

// Tasks of a bottleneck that aren't begun, and that all list the same workers.
pub data ScarceSkill<Task, Worker> {
  tasks: List<Task>,
  // Each worker that they list is in this bottleneck, in a busier one, or not in the roster.
  workers: List<Worker>,
  busier_workers: List<Worker>,
  absent_workers: List<Worker>,
}

// Why a change was refused. The roster is left as it was.
pub type Refusal<Task, Worker> =
  | duplicate_task(Task)
  | unknown_task(Task)
  | duplicate_worker(Worker)
  | unknown_worker(Worker)
  | already_begun(Task)
  | not_begun(Task)
  | not_eligible(Task, Worker)

Refusal<Task, Worker> is Shown {
  fn text(self) -> Text {
    match self {
      :duplicate_task(_) => "a task was added twice"
      :unknown_task(_) => "the task isn't in the roster"
      :duplicate_worker(_) => "a worker was added twice"
      :unknown_worker(_) => "the worker isn't in the roster"
      :already_begun(_) => "the task is already begun"
      :not_begun(_) => "the task isn't begun"
      :not_eligible(_, _) => "the task doesn't list the worker"
    }
  }
}

// Starts a roster that has these workers and no tasks. A repeated worker counts once.
pub fn Roster.new(workers: [Worker] = []) -> Roster<Task, Worker> {
  claim terminates
  claim every task: Task { not result.has_task(task) }
  claim every worker: Worker { result.has_worker(worker) == workers.has(worker) }

  var registry = Registry<Task, Worker>.new()
  ids = registry.enter_workers(workers)
  registry.arrive_all(ids)
  Roster { registry }
}

// Adds a task, with the workers who may do it. Their order and any repeats don't matter.
pub fn Roster.add_task(edit self, task: Task, eligible: [Worker]) -> List<Handoff<Task, Worker>>
    fails Refusal<Task, Worker> {
  claim terminates
  claim if (old self).has_task(task) { fails :duplicate_task(task) } else { succeeds }
  claim if succeeds { @lists_just(task, eligible) }
  claim @keeps_tasks(old self, [task]) and @keeps_workers(old self, none)
  claim @begins_nothing(old self)
  claim if succeeds { @differs_by(old self, result) }

  if @has_task(task) { fail :duplicate_task(task) }
  @registry.set_list_by_names(@registry.enter_task(task), eligible)
  handoffs = @registry.take_handoffs()

  // No worker has to be forgotten.
  proof {
    @registry.still_needs(old @registry, none)
    prove every worker in eligible { @registry.lists(task, worker) and @registry.needs(worker) }
  }

  handoffs
}

// Adds several tasks as one change, so that none is handed to one worker and then on to another.
pub fn Roster.add_tasks(edit self, tasks: [(Task, List<Worker>)]) -> List<Handoff<Task, Worker>>
    fails Refusal<Task, Worker> {
  claim terminates
  claim succeeds
    == (tasks.all_distinct(pair => pair.0) and tasks.all(pair => not (old self).has_task(pair.0)))
  claim if fails refusal {
    any at, (task, _) in tasks {
      refusal == :duplicate_task(task)
        and ((old self).has_task(task) or tasks[..at].any(pair => pair.0 == task))
    }
  }

  claim if succeeds {
    every (task, eligible) in tasks { @lists_just(task, eligible) }
  }

  claim @keeps_tasks(old self, tasks.map(pair => pair.0)) and @keeps_workers(old self, none)
  claim @begins_nothing(old self)
  claim if succeeds { @differs_by(old self, result) }

  var seen = Set<Task>()
  seen.reserve(tasks.size)
  for at, (task, _) in tasks {
    invariant every other: Task { seen.has(other) == tasks[..at].any(pair => pair.0 == other) }
    invariant tasks[..at].all_distinct(pair => pair.0)
    invariant tasks[..at].all(pair => not @has_task(pair.0))

    if @has_task(task) or not seen.add(task) { fail :duplicate_task(task) }
  }

  @registry.add_tasks(tasks)
  handoffs = @registry.take_handoffs()

  // No worker has to be forgotten.
  proof {
    @registry.still_needs(old @registry, none)
    prove every (task, eligible) in tasks {
      every worker in eligible { @registry.lists(task, worker) and @registry.needs(worker) }
    }
  }

  handoffs
}

pub fn Roster.remove_task(edit self, task: Task) -> List<Handoff<Task, Worker>>
    fails Refusal<Task, Worker> {
  claim terminates
  claim if (old self).has_task(task) { succeeds } else { fails :unknown_task(task) }
  claim not @has_task(task)
  claim @keeps_tasks(old self, [task]) and @keeps_workers(old self, none)
  claim @begins_nothing(old self)
  claim if succeeds { @differs_by(old self, result) }

  id = @registry.task_ids.find(task) else fail :unknown_task(task)
  handoffs = @set_eligible(task, [])
  @registry.release_task(id)
  handoffs
}

// Replaces the workers who may do a task. A begun task stays begun if they include its worker.
pub fn Roster.set_eligible(edit self, task: Task, eligible: [Worker]) -> List<Handoff<Task, Worker>>
    fails Refusal<Task, Worker> {
  claim terminates
  claim if (old self).has_task(task) { succeeds } else { fails :unknown_task(task) }
  claim if succeeds { @lists_just(task, eligible) }
  claim @keeps_tasks(old self, [task]) and @keeps_workers(old self, none)
  claim @begins_nothing(old self)
  claim if succeeds { @differs_by(old self, result) }

  id = @registry.task_ids.find(task) else fail :unknown_task(task)
  listed_before = copy @registry.balancer.eligible(id)
  @registry.set_list_by_names(id, eligible)
  handoffs = @registry.take_handoffs()

  // Only those whom it listed before can have become unneeded.
  spec relisted = @registry
  proof {
    relisted.still_needs(old @registry, task)
    prove every worker in eligible { relisted.lists(task, worker) and relisted.needs(worker) }
    prove every worker: Worker {
      if relisted.worker_ids.find(worker) is some(known) {
        relisted.needs(worker) or listed_before.has(known)
      }
    }
  }

  @registry.release_unneeded(listed_before)
  proof @registry.still_needs(relisted, none)  // The others are needed as much as before.
  handoffs
}

// Adds a worker, who may do every task that lists them. They're first added to the list of each
// task in `also_eligible_for`.
pub fn Roster.add_worker(
  edit self,
  worker: Worker,
  also_eligible_for: [Task] = [],
) -> List<Handoff<Task, Worker>> fails Refusal<Task, Worker> {
  claim terminates
  claim if (old self).has_worker(worker) {
    fails :duplicate_worker(worker)
  } else if also_eligible_for.first_where(task => not (old self).has_task(task)) is some(task) {
    fails :unknown_task(task)
  } else {
    succeeds
  }

  claim if succeeds {
    @has_worker(worker) and every task: Task {
      @has_task(task) == (old self).has_task(task) and every other: Worker {
        @lists(task, other)
          == ((old self).lists(task, other) or (other == worker and also_eligible_for.has(task)))
      }
    }
  }

  claim @keeps_workers(old self, worker)
  claim @begins_nothing(old self)
  claim if succeeds { @differs_by(old self, result) }

  if @has_worker(worker) { fail :duplicate_worker(worker) }
  tasks = @registry.find_tasks(also_eligible_for)
  id = @registry.enter_worker(worker)
  @registry.add_to_lists(tasks, id)
  @registry.arrive(id)
  handoffs = @registry.take_handoffs()
  proof @registry.still_needs(old @registry, none)  // No worker has to be forgotten.
  handoffs
}

// Removes a worker. Tasks go on listing them, so they're eligible as before if they're added again.
// The tasks that they had begun are no longer begun.
pub fn Roster.remove_worker(edit self, worker: Worker) -> List<Handoff<Task, Worker>>
    fails Refusal<Task, Worker> {
  claim terminates
  claim if (old self).has_worker(worker) { succeeds } else { fails :unknown_worker(worker) }
  claim not @has_worker(worker)
  claim @keeps_tasks(old self, []) and @keeps_workers(old self, worker)
  claim @begins_nothing(old self)
  claim if succeeds { @differs_by(old self, result) }

  id = @registry.find_present(worker) else fail :unknown_worker(worker)
  @registry.leave(id)
  handoffs = @registry.take_handoffs()
  @registry.release_if_unneeded(id)
  handoffs
}

// Has a stand-in take over from a worker, who leaves. The stand-in is added to every list that has
// the leaver, and gets the leaver's tasks. Those that were begun still are.
//
// Nothing else moves, unless some task lists the stand-in but not the leaver. Then the stand-in
// also gets any that were waiting, and the loads are leveled if they have to be.
pub fn Roster.replace_worker(
  edit self,
  leaver: Worker,
  stand_in: Worker,
) -> List<Handoff<Task, Worker>> fails Refusal<Task, Worker> {
  claim terminates
  claim if not (old self).has_worker(leaver) {
    fails :unknown_worker(leaver)
  } else if (old self).has_worker(stand_in) {
    fails :duplicate_worker(stand_in)
  } else {
    succeeds
  }

  claim if succeeds {
    every worker: Worker {
      @has_worker(worker)
        == (worker == stand_in or (worker != leaver and (old self).has_worker(worker)))
    }
  }

  // Every task that listed the leaver lists the stand-in too, and no list has lost a name.
  claim if succeeds {
    every task: Task {
      @has_task(task) == (old self).has_task(task) and every worker: Worker {
        @lists(task, worker)
          == ((old self).lists(task, worker)
            or (worker == stand_in and (old self).lists(task, leaver)))
      }
    }
  }

  // The work that the leaver had begun is with the stand-in, and is still begun.
  claim if succeeds {
    every task: Task {
      if (old self).begun_by(task) == leaver {
        @begun_by(task) == stand_in and @holder(task) == stand_in
      } else {
        @begun_by(task) == (old self).begun_by(task)
      }
    }
  }

  // The stand-in gets the tasks that the leaver held, and colleagues aren't disturbed.
  claim if succeeds and (old self).adds_no_skill(stand_in, leaver) {
    every task: Task {
      before = (old self).holder(task)
      @holder(task) == if before == leaver { some(stand_in) } else { before }
    }
  }

  claim if succeeds { @differs_by(old self, result) }

  leaver_id = @registry.find_present(leaver) else fail :unknown_worker(leaver)
  if @has_worker(stand_in) { fail :duplicate_worker(stand_in) }
  stand_in_id = @registry.enter_worker(stand_in)

  // Giving the stand-in a number changes nothing that the claims speak of.
  spec entered = @registry
  prove entered.worker_ids.owner(leaver_id) == leaver
    and entered.worker_ids.owner(stand_in_id) == stand_in
  prove every task: Task { entered.holder(task) == (old self).holder(task) }

  @registry.replace(leaver_id, stand_in_id)
  prove @registry.has_replaced(old @registry, leaver, stand_in)
  handoffs = @registry.take_handoffs()
  prove @registry.has_replaced(old @registry, leaver, stand_in)
  spec replaced = @registry
  @registry.release_if_unneeded(leaver_id)

  // Nor does forgetting the leaver.
  prove every task: Task { @holder(task) == replaced.holder(task) }
  prove every task: Task { @begun_by(task) is none or @holder(task) == @begun_by(task) } by {
    @begun_tasks_are_with_their_workers(task)
  }

  prove @registry.has_replaced(old @registry, leaver, stand_in)
  handoffs
}

// Records that a worker has begun a task, which goes to them if a colleague holds it. It stays with
// them until it's put down or removed, or they leave, are replaced or are taken off its list.
pub fn Roster.begin_task(edit self, task: Task, worker: Worker) -> List<Handoff<Task, Worker>>
    fails Refusal<Task, Worker> {
  claim terminates
  claim if (old self).refusal_to_begin(task, worker, []) is some(refusal) {
    fails refusal
  } else {
    succeeds
  }

  claim if succeeds { @begun_by(task) == worker }
  claim @keeps_tasks(old self, []) and @keeps_workers(old self, none)
  claim @keeps_begun(old self, [task])
  claim if succeeds { @differs_by(old self, result) }

  @begin_tasks([(task, worker)])
}

// Begins several tasks as one change, all or none. Use it to put work in hand back after a restart.
pub fn Roster.begin_tasks(edit self, pairs: [(Task, Worker)]) -> List<Handoff<Task, Worker>>
    fails Refusal<Task, Worker> {
  claim terminates
  claim succeeds == (old self).can_begin(pairs, pairs.size)
  claim if fails refusal { (old self).is_first_refusal(pairs, refusal) }
  claim if succeeds {
    every (task, worker) in pairs { @begun_by(task) == worker }
  }

  claim @keeps_tasks(old self, []) and @keeps_workers(old self, none)
  claim @keeps_begun(old self, pairs.map(pair => pair.0))
  claim if succeeds { @differs_by(old self, result) }

  beginners = @find_beginners(pairs)
  @registry.begin_all(beginners)
  handoffs = @registry.take_handoffs()
  proof @registry.still_needs(old @registry, none)  // No worker has to be forgotten.
  handoffs
}

// Who is to begin each task, by their numbers. It fails at the first pair that can't be begun.
fn Roster.find_beginners(self, pairs: [(Task, Worker)]) -> Map<TaskId, WorkerId>
    fails Refusal<Task, Worker> {
  claim succeeds == @can_begin(pairs, pairs.size)
  claim if fails refusal { @is_first_refusal(pairs, refusal) }
  claim if succeeds {
    @registry.are_beginners_of(result, pairs) and @registry.balancer.can_begin(result)
  }

  var beginners = Map<TaskId, WorkerId>()
  balancer = @registry.balancer
  for at, (task, worker) in pairs {
    invariant @can_begin(pairs, at)
    invariant @registry.are_beginners_of(beginners, pairs[..at]) and balancer.can_begin(beginners)

    task_id = @registry.task_ids.find(task) else fail :unknown_task(task)
    worker_id = @registry.find_present(worker) else fail :unknown_worker(worker)
    if balancer.begun.has(task_id) or beginners.has(task_id) { fail :already_begun(task) }
    if not balancer.eligible(task_id).has(worker_id) { fail :not_eligible(task, worker) }
    beginners[task_id] = worker_id
  }

  beginners
}

// Makes a begun task an ordinary one again, and levels the loads.
pub fn Roster.put_down(edit self, task: Task) -> List<Handoff<Task, Worker>>
    fails Refusal<Task, Worker> {
  claim terminates
  claim if not (old self).has_task(task) {
    fails :unknown_task(task)
  } else if (old self).begun_by(task) is none {
    fails :not_begun(task)
  } else {
    succeeds
  }

  claim @begun_by(task) is none and @keeps_begun(old self, [task])
  claim @keeps_tasks(old self, []) and @keeps_workers(old self, none)
  claim if succeeds { @differs_by(old self, result) }

  id = @registry.task_ids.find(task) else fail :unknown_task(task)
  if not @registry.balancer.begun.has(id) { fail :not_begun(task) }
  @registry.put_down(id)
  handoffs = @registry.take_handoffs()
  proof @registry.still_needs(old @registry, none)  // No worker has to be forgotten.
  handoffs
}

pub fn Roster.has_task(self, task: Task) -> Bool { @registry.task_ids.find(task) is not none }

pub fn Roster.has_worker(self, worker: Worker) -> Bool {
  @registry.find_present(worker) is not none
}

// Who holds a task, or none if it's waiting or isn't in the roster.
pub fn Roster.worker_of(self, task: Task) -> Worker? {
  claim terminates
  claim result == @holder(task)

  id = try @registry.task_ids.find(task)
  @registry.worker_ids.key(try @registry.board().holdings.holder(id))
}

// The tasks that a worker holds, or none if they aren't in the roster.
pub fn Roster.tasks_of(self, worker: Worker) -> List<Task>? {
  claim terminates
  claim (result is not none) == @has_worker(worker)
  claim if result is some(tasks) {
    tasks.all_distinct(task => task)
      and every task: Task { tasks.has(task) == (@holder(task) == worker) }
  }

  id = try @registry.find_present(worker)
  @registry.task_keys(@registry.board().holdings.tasks_of(id))
}

// Whether a task is in the roster and is begun. `worker_of` says by whom.
pub fn Roster.is_begun(self, task: Task) -> Bool {
  claim terminates
  claim result == (@begun_by(task) is not none)

  @registry.task_ids.find(task) is some(id) and @registry.balancer.begun.has(id)
}

// The tasks that a worker has begun, or none if they aren't in the roster.
pub fn Roster.begun_tasks_of(self, worker: Worker) -> List<Task>? {
  claim terminates
  claim (result is not none) == @has_worker(worker)
  claim if result is some(tasks) {
    tasks.all_distinct(task => task)
      and every task: Task { tasks.has(task) == (@begun_by(task) == worker) }
  }

  id = try @registry.find_present(worker)
  @registry.task_keys(@registry.balancer.begun_tasks_of(id))
}

// The workers that a task lists, including absent ones, or none if it isn't in the roster.
pub fn Roster.eligible(self, task: Task) -> List<Worker>? {
  claim terminates
  claim if result is some(workers) {
    @lists_just(task, workers) and workers.all_distinct(worker => worker)
  } else {
    not @has_task(task)
  }

  id = try @registry.task_ids.find(task)
  @registry.worker_keys(@registry.balancer.eligible(id))
}

// Who holds each task. It leaves out those that are waiting.
pub fn Roster.assignment(self) -> Map<Task, Worker> {
  claim terminates
  claim every task: Task { result.get(task) == @holder(task) }

  var holders = Map<Task, Worker>()
  for task, id in @registry.task_ids.numbers {
    invariant every other: Task {
      holders.get(other) == if _rest.has(other) { none } else { @holder(other) }
    }

    if @registry.board().holdings.holder(id) is some(holder) {
      holders[task] = @registry.worker_ids.key(holder)
    }
  }

  holders
}

// The tasks that no worker in the roster may do.
pub fn Roster.waiting(self) -> List<Task> {
  claim terminates
  claim every task: Task {
    result.has(task) == (@has_task(task) and @holder(task) is none)
  }

  claim result.all_distinct(task => task)

  var tasks = List<Task>()
  for task, id in @registry.task_ids.numbers {
    invariant tasks.all_distinct(other => other)
    invariant every other: Task {
      tasks.has(other) == (@has_task(other) and @holder(other) is none and not _rest.has(other))
    }

    if @registry.board().holdings.holder(id) is none { tasks.push(task) }
  }

  tasks
}

// How many tasks each worker in the roster holds.
pub fn Roster.loads(self) -> Map<Worker, Size> {
  claim terminates
  claim every worker: Worker { result.has(worker) == @has_worker(worker) }
  claim every worker, load in result { load == @load(worker) } by { @loads_agree(worker) }

  var loads = Map<Worker, Size>()
  for worker, id in @registry.worker_ids.numbers {
    invariant every other: Worker {
      loads.has(other) == (@has_worker(other) and not _rest.has(other))
    }

    invariant every other, load in loads {
      @registry.worker_ids.find(other) is some(known)
        and load == @registry.balancer.board.load(known)
    }

    if @registry.board().is_present(id) { loads[worker] = @registry.board().holdings.load(id) }
  }

  loads
}

// The groups in which someone holds at least two tasks more than the least loaded worker, busiest
// first. So there are none exactly when all loads are within one of each other.
pub fn Roster.bottlenecks(self) -> List<Bottleneck<Task, Worker>> {
  claim terminates
  claim @has_bottlenecks(result)

  groups = overloaded_groups(@registry.board())
  described = groups.map(group => @registry.describe_group(group))
  proof @described_are_bottlenecks(described, groups)
  described
}
