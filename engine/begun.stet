// Records who has begun which task. The board lists only that worker for such a task, so that no
// chain can move it, and its whole list is kept here in the meantime.

import ./ids { TaskId, WorkerId }
import ./skills { Skills }

pub type Begun {
  pub readonly workers: Map<TaskId, WorkerId> = Map(),
  pub readonly skills: Skills = Skills.new(),
}
  claim @skills.is_tidy()
  // A begun task lists its worker, and no other task has a list here.
  claim every task, worker in @workers { @skills.lists(task, worker) }
  claim every task, needed in @skills.of_task { needed is none or @workers.has(task) }

pub fn Begun.new() -> Begun { Begun {} }

// Makes room for the next task, which isn't begun.
pub fn Begun.push_task(edit self) { @skills.push_task() }

// Makes room for the next worker, whom no task lists yet.
pub fn Begun.push_worker(edit self) { @skills.push_worker() }

pub fn Begun.has(self, task: TaskId) -> Bool { @workers.has(task) }

pub fn Begun.worker_of(self, task: TaskId) -> WorkerId? { try @workers.get(task) }

// Records a begun task, or replaces its list.
pub fn Begun.put(edit self, task: TaskId, worker: WorkerId, listed: [WorkerId]) {
  proved require task < @skills.of_task.size
  proved require every other in listed { other < @skills.of_worker.size }
  proved require listed.all_distinct(other => other) and listed.has(worker)
  claim @worker_of(task) == worker and @keeps_others(old self, task)
  claim every other: WorkerId { @skills.lists(task, other) == listed.has(other) }

  @skills.set_eligible(task, listed)
  @workers[task] = worker
}

// Gives a begun task to another worker on its list.
pub fn Begun.set_worker(edit self, task: TaskId, worker: WorkerId) {
  proved require @skills.lists(task, worker)

  @workers[task] = worker
}

pub fn Begun.remove(edit self, task: TaskId) {
  claim not @has(task) and @keeps_others(old self, task)

  if @workers.swap_remove(task) is not none { @skills.set_eligible(task, []) }
}

// Every task but the one that changed has the same worker and the same list as before.
pub spec fn Begun.keeps_others(self, before: Begun, changed: TaskId) -> Bool {
  @skills.keeps_others(before.skills, changed) and every task: TaskId {
    task == changed or @worker_of(task) == before.worker_of(task)
  }
}

// The same tasks are begun, though maybe by other workers.
pub spec fn Begun.has_same_tasks(self, before: Begun) -> Bool {
  every task: TaskId { @has(task) == before.has(task) }
}
