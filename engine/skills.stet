// Records who is eligible for what. Tasks that list the same workers share one skill, so a search
// looks at that list once, however many tasks have it.

import ./ids { SkillId, TaskId, WorkerId }

pub data Skill { workers: List<WorkerId> = [], tasks: Set<TaskId> = Set() }

pub type Skills {
  pub readonly all: List<Skill> = [],
  // A task that lists no workers has no skill.
  pub readonly of_task: List<SkillId?> = [],
  pub readonly of_worker: List<Set<SkillId>> = [],
  by_workers: Map<List<WorkerId>, SkillId> = Map(),
  unused: Set<SkillId> = Set(),
}

pub fn Skills.new() -> Skills { Skills {} }

// Makes room for the next task, which lists nobody yet.
pub fn Skills.push_task(edit self) { @of_task.push(none) }

// Makes room for the next worker, whom no task lists yet.
pub fn Skills.push_worker(edit self) { @of_worker.push(Set()) }

// The workers that a task lists, whether or not they're present.
pub fn Skills.eligible(self, task: TaskId) -> [WorkerId] {
  if @of_task[task] is some(skill) { @all[skill].workers } else { [] }
}

// Replaces a task's list. Two lists only share a skill if they're in the same order.
pub fn Skills.set_eligible(edit self, task: TaskId, workers: [WorkerId]) {
  @clear_task(task)
  if workers.is_empty() { return }

  skill = @by_workers.get(workers) else { @define(workers) }
  @all[skill].tasks.add(task)
  @of_task[task] = skill
}

fn Skills.clear_task(edit self, task: TaskId) {
  skill = @of_task[task] else return
  @of_task[task] = none
  @all[skill].tasks.swap_remove(task)
  if @all[skill].tasks.is_empty() { @forget(skill) }
}

fn Skills.define(edit self, workers: [WorkerId]) -> SkillId {
  if @unused.is_empty() {
    @unused.add(@all.size)
    @all.push(Skill {})
  }

  skill = @unused.key_at(@unused.size - 1)
  for worker in workers { @of_worker[worker].add(skill) }
  @unused.swap_remove(skill)
  @all[skill].workers = workers
  @by_workers[workers] = skill
  skill
}

// Frees a skill that no task needs, so that a steady turnover of tasks takes no more memory.
fn Skills.forget(edit self, skill: SkillId) {
  workers = replace(edit @all[skill], Skill {}).workers
  for worker in workers { @of_worker[worker].swap_remove(skill) }
  @by_workers.swap_remove(workers)
  @unused.add(skill)
}
