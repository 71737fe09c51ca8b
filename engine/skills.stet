// Records who is eligible for what. Tasks that list the same workers share one skill, so a search
// looks at that list once, however many tasks have it.

import ./ids { SkillId, TaskId, WorkerId }
import ./lean { LeanSet }

pub data Skill { workers: List<WorkerId> = [], tasks: LeanSet = LeanSet.new() }

pub type Skills {
  pub readonly all: List<Skill> = [],
  // A task that lists no workers has no skill.
  pub readonly of_task: List<SkillId?> = [],
  pub readonly of_worker: List<LeanSet> = [],
  by_workers: Map<List<WorkerId>, SkillId> = Map(),
  unused: Set<SkillId> = Set(),
}
  // A skill has just the tasks that have it.
  claim every task, needed in @of_task {
    if needed is some(id) { id < @all.size and @all[id].tasks.ids.has(task) }
  }
  claim every id, skill in @all {
    every task in skill.tasks.ids { task < @of_task.size and @of_task[task] == id }
  }
  // A skill has just the workers who have it.
  claim every worker, known in @of_worker {
    every id in known.ids { id < @all.size and @all[id].workers.has(worker) }
  }
  claim every id, skill in @all {
    every worker in skill.workers { worker < @of_worker.size and @of_worker[worker].ids.has(id) }
  }
  claim every skill in @all { skill.workers.all_distinct(worker => worker) }
  claim every workers, id in @by_workers {
    id < @all.size and @all[id].workers == workers and not @unused.has(id)
  }
  claim every id in @unused {
    id < @all.size and @all[id].workers.is_empty() and @all[id].tasks.ids.is_empty()
  }

pub fn Skills.new() -> Skills { Skills {} }

// Makes room for the next task, which lists nobody yet.
pub fn Skills.push_task(edit self) { @of_task.push(none) }

// Makes room for the next worker, whom no task lists yet.
pub fn Skills.push_worker(edit self) { @of_worker.push(LeanSet.new()) }

// The workers that a task lists, whether or not they're present.
pub fn Skills.eligible(self, task: TaskId) -> [WorkerId] {
  proved require task < @of_task.size

  if @of_task[task] is some(skill) { @all[skill].workers } else { [] }
}

pub fn Skills.get(self, id: SkillId) -> read Skill {
  proved require id < @all.size

  @all[id]
}

// Whether any task lists a worker.
pub fn Skills.is_listed(self, worker: WorkerId) -> Bool {
  proved require worker < @of_worker.size
  claim if @is_tidy() {
    result == any task: TaskId { @lists(task, worker) }
  }

  known = @of_worker[worker].ids

  // Any task of their first skill lists them.
  prove if @is_tidy() and not known.is_empty() {
    @lists(@all[known.key_at(0)].tasks.ids.key_at(0), worker)
  }

  not known.is_empty()
}

pub fn Skills.tasks_listing(self, worker: WorkerId) -> List<TaskId> {
  proved require worker < @of_worker.size
  claim every task: TaskId { result.has(task) == @lists(task, worker) }

  var tasks = List<TaskId>()
  known = @of_worker[worker].ids
  for at in 0..known.size {
    invariant every task in tasks { @lists(task, worker) }
    invariant every done in 0..at {
      every task in @all[known.key_at(done)].tasks.ids { tasks.has(task) }
    }

    tasks.append(@all[known.key_at(at)].tasks.ids.keys())
  }

  tasks
}

// Replaces a task's list. Two lists only share a skill if they're in the same order.
pub fn Skills.set_eligible(edit self, task: TaskId, workers: [WorkerId]) {
  proved require task < @of_task.size and every worker in workers { worker < @of_worker.size }
  proved require workers.all_distinct(worker => worker)
  claim task < @of_task.size and @eligible(task) == workers
  claim @keeps_others(old self, task)
  claim if (old self).is_tidy() { @is_tidy() }

  @clear_task(task)
  if workers.is_empty() { return }

  skill = @by_workers.get(workers) else { @define(workers) }
  @all[skill].tasks.add(task)
  @of_task[task] = skill
}

fn Skills.clear_task(edit self, task: TaskId) {
  proved require task < @of_task.size
  claim task < @of_task.size and @of_task[task] is none
  claim @keeps_others(old self, task)
  claim if (old self).is_tidy() { @is_tidy() }

  skill = @of_task[task] else return
  @of_task[task] = none
  @all[skill].tasks.remove(task)
  if @all[skill].tasks.ids.is_empty() { @forget(skill) }
}

fn Skills.define(edit self, workers: [WorkerId]) -> SkillId {
  proved require every worker in workers { worker < @of_worker.size }
  proved require workers.all_distinct(worker => worker)
  claim result < @all.size and @all[result].workers == workers and not @unused.has(result)
  claim @keeps_others(old self, none)
  claim every id, skill in @all {
    id == result or (id < old @all.size and identical(skill, (old @all)[id]))
  }

  if @unused.is_empty() {
    @unused.add(@all.size)
    @all.push(Skill {})
  }

  skill = @unused.key_at(@unused.size - 1)
  for at, worker in workers {
    invariant @of_worker.size == old @of_worker.size
    invariant every other, known in @of_worker {
      every id: SkillId {
        known.ids.has(id)
          == ((old @of_worker)[other].ids.has(id) or (id == skill and workers[..at].has(other)))
      }
    }

    @of_worker[worker].add(skill)
  }

  @unused.swap_remove(skill)
  @all[skill].workers = workers
  @by_workers[workers] = skill
  skill
}

// Frees a skill that no task needs, so that a steady turnover of tasks takes no more memory.
fn Skills.forget(edit self, skill: SkillId) {
  proved require skill < @all.size and @all[skill].tasks.ids.is_empty()
  claim @keeps_others(old self, none)
  claim identical(@all, (old @all).with_item_at(skill, Skill {}))

  workers = replace(edit @all[skill], Skill {}).workers
  for at, worker in workers {
    invariant @of_worker.size == old @of_worker.size
    invariant every other, known in @of_worker {
      every id: SkillId {
        known.ids.has(id)
          == ((old @of_worker)[other].ids.has(id)
            and not (id == skill and workers[..at].has(other)))
      }
    }

    @of_worker[worker].remove(skill)
  }

  @by_workers.swap_remove(workers)
  @unused.add(skill)
}

// Sorts workers and drops repeats, so that the same workers always make the same skill.
pub fn in_standard_order(take workers: List<WorkerId>) -> List<WorkerId> {
  claim every id: WorkerId { result.has(id) == workers.has(id) }
  claim result.all_distinct(id => id)

  workers.sort()
  workers.dedup()
  workers
}

// Workers only have a skill while some task needs it.
pub spec fn Skills.is_tidy(self) -> Bool {
  every skill in @all { skill.workers.is_empty() or not skill.tasks.ids.is_empty() }
}

pub spec fn Skills.lists(self, task: TaskId, worker: WorkerId) -> Bool {
  task < @of_task.size
    and @of_task[task] is some(skill)
    and skill < @all.size
    and @all[skill].workers.has(worker)
}

// Every task but the one that changed has the same skill as before, with the same workers.
pub spec fn Skills.keeps_others(self, before: Skills, changed: TaskId?) -> Bool {
  @of_task.size == before.of_task.size
    and @of_worker.size == before.of_worker.size
    and every task in 0..@of_task.size {
      if task != changed {
        @of_task[task] == before.of_task[task]
          and if @of_task[task] is some(id) { @all[id].workers == before.all[id].workers }
      }
    }
}
