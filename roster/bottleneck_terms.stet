// The terms that claims about bottlenecks use.

part of fairloads

// Each group is overloaded and can't be relieved, and everyone who is overloaded is in just one.
pub spec fn Roster.has_bottlenecks(self, groups: [Bottleneck<Task, Worker>]) -> Bool {
  (every group in groups {
    @is_level(group)
      and @is_overload(group.busiest_load)
      and @is_confined(group, groups)
      and @is_unavoidable(group, groups)
      and @has_its_tasks(group)
      and @has_its_begun_tasks(group)
      and @has_true_skills(group, groups)
  })
    and (every worker: Worker {
      if @has_worker(worker) and @is_overload(@load(worker)) {
        any group in groups { group.workers.has(worker) }
      }
    })
    and every later in 0..groups.size {
      every at in 0..later {
        every worker in groups[at].workers { not groups[later].workers.has(worker) }
      }
    }
}

// Whether a load is at least two more than that of some worker in the roster.
pub spec fn Roster.is_overload(self, load: Int) -> Bool {
  opaque
  any worker: Worker { @has_worker(worker) and @load(worker) + 2 <= load }
}

// Each of its workers holds its busiest load or one fewer, and at least one holds that many.
pub spec fn Roster.is_level(self, group: Bottleneck<Task, Worker>) -> Bool {
  opaque
  group.workers.all_distinct(worker => worker)
    and (every worker in group.workers {
      @has_worker(worker) and group.busiest_load - 1 <= @load(worker) <= group.busiest_load
    })
    and any worker in group.workers { @load(worker) == group.busiest_load }
}

// Whether a worker is in this bottleneck, or in one that's busier.
pub spec fn Bottleneck.is_shared_by<Task, Worker: Equal>(
  self,
  groups: [Bottleneck<Task, Worker>],
  worker: Worker?,
) -> Bool {
  worker is some(name) and (@workers.has(name) or @is_outdone_by(groups, name))
}

pub spec fn Bottleneck.is_outdone_by<Task, Worker: Equal>(
  self,
  groups: [Bottleneck<Task, Worker>],
  worker: Worker,
) -> Bool {
  any other in groups {
    other.busiest_load > @busiest_load and other.workers.has(worker)
  }
}

// Nobody else may do its tasks, except the workers of a busier bottleneck.
pub spec fn Roster.is_confined(
  self,
  group: Bottleneck<Task, Worker>,
  groups: [Bottleneck<Task, Worker>],
) -> Bool {
  opaque
  every from in group.workers {
    every to: Worker {
      if @can_hand_off(from, to) { group.is_shared_by(groups, to) }
    }
  }
}

// In every assignment, someone in this bottleneck or a busier one holds at least its busiest load.
pub spec fn Roster.is_unavoidable(
  self,
  group: Bottleneck<Task, Worker>,
  groups: [Bottleneck<Task, Worker>],
) -> Bool {
  opaque
  every other: Map<Task, Worker> {
    if @could_assign(other) {
      any worker: Worker {
        group.is_shared_by(groups, worker) and @load_under(other, worker) >= group.busiest_load
      }
    }
  }
}

// It counts the tasks that its workers hold. Its skills have just those that aren't begun.
pub spec fn Roster.has_its_tasks(self, group: Bottleneck<Task, Worker>) -> Bool {
  opaque
  group.task_count == @tasks().count(task => is_among(@holder(task), group.workers))
    and every task: Task {
      (is_among(@holder(task), group.workers) and @begun_by(task) is none)
        == any skill in group.skills { skill.tasks.has(task) }
    }
}

// Its begun tasks are just those that its workers have begun.
pub spec fn Roster.has_its_begun_tasks(self, group: Bottleneck<Task, Worker>) -> Bool {
  opaque
  every task: Task {
    group.begun_tasks.has(task) == is_among(@begun_by(task), group.workers)
  }
}

// Each skill has the workers whom its tasks list, each under the right heading.
pub spec fn Roster.has_true_skills(
  self,
  group: Bottleneck<Task, Worker>,
  groups: [Bottleneck<Task, Worker>],
) -> Bool {
  opaque
  every skill in group.skills {
    @is_listed_by_its_tasks(skill)
      and (every worker in skill.workers { group.workers.has(worker) })
      and (every worker in skill.busier_workers { group.is_outdone_by(groups, worker) })
      and every worker in skill.absent_workers { not @has_worker(worker) }
  }
}

pub spec fn Roster.is_listed_by_its_tasks(self, skill: ScarceSkill<Task, Worker>) -> Bool {
  not skill.tasks.is_empty() and every task in skill.tasks {
    every worker: Worker { @lists(task, worker) == skill.has(worker) }
  }
}

pub spec fn ScarceSkill.has<Task, Worker: Equal>(self, worker: Worker) -> Bool {
  @workers.has(worker) or @busier_workers.has(worker) or @absent_workers.has(worker)
}

// The rest is for the steps of the proofs.

spec fn Registry.describes(self, bottleneck: Bottleneck<Task, Worker>, group: Group) -> Bool {
  @stand_for(group.workers, bottleneck.workers)
    and bottleneck.workers.all_distinct(worker => worker)
    and bottleneck.busiest_load == group.peak
}

spec fn Registry.describes_all(
  self,
  bottlenecks: [Bottleneck<Task, Worker>],
  groups: [Group],
) -> Bool {
  bottlenecks.size == groups.size and every at, group in groups {
    @describes(bottlenecks[at], group)
      and @describes_tasks(bottlenecks[at], group)
      and @describes_begun_tasks(bottlenecks[at], group)
  }
}

spec fn Registry.describes_tasks(self, bottleneck: Bottleneck<Task, Worker>, group: Group) -> Bool {
  opaque
  bottleneck.task_count
      == @balancer.board.holdings.places.count(held => is_among(held?.worker, group.workers))
    and @describes_skills(bottleneck.skills, group)
}

spec fn Registry.describes_skills(self, skills: [ScarceSkill<Task, Worker>], group: Group) -> Bool {
  (every skill in skills {
    not skill.tasks.is_empty() and any id in group.skills { @describes_skill_of(skill, id, group) }
  }) and every id in group.skills { @accounts_for(skills, id, group) }
}

// One of the engine's skills is among these, unless all of its tasks are begun.
spec fn Registry.accounts_for(
  self,
  skills: [ScarceSkill<Task, Worker>],
  id: SkillId,
  group: Group,
) -> Bool {
  @is_all_begun(id) or any skill in skills { @describes_skill_of(skill, id, group) }
}

spec fn Registry.is_all_begun(self, id: SkillId) -> Bool {
  opaque
  every task: Task {
    if @task_ids.find(task) is some(known) and @balancer.board.skills.of_task[known] == id {
      @balancer.begun.has(known)
    }
  }
}

spec fn Registry.describes_begun_tasks(
  self,
  bottleneck: Bottleneck<Task, Worker>,
  group: Group,
) -> Bool {
  opaque
  every task: Task {
    bottleneck.begun_tasks.has(task)
      == (@task_ids.find(task) is some(id)
        and is_among(@balancer.begun.worker_of(id), group.workers))
  }
}

spec fn Registry.describes_skill_of(
  self,
  skill: ScarceSkill<Task, Worker>,
  id: SkillId,
  group: Group,
) -> Bool {
  opaque
  @describes_skill(skill, id) and every worker: Worker {
    if @worker_ids.find(worker) is some(known) and @balancer.board.knows(known, id) {
      skill.workers.has(worker) == group.workers.has(known)
    }
  }
}

spec fn Registry.describes_skill(self, skill: ScarceSkill<Task, Worker>, id: SkillId) -> Bool {
  id < @balancer.board.skills.all.size
    and (every task: Task {
      skill.tasks.has(task)
        == (@task_ids.find(task) is some(known)
          and @balancer.board.skills.all[id].tasks.ids.has(known)
          and not @balancer.begun.has(known))
    })
    and (every worker: Worker {
      skill.has(worker)
        == (@worker_ids.find(worker) is some(known) and @balancer.board.knows(known, id))
    })
    and (every worker in skill.busier_workers {
      @is_present(worker) and not skill.workers.has(worker)
    })
    and every worker in skill.absent_workers { not @is_present(worker) }
}
