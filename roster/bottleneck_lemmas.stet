// The lemmas that prove the claims of `Roster.bottlenecks`.

part of fairloads

proof fn Roster.described_are_bottlenecks(
  self,
  described: [Bottleneck<Task, Worker>],
  groups: [Group],
) {
  require are_overloaded_groups(@registry.balancer.board, groups)
  require @registry.describes_all(described, groups)
  claim @has_bottlenecks(described)

  prove every at in 0..described.size { @is_level(described[at]) } by {
    @described_is_level(described[at], groups[at])
  }

  // A load is an overload by name just when it is by number.
  prove every at in 0..described.size { @is_overload(described[at].busiest_load) } by {
    @overloads_agree(described[at].busiest_load)
  }

  prove every at in 0..described.size { @is_confined(described[at], described) } by {
    @described_is_confined(described, groups, at)
  }

  prove every at in 0..described.size { @has_its_tasks(described[at]) } by {
    @described_has_its_tasks(described[at], groups, at)
  }

  prove every at in 0..described.size { @has_its_begun_tasks(described[at]) } by {
    @described_has_its_begun_tasks(described[at], groups[at])
  }

  prove every at in 0..described.size { @has_true_skills(described[at], described) } by {
    @described_has_true_skills(described, groups, at)
  }

  prove every group in described { @is_unavoidable(group, described) } by {
    @confined_is_unavoidable(group, described)
  }

  prove every worker: Worker {
    if @has_worker(worker) and @is_overload(@load(worker)) {
      any group in described { group.workers.has(worker) }
    }
  } by {
    @loads_agree(worker)
    @overloads_agree(@load(worker))
  }

  @registry.described_are_apart(described, groups)
}

proof fn Registry.described_are_apart(
  self,
  described: [Bottleneck<Task, Worker>],
  groups: [Group],
) {
  require @describes_all(described, groups) and are_apart(groups)
  claim every later in 0..described.size {
    every at in 0..later {
      every worker in described[at].workers { not described[later].workers.has(worker) }
    }
  }
}

proof fn Roster.all_loads_agree(self) {
  claim every id: WorkerId {
    if @registry.worker_ids.owner(id) is some(worker) {
      @load(worker) == @registry.balancer.board.load(id)
    }
  } by {
    if @registry.worker_ids.owner(id) is some(worker) { @loads_agree(worker) }
  }
}

proof fn Roster.overloads_agree(self, load: Int) {
  claim @is_overload(load) == is_overload(@registry.balancer.board, load)

  @all_loads_agree()
  prove every id: WorkerId {
    if @registry.balancer.board.level(id) is not none {
      @registry.worker_ids.owner(id) is some(worker) and @has_worker(worker)
    }
  }
}

proof fn Roster.described_is_level(self, bottleneck: Bottleneck<Task, Worker>, group: Group) {
  require @registry.describes(bottleneck, group) and group.is_level(@registry.balancer.board)
  claim @is_level(bottleneck)

  @all_loads_agree()
}

proof fn Roster.described_is_confined(
  self,
  bottlenecks: [Bottleneck<Task, Worker>],
  groups: [Group],
  at: Size,
) {
  require @registry.describes_all(bottlenecks, groups) and at < groups.size
  require groups[at].has_its_skills(@registry.balancer.board)
  require groups[at].is_confined(@registry.balancer.board, groups)
  claim @is_confined(bottlenecks[at], bottlenecks)

  prove every from in bottlenecks[at].workers {
    every to: Worker {
      if @can_hand_off(from, to) { bottlenecks[at].is_shared_by(bottlenecks, to) }
    }
  } by {
    @can_hand_off_by_number(from, to)
    if @registry.worker_ids.find(to) is some(taker) {
      prove any skill in groups[at].skills { @registry.balancer.board.knows(taker, skill) }
      prove groups[at].workers.has(taker)
        or any other in groups { other.peak > groups[at].peak and other.workers.has(taker) }
    }
  }
}

proof fn Roster.described_has_its_tasks(
  self,
  bottleneck: Bottleneck<Task, Worker>,
  groups: [Group],
  at: Size,
) {
  require are_overloaded_groups(@registry.balancer.board, groups) and at < groups.size
  require @registry.describes(bottleneck, groups[at])
  require @registry.describes_tasks(bottleneck, groups[at])
  claim @has_its_tasks(bottleneck)

  (board, group) = (@registry.balancer.board, groups[at])
  prove every id in 0..board.holdings.places.size {
    is_among(board.holdings.places[id]?.worker, group.workers)
      == (board.skills.of_task[id] is some(skill) and group.skills.has(skill))
  } by {
    holds_all_of_its_skills(board, groups, at, id)
  }

  unfold @registry.describes_tasks(bottleneck, group)
  unfold @has_its_tasks(bottleneck)
  count_slots(@registry.task_ids.keys, task => is_among(@holder(task), bottleneck.workers))
  count_in_step(
    @registry.task_ids.keys,
    board.holdings.places,
    slot => slot is some(task) and is_among(@holder(task), bottleneck.workers),
    held => is_among(held?.worker, group.workers),
  )

  prove every task: Task {
    (is_among(@holder(task), bottleneck.workers) and @begun_by(task) is none)
      == any skill in bottleneck.skills { skill.tasks.has(task) }
  } by {
    if @registry.task_ids.find(task) is some(id) {
      prove is_among(@holder(task), bottleneck.workers)
        == is_among(board.holdings.places[id]?.worker, group.workers)
    }

    @registry.skills_have_task(bottleneck, group, task)
  }
}

proof fn Roster.described_has_its_begun_tasks(
  self,
  bottleneck: Bottleneck<Task, Worker>,
  group: Group,
) {
  require @registry.describes(bottleneck, group)
    and @registry.describes_begun_tasks(bottleneck, group)
  claim @has_its_begun_tasks(bottleneck)
}

proof fn Registry.skills_have_task(
  self,
  bottleneck: Bottleneck<Task, Worker>,
  group: Group,
  task: Task,
) {
  require @describes_tasks(bottleneck, group)
  claim (any skill in bottleneck.skills { skill.tasks.has(task) })
    == (@task_ids.find(task) is some(id)
      and @balancer.board.skills.of_task[id] is some(needed)
      and group.skills.has(needed)
      and not @balancer.begun.has(id))

  prove every skill in bottleneck.skills {
    every id in group.skills {
      if @describes_skill_of(skill, id, group) {
        skill.tasks.has(task)
          == (@task_ids.find(task) is some(known)
            and @balancer.board.skills.of_task[known] == id
            and not @balancer.begun.has(known))
      }
    }
  }
}

proof fn Roster.described_has_true_skills(
  self,
  bottlenecks: [Bottleneck<Task, Worker>],
  groups: [Group],
  at: Size,
) {
  require @registry.describes_all(bottlenecks, groups) and at < groups.size
  require groups[at].has_its_skills(@registry.balancer.board)
  require groups[at].is_confined(@registry.balancer.board, groups)
  claim @has_true_skills(bottlenecks[at], bottlenecks)

  (bottleneck, group) = (bottlenecks[at], groups[at])
  prove every skill in bottleneck.skills {
    every id in group.skills {
      if @registry.describes_skill_of(skill, id, group) and not skill.tasks.is_empty() {
        @is_listed_by_its_tasks(skill)
          and (every worker in skill.workers { bottleneck.workers.has(worker) })
          and (every worker in skill.busier_workers {
            bottleneck.is_outdone_by(bottlenecks, worker)
          })
          and every worker in skill.absent_workers { not @has_worker(worker) }
      }
    }
  } by {
    @described_skill_is_listed(skill, id)
    @described_skill_is_shared(bottlenecks, groups, at, skill, id)
  }
}

proof fn Roster.described_skill_is_shared(
  self,
  bottlenecks: [Bottleneck<Task, Worker>],
  groups: [Group],
  at: Size,
  skill: ScarceSkill<Task, Worker>,
  id: SkillId,
) {
  require @registry.describes_all(bottlenecks, groups) and at < groups.size
  require groups[at].is_confined(@registry.balancer.board, groups) and groups[at].skills.has(id)
  require @registry.describes_skill_of(skill, id, groups[at])
  claim every worker in skill.workers { bottlenecks[at].workers.has(worker) }
  claim every worker in skill.busier_workers { bottlenecks[at].is_outdone_by(bottlenecks, worker) }

  unfold @registry.describes_skill_of(skill, id, groups[at])
  unfold groups[at].is_confined(@registry.balancer.board, groups)
  prove every worker in skill.busier_workers {
    @registry.worker_ids.find(worker) is some(known)
      and any other in groups { other.peak > groups[at].peak and other.workers.has(known) }
  }
}

proof fn Roster.described_skill_is_listed(self, skill: ScarceSkill<Task, Worker>, id: SkillId) {
  require @registry.describes_skill(skill, id) and not skill.tasks.is_empty()
  claim @is_listed_by_its_tasks(skill)
}

proof fn Roster.confined_is_unavoidable(
  self,
  group: Bottleneck<Task, Worker>,
  groups: [Bottleneck<Task, Worker>],
) {
  require every each in groups { @is_level(each) and @is_confined(each, groups) }
  require @is_level(group) and @is_confined(group, groups)
  claim @is_unavoidable(group, groups)

  sharers = @sharers(group, groups)
  prove every worker in sharers { @load(worker) >= group.busiest_load - 1 }
  prove every from in sharers {
    every to: Worker {
      if @can_hand_off(from, to) { group.is_shared_by(groups, to) }
    }
  }

  prove every other: Map<Task, Worker> {
    if @could_assign(other) {
      any worker in sharers { @load_under(other, worker) >= group.busiest_load }
    }
  } by {
    @closed_set_stays_busy(sharers, group.busiest_load, other)
  }
}

// The workers of a bottleneck and of those that are busier.
spec fn Roster.sharers(
  self,
  group: Bottleneck<Task, Worker>,
  groups: [Bottleneck<Task, Worker>],
) -> [Worker] {
  opaque

  claim every worker: Worker {
    result.has(worker) == (@registry.remembers(worker) and group.is_shared_by(groups, worker))
  }

  claim result.all_distinct(worker => worker)

  known = @registry.worker_ids.keys.filter_map(slot => slot)
  proof slots_are_distinct(@registry.worker_ids.keys)
  prove every worker: Worker { known.has(worker) == @registry.remembers(worker) }
  known.filter(worker => group.is_shared_by(groups, worker))
}

// If some workers' tasks can go to nobody else, and they hold more than `peak - 1` each on average,
// then one of them holds at least `peak` in any assignment.
proof fn Roster.closed_set_stays_busy(
  self,
  workers: [Worker],
  peak: Int,
  other: Map<Task, Worker>,
) {
  require workers.all_distinct(worker => worker) and @could_assign(other)
  require every from in workers {
    every to: Worker {
      if @can_hand_off(from, to) { workers.has(to) }
    }
  }

  require every worker in workers { @load(worker) >= peak - 1 }
  require any worker in workers { @load(worker) >= peak }
  claim any worker in workers { @load_under(other, worker) >= peak }

  prove every task: Task {
    if is_among(@holder(task), workers) { is_among(other.get(task), workers) }
  } by {
    @tasks_go_to_eligible_workers(task)
    @begun_tasks_are_with_their_workers(task)
  }

  @loads_add_up(workers)
  @loads_under_add_up(other, workers)

  // They keep all of their tasks, so their loads add up to at least as much.
  count_is_less(
    @tasks(),
    task => is_among(@holder(task), workers),
    task => is_among(other.get(task), workers),
  )
  if every worker in workers { @load_under(other, worker) < peak } {
    sum_is_less(workers, worker => @load_under(other, worker), worker => @load(worker))
  }
}

proof fn Roster.loads_add_up(self, workers: [Worker]) {
  require workers.all_distinct(worker => worker)
  claim workers.sum(worker => @load(worker))
    == @tasks().count(task => is_among(@holder(task), workers))

  shares_add_up(@tasks(), workers, task => @holder(task))
}

proof fn Roster.loads_under_add_up(self, other: Map<Task, Worker>, workers: [Worker]) {
  require workers.all_distinct(worker => worker)
  claim workers.sum(worker => @load_under(other, worker))
    == @tasks().count(task => is_among(other.get(task), workers))

  shares_add_up(@tasks(), workers, task => other.get(task))
}
