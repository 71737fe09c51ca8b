// The terms that claims about bottlenecks use.

part of fairloads

// Each group is overloaded and can't be relieved, and everyone who is overloaded is in just one.
pub spec fn Roster.has_bottlenecks(self, groups: [Bottleneck<Task, Worker>]) -> Bool {
  (every group in groups {
    @is_level(group)
      and @is_overload(group.busiest_load)
      and @is_confined(group, groups)
      and @is_unavoidable(group, groups)
  })
    and (every worker: Worker {
      if @has_worker(worker) and @is_overload(@load(worker)) {
        any group in groups { group.workers.has(worker) }
      }
    })
    and every later in 0..groups.size {
      every at in 0..later {
        every worker in groups[at].workers { not groups[later].workers.has(worker) }
      }
    }
}

// Whether a load is at least two more than that of some worker in the roster.
pub spec fn Roster.is_overload(self, load: Int) -> Bool {
  any worker: Worker { @has_worker(worker) and @load(worker) + 2 <= load }
}

// Each of its workers holds its busiest load or one fewer, and at least one holds that many.
pub spec fn Roster.is_level(self, group: Bottleneck<Task, Worker>) -> Bool {
  group.workers.all_distinct(worker => worker)
    and (every worker in group.workers {
      @has_worker(worker) and group.busiest_load - 1 <= @load(worker) <= group.busiest_load
    })
    and any worker in group.workers { @load(worker) == group.busiest_load }
}

// Whether a worker is in this bottleneck, or in one that's busier.
pub spec fn Bottleneck.is_shared_by<Task, Worker: Equal>(
  self,
  groups: [Bottleneck<Task, Worker>],
  worker: Worker?,
) -> Bool {
  worker is some(name) and (@workers.has(name) or @is_outdone_by(groups, name))
}

pub spec fn Bottleneck.is_outdone_by<Task, Worker: Equal>(
  self,
  groups: [Bottleneck<Task, Worker>],
  worker: Worker,
) -> Bool {
  any other in groups {
    other.busiest_load > @busiest_load and other.workers.has(worker)
  }
}

// Nobody else may do its tasks, except the workers of a busier bottleneck.
pub spec fn Roster.is_confined(
  self,
  group: Bottleneck<Task, Worker>,
  groups: [Bottleneck<Task, Worker>],
) -> Bool {
  opaque
  every from in group.workers {
    every to: Worker {
      if @can_hand_off(from, to) { group.is_shared_by(groups, to) }
    }
  }
}

// In every assignment, someone in this bottleneck or a busier one holds at least its busiest load.
pub spec fn Roster.is_unavoidable(
  self,
  group: Bottleneck<Task, Worker>,
  groups: [Bottleneck<Task, Worker>],
) -> Bool {
  opaque
  every other: Map<Task, Worker> {
    if @could_assign(other) {
      any worker: Worker {
        group.is_shared_by(groups, worker) and @load_under(other, worker) >= group.busiest_load
      }
    }
  }
}

// The rest is for the steps of the proofs.

spec fn Registry.describes(self, bottleneck: Bottleneck<Task, Worker>, group: Group) -> Bool {
  @stand_for(group.workers, bottleneck.workers)
    and bottleneck.workers.all_distinct(worker => worker)
    and bottleneck.busiest_load == group.peak
}

spec fn Registry.describes_all(
  self,
  bottlenecks: [Bottleneck<Task, Worker>],
  groups: [Group],
) -> Bool {
  bottlenecks.size == groups.size
    and every at, group in groups { @describes(bottlenecks[at], group) }
}
