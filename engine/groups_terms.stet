// The terms that the claims of groups.stet use, and the lemmas that prove them.

part of groups

// A UnionFind only takes numbers of 32 bits.
pub spec fn can_survey(board: Board) -> Bool {
  board.is_balanced() and board.levels.size <= 1 << 32
}

pub spec fn are_overloaded_groups(board: Board, groups: [Group]) -> Bool {
  (every group in groups {
    group.is_level(board)
      and group.has_its_skills(board)
      and group.is_confined(board, groups)
      and is_overload(board, group.peak)
  })
    and are_apart(groups)
    and every worker: WorkerId {
      if board.level(worker) is not none and is_overload(board, board.load(worker)) {
        any group in groups { group.workers.has(worker) }
      }
    }
}

// Each of a group's workers holds its peak or one fewer, and at least one holds the peak.
pub spec fn Group.is_level(self, board: Board) -> Bool {
  @workers.all_distinct(worker => worker)
    and (every worker in @workers {
      board.level(worker) is not none and @peak - 1 <= board.load(worker) <= @peak
    })
    and any worker in @workers { board.load(worker) == @peak }
}

pub spec fn Group.has_its_skills(self, board: Board) -> Bool {
  opaque
  every skill: SkillId {
    @skills.has(skill) == any worker in @workers { board.holds(worker, skill) }
  }
}

// Only a group's own workers, or those of one with a higher peak, could take one of its tasks.
pub spec fn Group.is_confined(self, board: Board, groups: [Group]) -> Bool {
  opaque
  every skill in @skills {
    every taker: WorkerId {
      if board.knows(taker, skill) and board.level(taker) is not none {
        @workers.has(taker)
          or any other in groups { other.peak > @peak and other.workers.has(taker) }
      }
    }
  }
}

pub spec fn are_apart(groups: [Group]) -> Bool {
  every later in 0..groups.size {
    every at in 0..later {
      every worker in groups[at].workers { not groups[later].workers.has(worker) }
    }
  }
}

// Whether a load is at least two more than that of someone who is present.
pub spec fn is_overload(board: Board, load: Int) -> Bool {
  any other: WorkerId {
    board.level(other) is not none and board.load(other) + 2 <= load
  }
}

spec fn Survey.root(self, worker: WorkerId) -> Int { @joined.smallest_in_set(worker) }

// Each worker's peak suits their load, and is shared by everyone whom they're joined to.
spec fn Survey.has_true_peaks(self, board: Board) -> Bool {
  every worker: WorkerId {
    if @peaks.get(worker) is some(peak) {
      board.level(worker) is some(level)
        and board.load(worker) <= peak <= level
        and @peaks.get(@root(worker)) == peak
        and @is_joined_to_load(board, worker, peak)
    } else {
      @root(worker) == worker
    }
  }
}

spec fn Survey.is_joined_to_load(self, board: Board, worker: WorkerId, load: Int) -> Bool {
  opaque
  any other, _ in @peaks { @root(other) == @root(worker) and board.load(other) == load }
}

// A task that passed between these workers would stay in its group, or go to a higher peak.
spec fn Survey.allows(self, giver: WorkerId, taker: WorkerId) -> Bool {
  @peaks.get(giver) is some(peak)
    and @peaks.get(taker) is some(other_peak)
    and (other_peak > peak or @root(taker) == @root(giver))
}

spec fn Survey.has_covered(self, board: Board, skill: SkillId) -> Bool {
  opaque
  every giver: WorkerId {
    every taker: WorkerId {
      if board.holds(giver, skill)
          and board.knows(taker, skill)
          and board.level(taker) is not none {
        @allows(giver, taker)
      }
    }
  }
}

spec fn Survey.is_sound(self, board: Board) -> Bool {
  @has_true_peaks(board) and every skill in @seen_skills { @has_covered(board, skill) }
}

// It has seen every skill that a worker holds.
spec fn Survey.has_left(self, board: Board, worker: WorkerId) -> Bool {
  every skill: SkillId {
    if board.holds(worker, skill) { @seen_skills.has(skill) }
  }
}

spec fn Survey.is_complete(self, board: Board) -> Bool {
  @is_sound(board)
    and @pending.is_empty()
    and every worker, _ in @peaks { @has_left(board, worker) }
}

// It has given out no peak that's lower than this, and has missed no load that's higher.
spec fn Survey.has_come_down_to(self, board: Board, peak: Int) -> Bool {
  every worker: WorkerId {
    if @peaks.get(worker) is some(other) {
      other >= peak
    } else {
      board.level(worker) is none or board.load(worker) <= peak
    }
  }
}

// It has forgotten nothing, and each worker that it has reached since is pending at this peak.
spec fn Survey.extends(self, before: Survey, peak: Size) -> Bool {
  @keeps_peaks(before, peak)
    and (every worker: WorkerId {
      @pending.has(worker)
        == (before.pending.has(worker) or (@peaks.has(worker) and not before.peaks.has(worker)))
    })
    and @pending.size - @peaks.size == before.pending.size - before.peaks.size
    and every skill in before.seen_skills { @seen_skills.has(skill) }
}

// Each worker has the peak that they had, or else this one or none.
spec fn Survey.keeps_peaks(self, before: Survey, peak: Size) -> Bool {
  every worker: WorkerId {
    @peaks.get(worker) == before.peaks.get(worker)
      or (not before.peaks.has(worker) and @peaks.get(worker) == peak)
  }
}

// Any two workers who were joined still are.
spec fn Survey.keeps_joins(self, before: Survey) -> Bool {
  every a: WorkerId {
    every b: WorkerId {
      if before.root(a) == before.root(b) { @root(a) == @root(b) }
    }
  }
}

// It's part of the way through giving out one peak.
spec fn Survey.is_under_way(self, board: Board, peak: Size) -> Bool {
  @is_sound(board)
    and @has_come_down_to(board, peak)
    and every worker, other in @peaks { other == peak or @has_left(board, worker) }
}

// The groups have the workers that are done, each under their root.
spec fn Survey.is_sorted_into(self, board: Board, groups: Map<WorkerId, Group>, done: Int) -> Bool {
  (every root, group in groups {
    @peaks.get(root) == group.peak
      and group.has_its_skills(board)
      and not group.workers.is_empty()
      and group.workers.all_distinct(worker => worker)
      and every worker in group.workers {
        @peaks.position(worker) is some(at) and at < done and @root(worker) == root
      }
  })
    and every worker, _ in @peaks {
      if @peaks.position(worker) is some(at) and at < done {
        groups.get(@root(worker)) is some(group) and group.workers.has(worker)
      }
    }
}

// A group holds just the tasks of its skills.
pub proof fn holds_all_of_its_skills(board: Board, groups: [Group], at: Size, task: TaskId) {
  require board.is_balanced() and are_overloaded_groups(board, groups)
  require at < groups.size and task < board.holdings.places.size
  claim is_among(board.holdings.places[task]?.worker, groups[at].workers)
    == (board.skills.of_task[task] is some(skill) and groups[at].skills.has(skill))

  group = groups[at]
  if board.skills.of_task[task] is some(skill) and group.skills.has(skill) {
    holders_are_lowest(board, skill)
    if board.holdings.places[task] is some(place) {
      prove board.holds(place.worker, skill)

      // If a busier group held it, then the two could pass tasks both ways.
      prove every other_at in 0..groups.size {
        if groups[other_at].workers.has(place.worker) { groups[other_at].peak <= group.peak }
      } by {
        shares_only_with_busier(board, groups, other_at, at, place.worker, skill)
      }
    }
  }
}

// If one group's worker holds a skill that another group has too, then that one is no less busy.
proof fn shares_only_with_busier(
  board: Board,
  groups: [Group],
  first: Size,
  second: Size,
  holder: WorkerId,
  skill: SkillId,
) {
  require board.is_ordered() and are_overloaded_groups(board, groups)
  require first < groups.size and second < groups.size
  require groups[first].workers.has(holder) and board.holds(holder, skill)
  require groups[second].skills.has(skill)
  claim groups[first].peak <= groups[second].peak

  holders_are_lowest(board, skill)
  unfold groups[first].is_confined(board, groups)
  prove groups[first].skills.has(skill)
  if groups[second].workers.first_where(worker => board.holds(worker, skill)) is some(member) {
    prove every at in 0..second { not groups[at].workers.has(member) }
    prove every at in second + 1..groups.size { not groups[at].workers.has(member) }
  }
}

pub proof fn holders_are_lowest(board: Board, skill: SkillId) {
  require board.is_ordered()
  claim every holder: WorkerId {
    if board.holds(holder, skill) { board.is_lowest(holder, skill) }
  }
}

proof fn Survey.group_is_level(self, board: Board, groups: Map<WorkerId, Group>, root: WorkerId) {
  require board.is_balanced() and @has_true_peaks(board)
  require @is_sorted_into(board, groups, @peaks.size) and groups.has(root)
  claim groups[root].is_level(board)

  group = groups[root]
  prove @is_joined_to_load(board, group.workers[0], group.peak)
}

proof fn Survey.group_is_confined(
  self,
  board: Board,
  groups: Map<WorkerId, Group>,
  root: WorkerId,
  listed: [Group],
) {
  require @is_complete(board) and @is_sorted_into(board, groups, @peaks.size) and groups.has(root)
  require every _, group in groups {
    any other in listed { identical(other, group) }
  }

  claim groups[root].is_confined(board, listed)

  group = groups[root]
  prove every taker, peak in @peaks {
    groups.get(@root(taker)) is some(own) and own.peak == peak and own.workers.has(taker)
  }

  prove every taker, peak in @peaks {
    any other in listed { other.peak == peak and other.workers.has(taker) }
  }

  prove every worker in group.workers { @peaks.get(worker) == group.peak and @root(worker) == root }
  unfold group.has_its_skills(board)
  prove every worker in group.workers { @has_left(board, worker) }
  prove every skill in group.skills { @seen_skills.has(skill) }
  prove every skill in group.skills {
    every taker: WorkerId {
      if board.knows(taker, skill) and board.level(taker) is not none {
        @peaks.get(taker) is some(peak) and (peak > group.peak or @root(taker) == root)
      }
    }
  }
}

proof fn loads_add_up(board: Board, workers: [WorkerId]) {
  require workers.all_distinct(worker => worker)
  claim workers.sum(worker => board.load(worker))
    == board.holdings.places.count(held => is_among(held?.worker, workers))

  shares_add_up(board.holdings.places, workers, held => held?.worker)
}
