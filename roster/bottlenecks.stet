// Describes the engine's overloaded groups in a caller's names.

part of fairloads

fn Registry.describe_group(self, group: Group) -> Bottleneck<Task, Worker> {
  proved require group.is_level(@balancer.board) and group.has_its_skills(@balancer.board)
  claim @describes(result, group) and @describes_tasks(result, group)
  claim @describes_begun_tasks(result, group)

  ids = group.workers.sorted()
  proof permutation_distinct(ids, group.workers, id => id)
  Bottleneck {
    workers: @worker_keys(ids),
    task_count: group.task_count(@board()),
    busiest_load: group.peak,
    skills: @scarce_skills(group),
    begun_tasks: @tasks_begun_by(ids),
  }
}

fn Registry.tasks_begun_by(self, workers: [WorkerId]) -> List<Task> {
  proved require every worker in workers { worker < @balancer.board.levels.size }
  claim every task: Task {
    result.has(task)
      == (@task_ids.find(task) is some(id) and is_among(@balancer.begun.worker_of(id), workers))
  }

  var ids = List<TaskId>()
  for at, worker in workers {
    invariant every id: TaskId {
      ids.has(id) == is_among(@balancer.begun.worker_of(id), workers[..at])
    }

    ids.append(@balancer.begun_tasks_of(worker))
  }

  @task_keys(ids)
}

// Those of a group's skills that have a task that isn't begun, scarcest first.
fn Registry.scarce_skills(self, group: Group) -> List<ScarceSkill<Task, Worker>> {
  proved require group.has_its_skills(@balancer.board)
  claim @describes_skills(result, group)

  prove every id in group.skills {
    id < @balancer.board.skills.all.size and not @balancer.board.skills.all[id].workers.is_empty()
  } by {
    holders_are_lowest(@balancer.board, id)
  }

  members = Set.of(group.workers)
  var skills = List<ScarceSkill<Task, Worker>>()
  for at in 0..group.skills.size {
    invariant every skill in skills {
      not skill.tasks.is_empty()
        and any id in group.skills { @describes_skill_of(skill, id, group) }
    }

    invariant every done in 0..at { @accounts_for(skills, group.skills.key_at(done), group) }

    id = group.skills.key_at(at)
    skill = @describe_skill(id, members)
    prove @describes_skill_of(skill, id, group)
    prove if skill.tasks.is_empty() { @is_all_begun(id) }
    if not skill.tasks.is_empty() { skills.push(skill) }
  }

  skills.sort_by(skill => -F64(skill.tasks.size) / F64(skill.workers.size))
  skills
}

// This leaves out the begun tasks, which share a skill with any that really list just their worker.
fn Registry.describe_skill(self, id: SkillId, members: Set<WorkerId>) -> ScarceSkill<Task, Worker> {
  proved require id < @balancer.board.skills.all.size
    and not @balancer.board.skills.all[id].workers.is_empty()
  claim @describes_skill(result, id)
  claim every worker: Worker {
    if @worker_ids.find(worker) is some(known) and @balancer.board.knows(known, id) {
      result.workers.has(worker) == members.has(known)
    }
  }

  board = @board()
  skill = board.skills.get(id)
  proof @skill_has_names(id)
  (insiders, busier, absent) = divide(board, skill.workers, members)
  ScarceSkill {
    tasks: @task_keys(skill.tasks.ids.keys().filter(task => not @balancer.begun.has(task))),
    workers: @worker_keys(insiders),
    busier_workers: @worker_keys(busier),
    absent_workers: @worker_keys(absent),
  }
}

// Sorts workers into a group's members, the others who are present, and those who are absent.
fn divide(
  board: Board,
  workers: [WorkerId],
  members: Set<WorkerId>,
) -> (List<WorkerId>, List<WorkerId>, List<WorkerId>) {
  proved require every worker in workers { worker < board.levels.size }
  claim every worker: WorkerId {
    is_outsider = workers.has(worker) and not members.has(worker)
    result.0.has(worker) == (workers.has(worker) and members.has(worker))
      and result.1.has(worker) == (is_outsider and board.level(worker) is not none)
      and result.2.has(worker) == (is_outsider and board.level(worker) is none)
  }

  outsiders = workers.filter(worker => not members.has(worker))
  (
    workers.filter(worker => members.has(worker)),
    outsiders.filter(worker => board.levels[worker] is not none),
    outsiders.filter(worker => board.levels[worker] is none),
  )
}
