// Describes the engine's overloaded groups in a caller's names.

part of fairloads

fn Registry.describe_group(self, group: Group) -> Bottleneck<Task, Worker> {
  proved require group.is_level(@balancer.board) and group.has_its_skills(@balancer.board)
  claim @describes(result, group) and @describes_tasks(result, group)

  prove every id in group.skills {
    id < @balancer.board.skills.all.size and not @balancer.board.skills.all[id].workers.is_empty()
  } by {
    holders_are_lowest(@balancer.board, id)
  }

  members = Set.of(group.workers)
  var skills = List<ScarceSkill<Task, Worker>>()
  for at in 0..group.skills.size {
    invariant skills.size == at
    invariant every done, skill in skills {
      @describes_skill_of(skill, group.skills.key_at(done), group)
    }

    skills.push(@describe_skill(group.skills.key_at(at), members))
  }

  skills.sort_by(skill => -F64(skill.tasks.size) / F64(skill.workers.size))
  ids = group.workers.sorted()
  proof permutation_distinct(ids, group.workers, id => id)
  Bottleneck {
    workers: @worker_keys(ids),
    task_count: group.task_count(@board()),
    busiest_load: group.peak,
    skills,
  }
}

fn Registry.describe_skill(self, id: SkillId, members: Set<WorkerId>) -> ScarceSkill<Task, Worker> {
  proved require id < @balancer.board.skills.all.size
    and not @balancer.board.skills.all[id].workers.is_empty()
  claim @describes_skill(result, id)
  claim every worker: Worker {
    if @worker_ids.find(worker) is some(known) and @balancer.board.knows(known, id) {
      result.workers.has(worker) == members.has(known)
    }
  }

  board = @board()
  skill = board.skills.all[id]
  prove every task in skill.tasks { board.skills.lists(task, skill.workers[0]) }
  prove every task in skill.tasks { @task_ids.owner(task) is not none }
  prove every worker in skill.workers { board.skills.lists(skill.tasks.key_at(0), worker) }
  prove every worker in skill.workers { @worker_ids.owner(worker) is not none }

  outsiders = skill.workers.filter(worker => not members.has(worker))
  ScarceSkill {
    tasks: @task_keys(skill.tasks.keys()),
    workers: @worker_keys(skill.workers.filter(worker => members.has(worker))),
    busier_workers: @worker_keys(outsiders.filter(worker => board.is_present(worker))),
    absent_workers: @worker_keys(outsiders.filter(worker => not board.is_present(worker))),
  }
}
