// Describes the engine's overloaded groups in a caller's names.

part of fairloads

fn Registry.describe_group(self, group: Group) -> Bottleneck<Task, Worker> {
  proved require group.is_level(@balancer.board)
  claim @describes(result, group)

  members = Set.of(group.workers)
  var skills = group.skills.map(skill => @describe_skill(skill, members))
  skills.sort_by(skill => -F64(skill.tasks.size) / F64(skill.workers.size))
  ids = group.workers.sorted()
  proof permutation_distinct(ids, group.workers, id => id)
  Bottleneck {
    workers: @worker_keys(ids),
    task_count: skills.sum(skill => skill.tasks.size),
    busiest_load: group.peak,
    skills,
  }
}

fn Registry.describe_skill(self, id: SkillId, members: Set<WorkerId>) -> ScarceSkill<Task, Worker> {
  board = @board()
  skill = board.skills.all[id]
  outsiders = skill.workers.filter(worker => not members.has(worker))
  ScarceSkill {
    tasks: @task_keys(skill.tasks.keys()),
    workers: @worker_keys(skill.workers.filter(worker => members.has(worker))),
    busier_workers: @worker_keys(outsiders.filter(worker => board.is_present(worker))),
    absent_workers: @worker_keys(outsiders.filter(worker => not board.is_present(worker))),
  }
}
