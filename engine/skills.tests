fn three_of_each() -> Skills {
  var skills = Skills.new()
  for _ in 0..3 {
    skills.push_task()
    skills.push_worker()
  }

  skills
}

test "tasks that list the same workers share a skill" {
  var skills = three_of_each()
  skills.set_eligible(0, [0, 1])
  skills.set_eligible(1, [1, 2])
  skills.set_eligible(2, [0, 1])
  expect skills.of_task[0] == skills.of_task[2] and skills.of_task[0] != skills.of_task[1]
  expect skills.of_worker.map(known => known.ids.size) == [1, 2, 1]
  expect skills.eligible(1) == [1, 2]
}

test "a skill is forgotten with its last task, and its number is used again" {
  var skills = three_of_each()
  skills.set_eligible(0, [0, 1])
  skills.set_eligible(0, [])
  expect skills.eligible(0).is_empty() and skills.of_worker.all(known => known.ids.is_empty())

  skills.set_eligible(1, [2])
  expect skills.all.size == 1
  skills.set_eligible(2, [0, 1])
  expect skills.eligible(1) == [2] and skills.eligible(2) == [0, 1]
}
