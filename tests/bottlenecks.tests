// Checks a report of bottlenecks against the model.

import fairloads { Bottleneck }
import ./model { Assignment, Model, load }

type Group = Bottleneck<Int, Int>

pub fn check_bottlenecks(groups: [Group], expected: Model, assignment: Assignment) {
  expect groups.map(group => -group.busiest_load).is_sorted()
  members = groups.flat_map(group => group.workers)
  expect Set.of(members).size == members.size

  // Every imbalance is reported, and nothing else is.
  lightest = expected.workers.map(worker => load(assignment, worker)).min() else 0
  expect expected.workers.all(
    worker => members.has(worker) or load(assignment, worker) < lightest + 2
  )
  expect groups.all(group => group.busiest_load >= lightest + 2)

  for group in groups {
    check_counts(group, expected, assignment)
    check_order(group)
    check_joined(group)
    busier = groups.filter(other => other.busiest_load > group.busiest_load)
    check_skills(group, busier.flat_map(other => other.workers), expected)
  }
}

fn check_counts(group: Group, expected: Model, assignment: Assignment) {
  held = assignment.filter((_, worker) => group.workers.has(worker)).keys().sorted()
  expect group.skills.flat_map(skill => skill.tasks).sorted()
    == held.filter(task => not expected.begun.has(task))
  expect group.begun_tasks.sorted() == held.filter(task => expected.begun.has(task))
  expect group.task_count == held.size
  expect group.busiest_load == held.size.ceil_div(group.workers.size)
  expect group.workers.all(worker => 0 <= group.busiest_load - load(assignment, worker) <= 1)
}

// The skills with the most tasks for each worker come first.
fn check_order(group: Group) {
  for at in 1..group.skills.size {
    (first, second) = (group.skills[at - 1], group.skills[at])
    expect first.tasks.size * second.workers.size >= second.tasks.size * first.workers.size
  }
}

// A group couldn't be split in two without parting workers who share one of its tasks.
fn check_joined(group: Group) {
  var joined = Set.of([group.workers[0]])
  for _ in group.workers {
    for skill in group.skills {
      if skill.workers.any(worker => joined.has(worker)) { joined.extend(skill.workers) }
    }
  }

  expect joined == Set.of(group.workers)
}

fn check_skills(group: Group, busier: [Int], expected: Model) {
  for skill in group.skills {
    expect skill.workers.all(worker => group.workers.has(worker))
    expect skill.busier_workers.all(worker => busier.has(worker))
    expect skill.absent_workers.all(worker => not expected.workers.has(worker))
    listed = Set.of(skill.workers + skill.busier_workers + skill.absent_workers)
    expect listed.size == skill.workers.size + skill.busier_workers.size + skill.absent_workers.size
    alike =
      expected.tasks.filter((task, workers) => workers == listed and not expected.begun.has(task))
    expect skill.tasks.sorted() == alike.keys().sorted() and not skill.tasks.is_empty()
  }
}

// Each group's workers and tasks, in a form that ignores their order.
pub fn summary(groups: [Group]) -> Map<List<Int>, (List<Int>, List<Int>)> {
  Map.of(
    groups,
    group => (
      group.workers.sorted(),
      (group.skills.flat_map(skill => skill.tasks).sorted(), group.begun_tasks.sorted()),
    ),
  )
}
