// Ending a cover in the way that README.md advises.

import fairloads { Handoff, Refusal, Roster }
import random
import ./desks { Desk, begun_tasks_of, list_of, names, report }

// test/readme.sh checks that README.md has this same function.
fn end_cover(
  edit desk: Roster<Text, Text>,
  stand_in: Text,
  returner: Text,
) -> List<Handoff<Text, Text>> {
  begun = desk.begun_tasks_of(stand_in) else fail Refusal<Text, Text>.unknown_worker(stand_in)
  resumed = begun.filter(task => desk.eligible(task) is some(workers) and workers.has(returner))
  var handoffs = desk.add_worker(returner)
  handoffs += desk.remove_worker(stand_in)
  handoffs + desk.begin_tasks(resumed.map(task => (task, returner)))
}

test "a stand-in doesn't carry one worker's tasks to the next whom they cover" {
  var desk = Desk.new(["Ann", "Bo"])
  for task in ["a", "b", "c", "d"] { _ = desk.add_task(task, ["Ann"]) }
  for worker in ["Ann", "Bo"] {
    _ = desk.replace_worker(worker, "Di")
    _ = end_cover(edit desk, "Di", worker)
  }

  expect desk.loads() == Map.of_pairs([("Ann", 4), ("Bo", 0)])
  expect list_of(desk, each("a", "b", "c", "d")) == "Ann Di"
  expect report(desk) == ["Ann: 4 tasks, busiest 4, begun [], skills [a b c d]"]
}

test "a worker who comes back resumes their own work, and not the stand-in's" {
  var desk = Desk.new(["Ann"])
  _ = desk.add_task("a", ["Ann"])
  _ = desk.begin_task("a", "Ann")
  _ = desk.replace_worker("Ann", "Di")
  _ = desk.add_task("Thai", ["Di"])
  _ = desk.begin_task("Thai", "Di")

  _ = end_cover(edit desk, "Di", "Ann")
  expect desk.worker_of("a") == "Ann" and begun_tasks_of(desk, "Ann") == "a"
  expect list_of(desk, "Thai") == "Di" and not desk.is_begun("Thai") and desk.waiting() == ["Thai"]
}

const staff: List<Text> = ["Ann", "Bo", "Cy", "Di", "Ed"]

// Adds a few tasks that may list anyone, and has some of them begun.
fn add_work(edit desk: Desk, edit tasks: List<Text>, edit rng: random.Rng) {
  for _ in 0..rng.below(8) {
    task = "task {tasks.size}"
    listed = staff.filter(_ => rng.below(3) == 0)
    tasks.push(task)
    _ = desk.add_task(task, listed)
    if rng.choice(listed) is some(worker) and desk.has_worker(worker) {
      _ = desk.begin_task(task, worker)
    }
  }
}

fn beginner_of(desk: Desk, task: Text) -> Text? {
  if desk.is_begun(task) { desk.worker_of(task) } else { none }
}

test "the end of any cover changes no list, and passes on just the returner's work" (seed: u64) {
  var rng = random.new(seed), desk = Desk.new(staff[..3]), tasks = List<Text>()
  for _ in 0..4 {
    (returner, stand_in) = (staff[rng.below(3)], staff[3 + rng.below(2)])
    add_work(edit desk, edit tasks, edit rng)
    _ = desk.replace_worker(returner, stand_in)
    add_work(edit desk, edit tasks, edit rng)

    before = copy desk
    var assignment = desk.assignment()
    for handoff in end_cover(edit desk, stand_in, returner) {
      expect assignment.swap_remove(handoff.task) == handoff.from
      if handoff.to is some(worker) { assignment[handoff.task] = worker }
    }

    expect assignment == desk.assignment() and names(desk.loads().keys()) == "Ann Bo Cy"
    for task in tasks {
      expect list_of(desk, task) == list_of(before, task)
      if beginner_of(before, task) != stand_in {
        expect beginner_of(desk, task) == beginner_of(before, task)
      } else if list_of(before, task).contains(returner) {
        expect beginner_of(desk, task) == returner
      } else {
        expect not desk.is_begun(task)
      }
    }
  }
}
