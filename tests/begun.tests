// Examples of work that has begun.

import ./desks { Desk, described, names, report }

test "a begun task stays with its worker until it's put down" {
  var desk = Desk.new(["Ann"])
  _ = desk.add_task("lease", ["Ann", "Bo"])
  expect desk.begin_task("lease", "Ann").is_empty()
  expect desk.add_worker("Bo").is_empty()
  expect described(desk.add_task("menu", ["Ann"])) == "menu: nobody to Ann"
  expect desk.loads() == Map.of_pairs([("Ann", 2), ("Bo", 0)])
  expect report(desk) == ["Ann: 2 tasks, busiest 2, begun [lease], skills [menu]"]

  expect described(desk.put_down("lease")) == "lease: Ann to Bo"
  expect desk.bottlenecks().is_empty()
}

test "a worker who leaves hands on what they had begun, and their return doesn't begin it again" {
  var desk = Desk.new(["Ann"])
  _ = desk.add_tasks([("a", ["Ann", "Bo"]), ("b", ["Ann"])])
  for task in ["a", "b"] { _ = desk.begin_task(task, "Ann") }
  expect desk.add_worker("Bo").is_empty()
  expect report(desk) == ["Ann: 2 tasks, busiest 2, begun [a b], skills []"]
  expect desk.bottlenecks()[0].skills.is_empty()

  expect described(desk.remove_worker("Ann")) == "a: Ann to Bo, b: Ann to nobody"
  expect described(desk.add_worker("Ann")) == "b: nobody to Ann"
  expect not desk.is_begun("a") and not desk.is_begun("b")
}

test "a begun task's list can change, and it stays begun while that has its worker" {
  var desk = Desk.new(["Ann", "Cy"])
  for task in ["a", "b", "c"] {
    _ = desk.add_task(task, ["Ann"])
    _ = desk.begin_task(task, "Ann")
  }

  expect desk.add_worker("Bo", also_eligible_for: ["a"]).is_empty()
  expect desk.eligible("a") is some(listed) and names(listed) == "Ann Bo"
  expect desk.set_eligible("b", ["Ann", "Cy"]).is_empty() and desk.is_begun("b")
  expect desk.begun_tasks_of("Ann") is some(begun) and names(begun) == "a b c"
  expect described(desk.put_down("a")) == "a: Ann to Bo"

  expect described(desk.set_eligible("c", ["Di"])) == "c: Ann to nobody"
  expect desk.waiting() == ["c"] and not desk.is_begun("c")
  expect desk.put_down("b").is_empty()
  expect described(desk.add_task("d", ["Ann"])) == "b: Ann to Cy, d: nobody to Ann"
}

test "beginning and putting down are refused for the first reason that applies" {
  var desk = Desk.new(["Ann", "Bo"])
  _ = desk.add_tasks([("a", ["Ann"]), ("b", ["Ann", "Di"])])
  _ = desk.begin_task("a", "Ann")

  expect desk.begin_task("z", "Di") fails :unknown_task("z")
  expect desk.begin_task(each("a", "b"), "Di") fails :unknown_worker("Di")
  expect desk.begin_task("a", each("Ann", "Bo")) fails :already_begun("a")
  expect desk.begin_task("b", "Bo") fails :not_eligible("b", "Bo")
  expect desk.put_down("b") fails :not_begun("b")
  expect desk.put_down("z") fails :unknown_task("z")
  expect desk.begin_tasks([("b", "Ann"), ("b", "Ann"), ("z", "Ann")]) fails :already_begun("b")
  expect desk.begin_tasks([("b", "Ann"), ("b", "Bo")]) fails :already_begun("b")
  expect desk.begin_tasks([("b", "Ann"), ("b", "Di")]) fails :unknown_worker("Di")
  expect desk.begin_tasks([]).is_empty()

  expect desk.assignment() == Map.of_pairs([("a", "Ann"), ("b", "Ann")])
  expect desk.is_begun("a") and not desk.is_begun("b") and not desk.is_begun("z")
  expect desk.begun_tasks_of("Di") is none and desk.tasks_of("Di") is none
}

test "bottlenecks are found as if each begun task listed only its worker" {
  var desk = Desk.new(["Ann", "Bo", "Cy"])
  for task in ["a", "b", "c", "d", "e", "f"] { _ = desk.add_task(task, ["Ann", "Bo"]) }
  _ = desk.begin_task("a", "Ann")
  expect report(desk) == ["Ann Bo: 6 tasks, busiest 3, begun [a], skills [b c d e f]"]

  for task in ["b", "c", "d"] { _ = desk.begin_task(task, "Ann") }
  expect report(desk) == [
    "Ann: 4 tasks, busiest 4, begun [a b c d], skills []",
    "Bo: 2 tasks, busiest 2, begun [], skills [e f]",
  ]

  skill = desk.bottlenecks()[1].skills[0]
  expect skill.workers == ["Bo"] and skill.busier_workers == ["Ann"]
}

test "begun tasks don't make a skill scarcer" {
  var desk = Desk.new(["Ann", "Bo"])
  for task in ["a", "b", "c"] { _ = desk.add_task(task, ["Ann"]) }
  for task in ["d", "e"] { _ = desk.add_task(task, ["Ann", "Di"]) }
  for task in ["a", "b"] { _ = desk.begin_task(task, "Ann") }
  expect report(desk) == ["Ann: 5 tasks, busiest 5, begun [a b], skills [d e, c]"]
}

test "beginning a colleague's task levels the others around it" {
  var desk = Desk.new(["Ann", "Bo", "Cy"])
  _ = desk.add_tasks([("a", ["Ann", "Bo"]), ("b", ["Bo", "Cy"]), ("c", ["Cy", "Ann"])])
  _ = desk.begin_tasks([("a", "Ann"), ("b", "Bo"), ("c", "Cy")])
  for task in ["a", "b", "c"] { expect desk.put_down(task).is_empty() }

  expect described(desk.begin_task("a", "Bo")) == "a: Ann to Bo, b: Bo to Cy, c: Cy to Ann"
  expect desk.is_begun("a") and not desk.is_begun("b") and not desk.is_begun("c")
  expect desk.begun_tasks_of("Bo") is some(begun) and begun == ["a"]
  expect desk.begun_tasks_of("Ann")?.size == 0
}

test "a batch returns each task that changed hands once, and a task that's added again isn't begun" {
  var desk = Desk.new(["Ann", "Bo"])
  for task in ["a", "b", "c", "d"] { _ = desk.add_task(task, ["Ann", "Bo"]) }
  before = desk.assignment()
  handoffs = desk.begin_tasks([("a", "Ann"), ("b", "Ann"), ("c", "Ann")])
  after = desk.assignment()
  expect after == Map.of_pairs([("a", "Ann"), ("b", "Ann"), ("c", "Ann"), ("d", "Bo")])
  moved = after.keys().filter(task => before[task] != after[task]).sorted()
  expect described(handoffs)
    == moved.map(task => "{task}: {before[task]} to {after[task]}").join(", ")

  expect described(desk.remove_task("a")) == "a: Ann to nobody"
  expect described(desk.add_task("a", ["Ann", "Bo"])) == "a: nobody to Bo"
  expect not desk.is_begun("a")
}

test "colleagues who begin each other's tasks as one change disturb no others" {
  var desk = Desk.new(["Ann", "Bo"])
  for n in 0..8 { _ = desk.add_task("case {n}", ["Ann", "Bo", "owner {n}"]) }
  anns = (desk.tasks_of("Ann") else [])[each(0..4)]
  bos = (desk.tasks_of("Bo") else [])[each(0..4)]
  handoffs = desk.begin_tasks([(anns, "Bo"), (bos, "Ann")])
  expect names(handoffs.map(handoff => handoff.task)) == names([anns, bos])
}
