// Examples that follow a desk through several kinds of change.

import ./desks { Desk, begun_tasks_of, described, list_of, names, report }

test "a task is only handed off while it lists someone who is present" {
  var desk = Desk.new(["Ann"])
  expect desk.add_tasks([]).is_empty()
  expect described(desk.add_tasks([("a", ["Ann"]), ("b", ["Di"]), ("c", [])])) == "a: nobody to Ann"
  expect described(desk.set_eligible("c", ["Ann"])) == "c: nobody to Ann"
  expect described(desk.set_eligible("a", [])) == "a: Ann to nobody"
  expect names(desk.waiting()) == "a b"
  expect desk.has_task("a") and list_of(desk, "a") == ""
}

test "a desk can start and end with nobody present" {
  var desk = Desk.new()
  expect desk.add_task("a", ["Ann"]).is_empty() and desk.add_task("b", ["Ann", "Bo"]).is_empty()
  expect names(desk.waiting()) == "a b"
  expect desk.loads().is_empty() and desk.bottlenecks().is_empty()
  expect desk.begin_task("a", "Ann") fails :unknown_worker("Ann")

  expect described(desk.add_worker("Ann")) == "a: nobody to Ann, b: nobody to Ann"
  expect desk.bottlenecks().is_empty()
  expect described(desk.add_worker("Bo")) == "b: Ann to Bo"

  for worker in ["Ann", "Bo"] { _ = desk.remove_worker(worker) }
  expect names(desk.waiting()) == "a b" and desk.loads().is_empty()
}

test "a new worker joins each list once, even if its task is named twice" {
  var desk = Desk.new(["Ann"])
  _ = desk.add_tasks([("a", ["Ann"]), ("b", ["Ann"]), ("c", ["Cy"])])
  expect described(desk.add_worker("Di", also_eligible_for: ["c", "c", "a"])) == "c: nobody to Di"
  expect list_of(desk, "a") == "Ann Di" and list_of(desk, "b") == "Ann"
  expect list_of(desk, "c") == "Cy Di"
}

test "an idle worker whom no task lists makes bottlenecks of the others, while they're present" {
  var desk = Desk.new(["Ann", "Bo"])
  for task in ["a", "b", "c", "d"] { _ = desk.add_task(task, ["Ann"]) }
  for task in ["e", "f", "g"] { _ = desk.add_task(task, ["Bo"]) }
  expect desk.bottlenecks().is_empty()

  expect desk.add_worker("Cy").is_empty()
  expect report(desk) == [
    "Ann: 4 tasks, busiest 4, begun [], skills [a b c d]",
    "Bo: 3 tasks, busiest 3, begun [], skills [e f g]",
  ]

  _ = desk.remove_worker("Cy")
  expect desk.bottlenecks().is_empty()
}

test "a leaver who is added again doesn't take back the stand-in's begun work" {
  var desk = Desk.new(["Ann", "Bo"])
  _ = desk.add_tasks([("a", ["Ann", "Bo"]), ("b", ["Ann"]), ("c", ["Ann", "Bo"])])
  _ = desk.begin_tasks([("a", "Ann"), ("c", "Ann")])
  _ = desk.replace_worker("Ann", "Di")

  expect described(desk.add_worker("Ann")) == "b: Di to Ann"
  expect begun_tasks_of(desk, "Di") == "a c"
  expect report(desk) == ["Di: 2 tasks, busiest 2, begun [a c], skills []"]
}

test "a stand-in who is taken off a desk's lists gets none of its tasks in their next cover" {
  var desk = Desk.new(["Ann", "Bo"])
  _ = desk.add_tasks([("a", ["Ann"]), ("b", ["Ann"])])
  _ = desk.replace_worker("Ann", "Di")
  _ = desk.add_worker("Ann")
  _ = desk.remove_worker("Di")
  for task in ["a", "b"] { expect desk.set_eligible(task, ["Ann"]).is_empty() }

  expect desk.replace_worker("Bo", "Di").is_empty()
  expect desk.assignment() == Map.of_pairs([("a", "Ann"), ("b", "Ann")])
  expect list_of(desk, each("a", "b")) == "Ann"
}
