// Examples of a stand-in who takes over a worker's desk.

import ./desks { Desk, begun_tasks_of, described, list_of, report }

test "a stand-in gets the leaver's tasks and joins their lists, but isn't linked to them" {
  var desk = Desk.new(["Ann", "Bo"])
  _ = desk.add_tasks([("a", ["Ann"]), ("b", ["Ann", "Bo"]), ("c", ["Bo"]), ("d", ["Bo"])])
  expect described(desk.replace_worker("Ann", "Di")) == "a: Ann to Di, b: Ann to Di"
  expect desk.has_worker("Di") and not desk.has_worker("Ann")
  expect list_of(desk, "a") == "Ann Di" and list_of(desk, "b") == "Ann Bo Di"
  expect list_of(desk, "c") == "Bo"
  expect not desk.is_begun(each("a", "b", "c", "d"))
  expect desk.add_task("e", ["Ann"]).is_empty() and desk.waiting() == ["e"]
}

test "colleagues keep their tasks, even those that list the leaver" {
  var desk = Desk.new(["Ann", "Bo", "Cy"])
  _ = desk.add_tasks([("a", ["Ann", "Bo"]), ("b", ["Bo", "Cy"]), ("c", ["Cy", "Ann"])])
  _ = desk.begin_tasks([("a", "Ann"), ("b", "Bo"), ("c", "Cy")])
  for task in ["a", "b", "c"] { _ = desk.put_down(task) }

  expect described(desk.replace_worker("Ann", "Di")) == "a: Ann to Di"
  expect desk.worker_of("b") == "Bo" and desk.worker_of("c") == "Cy"
  expect list_of(desk, "c") == "Ann Cy Di"
}

test "what the leaver had begun is begun by the stand-in" {
  var desk = Desk.new(["Ann", "Bo"])
  for task in ["a", "b", "c"] {
    _ = desk.add_task(task, ["Ann", "Bo"])
    _ = desk.begin_task(task, "Ann")
  }

  expect described(desk.replace_worker("Ann", "Di")) == "a: Ann to Di, b: Ann to Di, c: Ann to Di"
  expect begun_tasks_of(desk, "Di") == "a b c"
  expect report(desk) == ["Di: 3 tasks, busiest 3, begun [a b c], skills []"]
  expect described(desk.put_down("a")) == "a: Di to Bo"
}

test "a stand-in joins the lists of tasks that a colleague has begun" {
  var desk = Desk.new(["Ann", "Bo"])
  _ = desk.add_tasks([("a", ["Ann", "Bo"]), ("b", ["Ann", "Bo"])])
  _ = desk.begin_tasks([("a", "Bo"), ("b", "Bo")])
  expect desk.replace_worker("Ann", "Di").is_empty()
  expect list_of(desk, each("a", "b")) == "Ann Bo Di" and begun_tasks_of(desk, "Bo") == "a b"
  expect described(desk.put_down("a")) == "a: Bo to Di"
}

test "a stand-in can be replaced in turn, or removed" {
  var desk = Desk.new(["Ann"])
  _ = desk.add_tasks([("a", ["Ann"]), ("b", ["Ann"])])
  _ = desk.begin_task("a", "Ann")
  expect described(desk.replace_worker("Ann", "Di")) == "a: Ann to Di, b: Ann to Di"
  expect described(desk.replace_worker("Di", "Cy")) == "a: Di to Cy, b: Di to Cy"
  expect begun_tasks_of(desk, "Cy") == "a" and list_of(desk, each("a", "b")) == "Ann Cy Di"

  expect described(desk.remove_worker("Cy")) == "a: Cy to nobody, b: Cy to nobody"
  expect not desk.is_begun("a") and not desk.is_begun("b")
}

test "a takeover is refused if the leaver is absent, and otherwise if the stand-in is present" {
  var desk = Desk.new(["Ann", "Bo"])
  _ = desk.add_task("a", ["Ann", "Cy"])
  _ = desk.begin_task("a", "Ann")

  expect desk.replace_worker("Cy", each("Di", "Bo", "Cy")) fails :unknown_worker("Cy")
  expect desk.replace_worker("Ann", "Bo") fails :duplicate_worker("Bo")
  expect desk.replace_worker("Ann", "Ann") fails :duplicate_worker("Ann")
  expect desk.loads() == Map.of_pairs([("Ann", 1), ("Bo", 0)])
  expect list_of(desk, "a") == "Ann Cy" and begun_tasks_of(desk, "Ann") == "a"
}

// This isn't the way to end a cover, and README.md warns against it. cover.tests has the right way.
test "a takeover by an earlier leaver is like any other, so they also get what waited for them" {
  var desk = Desk.new(["Ann", "Bo"])
  _ = desk.add_tasks([("a", ["Ann", "Bo"]), ("b", ["Bo"]), ("c", ["Bo"])])
  _ = desk.replace_worker("Ann", "Di")
  _ = desk.add_tasks([("d", ["Ann", "Bo"]), ("e", ["Ann"])])

  // Ann could take d, but with e she holds only one fewer than Bo.
  expect described(desk.replace_worker("Di", "Ann")) == "a: Di to Ann, e: nobody to Ann"
}

test "a stand-in relieves an overloaded colleague whom the leaver couldn't" {
  var desk = Desk.new(["Ann", "Bo"])
  _ = desk.add_tasks([("a", ["Ann"]), ("b", ["Bo", "Di"]), ("c", ["Bo"]), ("d", ["Bo"])])
  expect described(desk.replace_worker("Ann", "Di")) == "a: Ann to Di, b: Bo to Di"
}

test "a stand-in with much waiting for them hands on the leaver's tasks that aren't begun" {
  var desk = Desk.new(["Ann", "Bo"])
  _ = desk.add_tasks([("a", ["Ann", "Bo"]), ("b", ["Ann", "Bo"]), ("c", ["Bo"])])
  _ = desk.begin_tasks([("a", "Ann"), ("b", "Ann")])
  _ = desk.put_down("b")
  _ = desk.add_tasks([("d", ["Di"]), ("e", ["Di"]), ("f", ["Di"])])

  expect described(desk.replace_worker("Ann", "Di"))
    == "a: Ann to Di, b: Ann to Bo, d: nobody to Di, e: nobody to Di, f: nobody to Di"
  expect begun_tasks_of(desk, "Di") == "a"
}

test "a stand-in who has to relieve a team takes from each in turn, and moves nothing among them" {
  var desk = Desk.new(["Ann"] + List.filled_by(10, n => "agent {n}"))
  for n in 0..110 {
    _ = desk.add_task("case {n}", ["agent {n / 11}", "agent {(n / 11 + 1) % 10}", "Di"])
  }

  handoffs = desk.replace_worker("Ann", "Di")
  expect handoffs.size == 10 and handoffs.all(handoff => handoff.to == "Di")
}

test "a stand-in gets what was waiting for them, and a colleague gets the leaver's task" {
  var desk = Desk.new(["Ann", "Bo"])
  _ = desk.add_task("a", ["Ann"])
  _ = desk.set_eligible("a", ["Ann", "Bo"])
  expect desk.add_tasks([("b", ["Di"]), ("c", ["Di"])]).is_empty()
  expect described(desk.replace_worker("Ann", "Di"))
    == "a: Ann to Bo, b: nobody to Di, c: nobody to Di"
}
