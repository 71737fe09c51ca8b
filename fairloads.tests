import ./tests/desks { Desk, described_as_returned }

// Ann holds "letter", Bo holds "manual", and Cy holds nothing.
fn small_desk() -> Desk {
  var desk = Desk.new(["ann", "bo", "cy"])
  _ = desk.add_task("letter", ["ann", "bo"])
  _ = desk.add_task("manual", ["bo", "cy"])
  desk
}

test "adding a task returns the chain that made room for it" {
  var desk = small_desk()
  expect described_as_returned(desk.add_task("poem", ["ann"]))
    == "manual: bo to cy, letter: ann to bo, poem: nobody to ann"
  expect desk.assignment() == Map.of_pairs([("poem", "ann"), ("letter", "bo"), ("manual", "cy")])
  expect desk.loads().values() == [1, 1, 1]
  expect desk.worker_of("letter") == "bo"
  expect desk.tasks_of("cy") is some(tasks) and tasks == ["manual"]
}

test "a task waits until one of its workers is added" {
  var desk = small_desk()
  expect desk.add_task("poem", ["di"]).is_empty() and desk.add_task("riddle", []).is_empty()
  expect desk.waiting() == ["poem", "riddle"] and not desk.has_worker("di")
  expect described_as_returned(desk.add_worker("di")) == "poem: nobody to di"
  expect described_as_returned(desk.remove_worker("di")) == "poem: di to nobody"
  expect desk.remove_task("poem").is_empty() and desk.waiting() == ["riddle"]
}

test "a batch reports only where each task ends up" {
  var desk = Desk.new(["ann", "bo"])
  expect described_as_returned(desk.add_tasks([("letter", ["ann", "bo"]), ("poem", ["ann", "di"])]))
    == "poem: nobody to ann, letter: nobody to bo"
}

test "a new worker can be made eligible for tasks that are already there" {
  var desk = Desk.new(["ann"])
  _ = desk.add_tasks([("letter", ["ann"]), ("poem", ["ann"])])
  expect described_as_returned(desk.add_worker("di", also_eligible_for: ["letter"]))
    == "letter: ann to di"
}

test "a repeated worker counts once" {
  var desk = Desk.new(["ann", "bo", "ann"])
  _ = desk.add_task("poem", ["bo", "ann", "bo"])
  expect desk.loads().size == 2
  expect desk.eligible("poem") is some(workers) and workers == ["ann", "bo"]
}

test "duplicates and unknown names are refused" {
  var desk = small_desk()
  expect desk.add_task("letter", ["cy"]) fails :duplicate_task("letter")
  expect desk.remove_task("poem") fails :unknown_task("poem")
  expect desk.set_eligible("poem", ["cy"]) fails :unknown_task("poem")
  expect desk.add_worker("ann") fails :duplicate_worker("ann")
  expect desk.remove_worker("di") fails :unknown_worker("di")
  expect desk.add_tasks([("poem", ["cy"]), ("poem", ["bo"])]) fails :duplicate_task("poem")
  expect desk.add_worker("di", ["letter", "poem"]) fails :unknown_task("poem")
  expect desk.eligible("letter") == small_desk().eligible("letter") and not desk.has_worker("di")
  expect desk.assignment() == small_desk().assignment()
}

test "a refusal says what was wrong" {
  refusals: List<Refusal<Int, Int>> = [
    :duplicate_task(1),
    :unknown_task(1),
    :duplicate_worker(1),
    :unknown_worker(1),
    :already_begun(1),
    :not_begun(1),
    :not_eligible(1, 1),
  ]
  expect refusals.map(refusal => "{refusal}") == [
    "a task was added twice",
    "the task isn't in the roster",
    "a worker was added twice",
    "the worker isn't in the roster",
    "the task is already begun",
    "the task isn't begun",
    "the task doesn't list the worker",
  ]
}

test "a refused batch names the first task that's repeated or already there" {
  var desk = small_desk()
  expect desk.add_tasks([
    ("ode", []),
    ("poem", []),
    ("poem", []),
    ("letter", []),
  ]) fails :duplicate_task("poem")
  expect desk.add_tasks([("ode", []), ("letter", []), ("ode", [])]) fails :duplicate_task("letter")
  expect not desk.has_task("ode")
}

test "absent workers are forgotten when no task lists them, however long the list was" {
  var roster = Roster<Int, Int>.new([0])
  _ = roster.add_task(0, [])
  for n in 1..100 {
    absent = List.filled_by(10, at => 10 * n + at)
    _ = roster.set_eligible(0, absent + [0])
    expect roster.registry.worker_ids.numbers.keys().sorted() == [0] + absent
  }

  _ = roster.remove_task(0)
  expect roster.registry.worker_ids.numbers.keys() == [0]
    and roster.registry.balancer.board.worker_count() == 21
}

test "an absent worker is remembered just while a begun task lists them" {
  var desk = Desk.new(["ann", "bo"])
  _ = desk.add_task("lease", ["ann", "bo", "cy"])
  _ = desk.begin_task("lease", "ann")
  _ = desk.remove_worker("bo")
  _ = desk.set_eligible("lease", ["ann", "bo", "di"])
  expect desk.registry.worker_ids.numbers.keys().sorted() == ["ann", "bo", "di"]

  _ = desk.remove_task("lease")
  expect desk.registry.worker_ids.numbers.keys() == ["ann"]
}

test "a steady turnover of tasks and workers needs no more memory" {
  var roster = Roster<Int, Int>.new()
  for n in 1..1000 {
    _ = roster.add_worker(n)
    _ = roster.add_task(n, [n, -n])
    if n % 2 == 0 { _ = roster.remove_worker(n) }
    _ = roster.remove_task(n)
    if n % 2 == 1 { _ = roster.remove_worker(n) }
  }

  board = roster.registry.balancer.board
  expect board.task_count() == 1 and board.worker_count() == 2 and board.skills.all.size == 1
}

fn add_copies(edit desk: Desk, name: Str, count: Size, eligible: List<Text>) {
  for n in 0..count { _ = desk.add_task("{name} {n}", eligible) }
}

test "loads within one of each other have no bottleneck" {
  expect Desk.new().bottlenecks().is_empty() and small_desk().bottlenecks().is_empty()
}

test "a bottleneck names its skills, and who else has them" {
  var desk = Desk.new(["ann", "bo", "cy", "di"])
  add_copies(edit desk, "Thai", 5, ["ann"])
  add_copies(edit desk, "Greek", 2, ["ann", "bo", "cy", "ed"])
  add_copies(edit desk, "Czech", 3, ["bo"])
  expect desk.bottlenecks().map(group => group.workers.join(" ")) == ["ann", "bo", "cy"]

  // Now Cy is as busy as Bo, and the Greek tasks join them.
  _ = desk.add_task("Greek 2", ["ann", "bo", "cy", "ed"])
  [worst, next] = desk.bottlenecks() else panic("there should be two")
  expect worst.workers == ["ann"] and worst.busiest_load == 5
  expect next.workers == ["bo", "cy"] and next.task_count == 6 and next.busiest_load == 3
  expect next.skills.map(skill => skill.tasks[0]) == ["Czech 0", "Greek 0"]
  expect next.skills[1] == ScarceSkill<Text, Text> {
    tasks: ["Greek 0", "Greek 1", "Greek 2"],
    workers: ["bo", "cy"],
    busier_workers: ["ann"],
    absent_workers: ["ed"],
  }
}

test "the scarcest skill has the most tasks for each worker, and not the most tasks" {
  var desk = Desk.new(["ann", "bo", "cy", "di"])
  add_copies(edit desk, "Greek", 7, ["ann", "bo", "cy"])
  add_copies(edit desk, "Czech", 5, ["bo", "cy", "ed"])
  add_copies(edit desk, "Thai", 3, ["ann"])
  [group] = desk.bottlenecks() else panic("there should be one")
  expect group.skills.map(skill => skill.tasks[0]) == ["Thai 0", "Czech 0", "Greek 0"]
}

test "equally busy workers who share no task are separate bottlenecks" {
  var desk = Desk.new(["ann", "bo", "cy"])
  add_copies(edit desk, "Thai", 2, ["ann"])
  add_copies(edit desk, "Czech", 2, ["bo"])
  expect desk.bottlenecks().map(group => group.workers.join(" ")) == ["ann", "bo"]
}
