// Makes the same changes to a roster and to the model, and checks the rules after each.

import fairloads { Handoff, Refusal, Roster }
import random
import ./bottlenecks { check_bottlenecks, summary }
import ./model { Assignment, Model, distance, load }

type Change =
  | add_task(Int, List<Int>)
  | add_tasks(List<(Int, List<Int>)>)
  | remove_task(Int)
  | set_eligible(Int, List<Int>)
  | add_worker(Int, List<Int>)
  | remove_worker(Int)
  | replace_worker(Int, Int)
  | begin_task(Int, Int)
  | begin_tasks(List<(Int, Int)>)
  | put_down(Int)

// The numbers of possible names, and the most workers that a task lists.
data World { tasks: Size, workers: Size, listed: Size, are_tasks_begun: Bool, has_takeovers: Bool }

fn World.draw_workers(self, edit rng: random.Rng) -> List<Int> {
  var workers = List<Int>()
  count = if rng.below(12) == 0 { 0 } else { 1 + rng.below(@listed) }

  // Neighbors make long chains, and a lean toward low numbers makes overloads.
  first = min(rng.below(@workers), rng.below(2 * @workers))
  are_neighbors = rng.below(4) > 0
  for at in 0..count {
    workers.push(if are_neighbors { (first + at) % @workers } else { rng.below(@workers) })
  }

  workers
}

fn World.draw_tasks(self, edit rng: random.Rng) -> List<Int> {
  count = rng.below(4)
  List.filled_by(count, _ => rng.below(@tasks))
}

// A task and a worker, whom it usually lists.
fn World.draw_pair(self, expected: Model, edit rng: random.Rng) -> (Int, Int) {
  task = rng.below(@tasks)
  listed = expected.tasks.get(task)?.keys() else []
  is_stranger = listed.is_empty() or rng.below(8) == 0
  (task, if is_stranger { rng.below(@workers) } else { listed[rng.below(listed.size)] })
}

fn World.draw_begin_or_put_down(self, expected: Model, edit rng: random.Rng) -> Change {
  (task, worker) = @draw_pair(expected, edit rng)
  count = rng.below(6)
  pairs = List.filled_by(count, _ => @draw_pair(expected, edit rng))
  match rng.below(8) {
    0..=2 => :begin_task(task, worker)
    3 => :begin_tasks(pairs)
    // Most batches would be refused, unless the pairs at fault were left out.
    4..=5 => :begin_tasks(pairs.filter(pair => refusal_to_begin(expected, pair.0, pair.1) is none))
    6 => :put_down(rng.choice(expected.begun.keys()) else task)
    else => :put_down(task)
  }
}

fn World.draw_change(self, expected: Model, edit rng: random.Rng) -> Change {
  if @are_tasks_begun and rng.below(3) == 0 { return @draw_begin_or_put_down(expected, edit rng) }
  if @has_takeovers and rng.below(6) == 0 {
    return :replace_worker(rng.below(@workers), rng.below(@workers))
  }

  task = rng.below(@tasks)
  worker = rng.below(@workers)
  match rng.below(16) {
    0..=5 => :add_task(task, @draw_workers(edit rng))
    6 => :add_tasks(@draw_tasks(edit rng).map(each => (each, @draw_workers(edit rng))))
    7..=8 => :remove_task(task)
    9..=11 => :set_eligible(task, @draw_workers(edit rng))
    12..=13 => :add_worker(worker, [])
    14 => :add_worker(worker, @draw_tasks(edit rng))
    else => :remove_worker(worker)
  }
}

fn refusal_to_begin(expected: Model, task: Int, worker: Int) -> Refusal<Int, Int>? {
  if not expected.tasks.has(task) { return :unknown_task(task) }
  if not expected.workers.has(worker) { return :unknown_worker(worker) }
  if expected.begun.has(task) { return :already_begun(task) }
  if not expected.tasks[task].has(worker) { return :not_eligible(task, worker) }
  none
}

// Changes nothing if the change should be refused, and returns why.
fn change_model(edit expected: Model, change: Change) -> Refusal<Int, Int>? {
  match change {
    :add_task(task, workers) => {
      if expected.tasks.has(task) { return :duplicate_task(task) }
      expected.tasks[task] = Set.of(workers)
    }
    :add_tasks(tasks) => {
      var after = copy expected
      for (task, workers) in tasks {
        if change_model(edit after, :add_task(task, workers)) is some(refusal) { return refusal }
      }

      expected = after
    }
    :remove_task(task) => {
      if expected.tasks.swap_remove(task) is none { return :unknown_task(task) }
      expected.begun.swap_remove(task)
    }
    :set_eligible(task, workers) => {
      if not expected.tasks.has(task) { return :unknown_task(task) }
      expected.tasks[task] = Set.of(workers)
      expected.begun.retain((other, worker) => other != task or workers.has(worker))
    }
    :add_worker(worker, tasks) => {
      if expected.workers.has(worker) { return :duplicate_worker(worker) }
      for task in tasks {
        if not expected.tasks.has(task) { return :unknown_task(task) }
      }

      expected.workers.add(worker)
      for task in tasks { expected.tasks[task].add(worker) }
    }
    :remove_worker(worker) => {
      if not expected.workers.swap_remove(worker) { return :unknown_worker(worker) }
      expected.begun.retain((_, other) => other != worker)
    }
    :replace_worker(leaver, stand_in) => {
      if not expected.workers.has(leaver) { return :unknown_worker(leaver) }
      if expected.workers.has(stand_in) { return :duplicate_worker(stand_in) }
      expected.workers.swap_remove(leaver)
      expected.workers.add(stand_in)
      for task in expected.tasks.keys() {
        if expected.tasks[task].has(leaver) { expected.tasks[task].add(stand_in) }
        if expected.begun.get(task) == leaver { expected.begun[task] = stand_in }
      }
    }
    :begin_task(task, worker) => {
      if refusal_to_begin(expected, task, worker) is some(refusal) { return refusal }
      expected.begun[task] = worker
    }
    :begin_tasks(pairs) => {
      var after = copy expected
      for (task, worker) in pairs {
        if change_model(edit after, :begin_task(task, worker)) is some(refusal) { return refusal }
      }

      expected = after
    }
    :put_down(task) => {
      if not expected.tasks.has(task) { return :unknown_task(task) }
      if expected.begun.swap_remove(task) is none { return :not_begun(task) }
    }
  }

  none
}

fn change_roster(edit roster: Roster<Int, Int>, change: Change) -> List<Handoff<Int, Int>> {
  match change {
    :add_task(task, workers) => roster.add_task(task, workers)
    :add_tasks(tasks) => roster.add_tasks(tasks)
    :remove_task(task) => roster.remove_task(task)
    :set_eligible(task, workers) => roster.set_eligible(task, workers)
    :add_worker(worker, tasks) => roster.add_worker(worker, tasks)
    :remove_worker(worker) => roster.remove_worker(worker)
    :replace_worker(leaver, stand_in) => roster.replace_worker(leaver, stand_in)
    :begin_task(task, worker) => roster.begin_task(task, worker)
    :begin_tasks(pairs) => roster.begin_tasks(pairs)
    :put_down(task) => roster.put_down(task)
  }
}

// `assignment` is built from the handoffs alone, as a caller's own records would be.
data Trial {
  roster: Roster<Int, Int> = Roster.new(),
  expected: Model = Model {},
  assignment: Assignment = Map(),
}

fn Trial.apply(edit self, change: Change) {
  before = @assignment
  if change_model(edit @expected, change) is some(refusal) {
    expect change_roster(edit @roster, change) fails refusal
  } else {
    handoffs = change_roster(edit @roster, change)
    for handoff in handoffs { @follow(handoff) }
    expect handoffs.size == distance(before, @assignment)

    if change is :replace_worker(leaver, stand_in) {
      // The stand-in gets the desk, and nothing else changes hands unless something has to.
      undisturbed = @expected.handed_over(before, leaver, stand_in)
      expect (@assignment == undisturbed) == @expected.is_fair(undisturbed)
    } else {
      // Nothing changes hands unless something has to.
      expect handoffs.is_empty() == @expected.is_fair(before)
    }
  }

  expect @expected.is_fair(@assignment)
  @check_readers()
  check_bottlenecks(@roster.bottlenecks(), @expected, @assignment)
}

fn Trial.follow(edit self, handoff: Handoff<Int, Int>) {
  expect @assignment.swap_remove(handoff.task) == handoff.from
  if handoff.to is some(worker) { @assignment[handoff.task] = worker }
}

fn Trial.check_readers(self) {
  expect @roster.assignment() == @assignment
  expect @roster.waiting().sorted()
    == @expected.tasks.keys().filter(task => not @assignment.has(task)).sorted()
  for task, workers in @expected.tasks {
    expect @roster.has_task(task) and @roster.worker_of(task) == @assignment.get(task)
    expect @roster.eligible(task) is some(listed) and listed.sorted() == workers.keys().sorted()
    expect @roster.is_begun(task) == @expected.begun.has(task)
  }

  loads = @roster.loads()
  expect Set.of(loads.keys()) == @expected.workers
  for worker in @expected.workers {
    expect @roster.has_worker(worker) and loads[worker] == load(@assignment, worker)
    held = @assignment.filter((_, holder) => holder == worker).keys()
    expect @roster.tasks_of(worker) is some(tasks) and tasks.sorted() == held.sorted()
    begun = @expected.begun.filter((_, beginner) => beginner == worker).keys()
    expect @roster.begun_tasks_of(worker) is some(tasks) and tasks.sorted() == begun.sorted()
  }
}

// A name that isn't in the roster has no answers, though its number may have gone to another.
fn Trial.check_other_names(self, world: World) {
  for task in 0..world.tasks {
    if @expected.tasks.has(task) { continue }
    expect not @roster.has_task(task) and not @roster.is_begun(task)
    expect @roster.worker_of(task) is none and @roster.eligible(task) is none
  }

  for worker in 0..world.workers {
    if @expected.workers.has(worker) { continue }
    expect not @roster.has_worker(worker) and @roster.tasks_of(worker) is none
    expect @roster.begun_tasks_of(worker) is none
  }
}

// Compares the result of a change with every assignment that there is.
fn Trial.check_against_all(self, change: Change, before: Assignment) {
  busiest = @expected.busiest(@assignment)
  moved = distance(before, @assignment)
  groups = @roster.bottlenecks()
  for other in @expected.every_assignment() {
    // No assignment relieves a bottleneck, except by burdening one that's listed before it.
    var extra = 0
    for group in groups {
      extra += group.workers.sum(worker => load(other, worker)) - group.task_count
      expect extra >= 0
    }

    expect @expected.busiest(other) >= busiest
    if change is :add_task(_, _) | :remove_task(_) and distance(before, other) < moved {
      expect not @expected.is_fair(other)
    }
  }
}

test "in a small world, no assignment is better or takes fewer handoffs" (seed: u64) {
  world = World {
    tasks: 8,
    workers: 4,
    listed: 3,
    are_tasks_begun: each(false, true),
    has_takeovers: each(false, true),
  }

  var rng = random.new(seed), trial = Trial {}
  for _ in 0..60 {
    before = trial.assignment
    change = world.draw_change(trial.expected, edit rng)
    trial.apply(change)
    trial.check_other_names(world)
    trial.check_against_all(change, before)
  }
}

// With few workers, a hopeless search is always cut short at its first step.
test "no handoff is needless when there are enough workers for a search to run longer" {
  world = World {
    tasks: 6,
    workers: 4,
    listed: 3,
    are_tasks_begun: each(false, true),
    has_takeovers: each(false, true),
  }

  bystanders = List.filled_by(130, at => world.workers + at)
  var rng = random.new(each(1, 2, 3))
  var trial = Trial {
    roster: Roster.new(bystanders),
    expected: Model { workers: Set.of(bystanders) },
  }

  for _ in 0..150 {
    before = trial.assignment
    change = world.draw_change(trial.expected, edit rng)
    trial.apply(change)
    trial.check_against_all(change, before)
  }
}

test "the rules hold through long runs in larger worlds" {
  world = World {
    tasks: each(15, 60),
    workers: each(3, 12),
    listed: each(2, 4),
    are_tasks_begun: each(false, true),
    has_takeovers: each(false, true),
  }

  var rng = random.new(1), trial = Trial {}
  for _ in 0..800 { trial.apply(world.draw_change(trial.expected, edit rng)) }
}

test "the bottlenecks don't depend on the order of the changes" (seed: u64) {
  world = World {
    tasks: 30,
    workers: 8,
    listed: 2,
    are_tasks_begun: each(false, true),
    has_takeovers: each(false, true),
  }

  var rng = random.new(seed), trial = Trial {}
  for _ in 0..100 { trial.apply(world.draw_change(trial.expected, edit rng)) }

  var fresh = Roster<Int, Int>.new(trial.expected.workers.keys().reversed())
  _ = fresh.add_tasks(
    trial.expected.tasks.map((task, workers) => (task, workers.keys())).reversed()
  )
  _ = fresh.begin_tasks(trial.expected.begun.map((task, worker) => (task, worker)).reversed())
  expect summary(fresh.bottlenecks()) == summary(trial.roster.bottlenecks())
}

// Takeovers make lists longer, so this starts each from a world that has had none.
test "anyone can take over from anyone, whether they're new or already on some lists" (seed: u64) {
  world = World {
    tasks: 24,
    workers: 6,
    listed: 3,
    are_tasks_begun: each(false, true),
    has_takeovers: false,
  }

  var rng = random.new(seed), trial = Trial {}
  for _ in 0..80 { trial.apply(world.draw_change(trial.expected, edit rng)) }

  for leaver in trial.expected.workers {
    for stand_in in 0..=world.workers {
      var branch = copy trial
      branch.apply(:replace_worker(leaver, stand_in))
      branch.apply(:replace_worker(stand_in, leaver))
    }
  }
}
