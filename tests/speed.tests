// Checks that work doesn't grow much faster than the input.

import fairloads { Roster }
import random
import ./steps { steps_of }

// Four times the tasks may take six times the steps. Quadratic work would take sixteen.
fn check_growth<E>(steps_for: fn(Size) -> Int fails E) fails E {
  expect steps_for(4000) <= 6 * steps_for(1000)
}

test "one worker can cover for many absent owners" {
  check_growth(count => {
    var roster = Roster<Int, Int>.new([0])
    tasks: List<(Int, List<Int>)> = List.filled_by(count, task => (task, [0, -1 - task]))
    steps_of(() => { _ = roster.add_tasks(tasks) })
  })
}

const worker_count = 30

// - owned: each task lists the one worker on call, and an owner of its own who is absent
// - shifts: one of three who are on shift, and two of many who aren't
// - wide: ten workers at random
// - popular: three at random, where the first few workers are in far more demand than the rest
type Shape = owned | shifts | wide | popular

// Absent workers have negative numbers.
fn Shape.draw_tasks(self, count: Size) -> List<(Int, List<Int>)> {
  var rng = random.new(1)
  List.filled_by(count, task => (task, @draw_workers(task, edit rng)))
}

fn Shape.draw_workers(self, task: Int, edit rng: random.Rng) -> List<Int> {
  match self {
    :owned => [0, -1 - task]
    :shifts => [rng.below(3), -1 - rng.below(1000), -1 - rng.below(1000)]
    :wide => List.filled_by(10, _ => rng.below(worker_count))
    :popular => List.filled_by(3, _ => rng.below(1 + rng.below(1 + rng.below(worker_count))))
  }
}

fn staffed_roster() -> Roster<Int, Int> {
  Roster<Int, Int>.new(List.filled_by(worker_count, worker => worker))
}

test "adding a batch takes work in proportion to its size" {
  shape = each(Shape.all)
  check_growth(count => {
    var roster = staffed_roster()
    tasks = shape.draw_tasks(count)
    steps_of(() => { _ = roster.add_tasks(tasks) })
  })
}

test "a batch takes less work than single tasks if demand is uneven" {
  var rng = random.new(1), batched = Roster<Int, Int>.new(List.filled_by(100, worker => worker))
  var single = copy batched
  tasks =
    List.filled_by(10_000, task => (task, List.filled_by(3, _ => rng.below(1 + rng.below(100)))))
  batch_steps = steps_of(() => { _ = batched.add_tasks(tasks) })
  single_steps = steps_of(() => {
    for (task, workers) in tasks { _ = single.add_task(task, workers) }
  })

  expect batch_steps <= single_steps * 3 / 4
}

test "absent workers don't slow down a change that has nothing to do with them" {
  tasks = each(Shape.all).draw_tasks(500)
  steps = [0, 20_000].map(absent_count => {
    var roster = staffed_roster()
    _ = roster.add_task(-1, List.filled_by(absent_count, at => worker_count + at))
    steps_of(() => {
      _ = roster.add_tasks(tasks)
      _ = roster.remove_worker(0)
      _ = roster.add_worker(0)
      for (task, _) in tasks { _ = roster.remove_task(task) }
    })
  })

  expect steps[1] <= steps[0] * 5 / 4
}

test "one worker can finish a backlog of tasks whose lists all differ" {
  check_growth(count => {
    var roster = Roster<Int, Int>.new([0])
    for task in 0..count { _ = roster.add_task(task, [0, -1 - task]) }
    steps_of(() => {
      for task in 0..count { _ = roster.remove_task(task) }
    })
  })
}

test "finishing a backlog takes work in proportion to its size" {
  shape = each(Shape.all)
  check_growth(count => {
    var roster = staffed_roster()
    _ = roster.add_tasks(shape.draw_tasks(count))
    steps_of(() => {
      for task in 0..count { _ = roster.remove_task(task) }
    })
  })
}

test "a newcomer can relieve one worker without going through another's tasks each time" {
  check_growth(count => {
    var roster = Roster<Int, Int>.new([0, 1])
    for task in 0..count {
      _ = roster.add_task(task, if task % 4 > 0 { [0, 2, -1] } else { [1, 2, -1 - task] })
    }

    steps_of(() => { expect roster.add_worker(2).size == count * 3 / 8 })
  })
}

test "a worker who may do anything comes and goes with work in proportion to the tasks" {
  shape = each(Shape.all)
  is_one_swamped = each(false, true)
  check_growth(count => {
    var roster = staffed_roster(), tasks = shape.draw_tasks(count)
    if is_one_swamped {
      for task in count..2 * count { tasks.push((task, [1])) }
    }

    newcomer = worker_count
    _ = roster.add_tasks(tasks.map(((task, workers)) => (task, workers + [newcomer])))
    steps_of(() => {
      _ = roster.add_worker(newcomer)
      _ = roster.remove_worker(newcomer)
    })
  })
}

test "beginning a batch, and putting it down, take work in proportion to its size" {
  (shape, is_all_begun) = (each(Shape.all), each(false, true))
  check_growth(count => {
    var roster = staffed_roster()
    tasks = shape.draw_tasks(count)
    _ = roster.add_tasks(tasks)
    begun = if is_all_begun { tasks } else { tasks[..count / 2] }
    steps_of(() => {
      _ = roster.begin_tasks(begun.map(((task, workers)) => (task, workers[0])))
      for (task, _) in begun { _ = roster.put_down(task) }
    })
  })
}

test "one worker can begin all of a colleague's backlog, and then leave" {
  check_growth(count => {
    var roster = Roster<Int, Int>.new([0, 1])
    for task in 0..count { _ = roster.add_task(task, [0, 1, -1 - task]) }
    steps_of(() => {
      _ = roster.begin_tasks(List.filled_by(count, task => (task, 0)))
      expect roster.remove_worker(0).size == count
    })
  })
}

test "beginning half of the tasks takes less work than adding them all, even if demand is uneven" {
  var rng = random.new(1), roster = Roster<Int, Int>.new(List.filled_by(100, worker => worker))
  tasks =
    List.filled_by(20_000, task => (task, List.filled_by(3, _ => rng.below(1 + rng.below(100)))))
  pairs = tasks[..10_000].map(((task, workers)) => (task, workers[0]))
  adding = steps_of(() => { _ = roster.add_tasks(tasks) })
  beginning = steps_of(() => { _ = roster.begin_tasks(pairs) })
  expect beginning <= adding
}

test "a takeover takes work in proportion to the tasks, even if they all list the stand-in already" {
  (shape, is_listed, is_half_begun) = (each(Shape.all), each(false, true), each(false, true))
  check_growth(count => {
    var roster = staffed_roster()
    (tasks, stand_in) = (shape.draw_tasks(count), worker_count)
    _ = roster.add_tasks(
      tasks.map(((task, workers)) => (task, if is_listed { workers + [stand_in] } else { workers }))
    )
    if is_half_begun {
      _ = roster.begin_tasks(tasks[..count / 2].map(((task, workers)) => (task, workers[0])))
    }

    steps_of(() => { _ = roster.replace_worker(0, stand_in) })
  })
}

test "tasks that list neither worker don't slow down a takeover" {
  steps = [0, 5000].map(other_count => {
    var roster = staffed_roster()
    _ = roster.add_tasks(List.filled_by(100, task => (task, [0, -1 - task])))
    _ = roster.add_tasks(List.filled_by(other_count, at => (100 + at, [1, -1 - at])))
    steps_of(() => { _ = roster.replace_worker(0, worker_count) })
  })

  expect steps[1] <= steps[0] * 5 / 4
}
