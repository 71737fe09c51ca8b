// Checks that work doesn't grow much faster than the input.

import ../test/support/workloads { Shape, roster_of }
import ./steps { steps_of }

// Four times the tasks may take six times the steps. Quadratic work would take sixteen.
fn check_growth<E>(steps_for: fn(Size) -> Int fails E) fails E {
  expect steps_for(4000) <= 6 * steps_for(1000)
}

test "one worker can cover for many absent owners" {
  check_growth(count => {
    var roster = roster_of(1)
    tasks = Shape.owned.tasks(count, 1)
    steps_of(() => { _ = roster.add_tasks(tasks) })
  })
}

const worker_count = 30
const shapes: List<Shape> = [:owned, :shifts, :ten_wide, :popular]

test "adding a batch takes work in proportion to its size" {
  shape = each(shapes)
  check_growth(count => {
    var roster = roster_of(worker_count)
    tasks = shape.tasks(count, worker_count)
    steps_of(() => { _ = roster.add_tasks(tasks) })
  })
}

test "a batch takes less work than single tasks if demand is uneven" {
  var batched = roster_of(100), single = roster_of(100)
  tasks = Shape.skewed.tasks(10_000, 100)
  batch_steps = steps_of(() => { _ = batched.add_tasks(tasks) })
  single_steps = steps_of(() => {
    for (task, workers) in tasks { _ = single.add_task(task, workers) }
  })

  expect batch_steps <= single_steps * 3 / 4
}

test "absent workers don't slow down a change that has nothing to do with them" {
  tasks = each(shapes).tasks(500, worker_count)
  steps = [0, 20_000].map(absent_count => {
    var roster = roster_of(worker_count)
    _ = roster.add_task(-1, List.filled_by(absent_count, at => worker_count + at))
    steps_of(() => {
      _ = roster.add_tasks(tasks)
      _ = roster.remove_worker(0)
      _ = roster.add_worker(0)
      for (task, _) in tasks { _ = roster.remove_task(task) }
    })
  })

  expect steps[1] <= steps[0] * 5 / 4
}

test "one worker can finish a backlog of tasks whose lists all differ" {
  check_growth(count => {
    var roster = roster_of(1)
    for task in 0..count { _ = roster.add_task(task, [0, -1 - task]) }
    steps_of(() => {
      for task in 0..count { _ = roster.remove_task(task) }
    })
  })
}

test "finishing a backlog takes work in proportion to its size" {
  shape = each(shapes)
  check_growth(count => {
    var roster = roster_of(worker_count)
    _ = roster.add_tasks(shape.tasks(count, worker_count))
    steps_of(() => {
      for task in 0..count { _ = roster.remove_task(task) }
    })
  })
}

test "a newcomer can relieve one worker without going through another's tasks each time" {
  check_growth(count => {
    var roster = roster_of(2)
    for task in 0..count {
      _ = roster.add_task(task, if task % 4 > 0 { [0, 2, -1] } else { [1, 2, -1 - task] })
    }

    steps_of(() => { expect roster.add_worker(2).size == count * 3 / 8 })
  })
}

test "a worker who may do anything comes and goes with work in proportion to the tasks" {
  shape = each(shapes)
  is_one_swamped = each(false, true)
  check_growth(count => {
    var roster = roster_of(worker_count), tasks = shape.tasks(count, worker_count)
    if is_one_swamped {
      for task in count..2 * count { tasks.push((task, [1])) }
    }

    newcomer = worker_count
    _ = roster.add_tasks(tasks.map(((task, workers)) => (task, workers + [newcomer])))
    steps_of(() => {
      _ = roster.add_worker(newcomer)
      _ = roster.remove_worker(newcomer)
    })
  })
}

test "beginning a batch, and putting it down, take work in proportion to its size" {
  (shape, is_all_begun) = (each(shapes), each(false, true))
  check_growth(count => {
    var roster = roster_of(worker_count)
    tasks = shape.tasks(count, worker_count)
    _ = roster.add_tasks(tasks)
    begun = if is_all_begun { tasks } else { tasks[..count / 2] }
    steps_of(() => {
      _ = roster.begin_tasks(begun.map(((task, workers)) => (task, workers[0])))
      for (task, _) in begun { _ = roster.put_down(task) }
    })
  })
}

test "one worker can begin all of a colleague's backlog, and then leave" {
  check_growth(count => {
    var roster = roster_of(2)
    for task in 0..count { _ = roster.add_task(task, [0, 1, -1 - task]) }
    steps_of(() => {
      _ = roster.begin_tasks(List.filled_by(count, task => (task, 0)))
      expect roster.remove_worker(0).size == count
    })
  })
}

test "beginning half of the tasks takes less work than adding them all, even if demand is uneven" {
  var roster = roster_of(100)
  tasks = Shape.skewed.tasks(20_000, 100)
  pairs = tasks[..10_000].map(((task, workers)) => (task, workers[0]))
  adding = steps_of(() => { _ = roster.add_tasks(tasks) })
  beginning = steps_of(() => { _ = roster.begin_tasks(pairs) })
  expect beginning <= adding
}

test "a takeover takes work in proportion to the tasks, even if they all list the stand-in already" {
  (shape, is_listed, is_half_begun) = (each(shapes), each(false, true), each(false, true))
  check_growth(count => {
    var roster = roster_of(worker_count)
    (tasks, stand_in) = (shape.tasks(count, worker_count), worker_count)
    _ = roster.add_tasks(
      tasks.map(((task, workers)) => (task, if is_listed { workers + [stand_in] } else { workers }))
    )
    if is_half_begun {
      _ = roster.begin_tasks(tasks[..count / 2].map(((task, workers)) => (task, workers[0])))
    }

    steps_of(() => { _ = roster.replace_worker(0, stand_in) })
  })
}

test "tasks that list neither worker don't slow down a takeover" {
  steps = [0, 5000].map(other_count => {
    var roster = roster_of(worker_count)
    _ = roster.add_tasks(List.filled_by(100, task => (task, [0, -1 - task])))
    _ = roster.add_tasks(List.filled_by(other_count, at => (100 + at, [1, -1 - at])))
    steps_of(() => { _ = roster.replace_worker(0, worker_count) })
  })

  expect steps[1] <= steps[0] * 5 / 4
}
