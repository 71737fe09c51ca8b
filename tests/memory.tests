// Checks that a roster's memory follows what it holds, and not what has passed through it.

import fairloads { Roster }
import random
import sim
import ../test/support/workloads { roster_of }

// A copy's hash tables are as large as the original's, so this counts their spare room too.
fn bytes_of(roster: Roster<Int, Int>) -> Int {
  var copies = List<Roster<Int, Int>>()
  sim.bytes_allocated(() => copies.push(roster))
}

test "a backlog that visits each worker in turn leaves no memory behind" {
  var roster = roster_of(20), sizes = List<Int>()
  for worker in 0..20 { _ = roster.add_task(-1 - worker, [worker]) }
  for worker in 0..20 {
    for task in 0..500 { _ = roster.add_task(task, [worker]) }
    for task in 0..500 { _ = roster.remove_task(task) }
    sizes.push(bytes_of(roster))
  }

  expect sizes[19] <= sizes[0] * 5 / 4
}

const wave_size = 200
const wave_count = 40

// Tasks for a team, which all have the same list, or else each list one absent worker too.
fn wave_for(team: List<Int>, first_task: Int, is_varied: Bool) -> List<(Int, List<Int>)> {
  List.filled_by(
    wave_size,
    at => (first_task + at, if is_varied { team + [-1 - at] } else { team }),
  )
}

test "after any waves of work, memory is in proportion to the most that was held" {
  (team_size, is_varied, left_over) = (each(1, 3), each(false, true), each(0, 3))
  (do_workers_leave, are_tasks_begun) = (each(false, true), each(false, true))
  var rng = random.new(1), roster = Roster<Int, Int>.new()

  // This one is only ever given the tasks that stay, and the last wave.
  var fullest = Roster<Int, Int>.new()
  for wave in 0..wave_count {
    team = List.filled_by(team_size, at => wave * team_size + at)
    var tasks = wave_for(team, wave * wave_size, is_varied)
    rng.shuffle(edit tasks)
    _ = roster.add_tasks(tasks)
    _ = fullest.add_tasks(tasks[..if wave == wave_count - 1 { wave_size } else { left_over }])
    for worker in team {
      _ = roster.add_worker(worker)
      _ = fullest.add_worker(worker)
    }

    if are_tasks_begun {
      pairs = tasks.map(((task, _)) => (task, team[task % team_size]))
      _ = roster.begin_tasks(pairs)
      _ = fullest.begin_tasks(pairs.filter(pair => fullest.has_task(pair.0)))
    }

    if do_workers_leave {
      for worker in team { _ = roster.remove_worker(worker) }
    }

    for (task, _) in tasks[left_over..] { _ = roster.remove_task(task) }
  }

  expect bytes_of(roster) <= 2 * bytes_of(fullest)
}

test "a desk that passes from one stand-in to the next leaves no memory behind" {
  var roster = roster_of(1), sizes = List<Int>()
  for worker in 0..200 {
    // On every other round, no task lists the leaver.
    tasks: List<(Int, List<Int>)> = List.filled_by(worker % 2 * 50, task => (task, [worker]))
    _ = roster.add_tasks(tasks)
    _ = roster.begin_tasks(tasks[..tasks.size / 2].map(((task, _)) => (task, worker)))
    _ = roster.replace_worker(worker, worker + 1)
    for (task, _) in tasks { _ = roster.remove_task(task) }
    sizes.push(bytes_of(roster))
  }

  expect sizes[199] <= sizes[3] * 5 / 4
}
