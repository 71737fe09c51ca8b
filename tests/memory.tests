// Checks that a roster's memory follows what it holds, and not what has passed through it.

import fairloads { Roster }
import sim

// A copy's hash tables are as large as the original's, so this counts their spare room too.
fn bytes_of(roster: Roster<Int, Int>) -> Int {
  var copies = List<Roster<Int, Int>>()
  sim.bytes_allocated(() => copies.push(roster))
}

test "a backlog that visits each worker in turn leaves no memory behind" {
  var roster = Roster<Int, Int>.new(List.filled_by(20, worker => worker)), sizes = List<Int>()
  for worker in 0..20 { _ = roster.add_task(-1 - worker, [worker]) }
  for worker in 0..20 {
    for task in 0..500 { _ = roster.add_task(task, [worker]) }
    for task in 0..500 { _ = roster.remove_task(task) }
    sizes.push(bytes_of(roster))
  }

  expect sizes[19] <= sizes[0] * 5 / 4
}
