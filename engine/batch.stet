// Chooses the order in which a batch of tasks is added, begun or offered to a stand-in. Any order
// ends with fair loads, so this only affects the time and the handoffs that it takes.

import ./board { Board }
import ./ids { TaskId, WorkerId }

pub data Listing { task: TaskId, workers: List<WorkerId> }

// Puts first the tasks whose workers are all in high demand. Otherwise a worker whom few tasks list
// keeps falling behind, and it takes a long search to find each task that they could have.
pub fn sort_by_demand(edit batch: List<Listing>, board: Board) {
  proved require every listing in batch {
    every worker in listing.workers { worker < board.levels.size }
  }

  claim is_permutation(batch, old batch)

  var demand = Map<WorkerId, F64>()
  for listing in batch {
    share = 1.0 / F64(listing.workers.count(worker => board.is_present(worker)))
    for worker in listing.workers {
      if board.is_present(worker) { demand.get_or_insert(worker, 0.0) += share }
    }
  }

  var ranked = List<(F64, Listing)>()
  ranked.reserve(batch.size)
  for at, listing in take replace(edit batch, []) {
    invariant ranked.map(entry => entry.1) == (old batch)[..at]

    var least = F64.infinity()
    for worker in listing.workers {
      if demand.get(worker) is some(amount) and amount < least { least = amount }
    }

    ranked.push((least, listing))
  }

  // Floats that aren't negative are in the same order as their bits, which are faster to sort by.
  spec unsorted = ranked
  ranked.sort_by_int(entry => -Int(entry.0.bits() >> 1))
  proof permutation_map(ranked, unsorted, entry => entry.1)
  spec listings = ranked.map(entry => entry.1)
  for at, (_, listing) in take ranked {
    invariant batch == listings[..at]

    batch.push(listing)
  }
}

// The tasks, grouped by worker, with those who begin the most first. Then each worker sheds their
// other tasks while colleagues still have room, and rises alone instead of with a whole level.
pub fn most_begun_first(beginners: Map<TaskId, WorkerId>) -> List<TaskId> {
  claim every task: TaskId { result.has(task) == beginners.has(task) }
  claim result.all_distinct(task => task)

  var counts = Map<WorkerId, Size>()
  for at in 0..beginners.size {
    invariant every done in 0..at { counts.has(beginners.value_at(done)) }
    invariant every _, count in counts { count <= at }

    counts.get_or_insert(beginners.value_at(at), 0) += 1
  }

  var ranked = beginners.keys().map(task => (counts[beginners[task]], beginners[task], task))
  spec unsorted = ranked
  ranked.sort_by(entry => (-entry.0, entry.1))
  proof permutation_distinct(ranked, unsorted, entry => entry.2)
  ranked.map(entry => entry.2)
}

// The order in which to offer tasks to a stand-in. Those that are waiting go first, since they may
// leave the stand-in too busy to be given any of a colleague's. Then each is from whoever would be
// busiest by then, since a colleague who gave too many would have to take others' to make up.
pub fn neediest_first(tasks: [TaskId], board: Board) -> List<TaskId> {
  proved require every task in tasks { task < board.holdings.places.size }
  claim every task: TaskId { result.has(task) == tasks.has(task) }

  var offered = Map<WorkerId, Size>(), ranked = List<(Int, TaskId)>()
  for at, task in tasks {
    invariant ranked.map(entry => entry.1) == tasks[..at]
    invariant every _, count in offered { count <= at }

    var rank = Int.min_value()
    if board.holdings.holder(task) is some(holder) {
      edit count = offered.get_or_insert(holder, 0)
      rank = count - board.holdings.load(holder)
      count += 1
    }

    ranked.push((rank, task))
  }

  ranked.sort_by(entry => entry.0)
  ranked.map(entry => entry.1)
}

test "tasks that a spare worker could take go last" {
  var board = Board {}
  for _ in 0..3 { board.push_worker() }
  board.levels = [0, 0, none]
  var batch: List<Listing> = [
    Listing { task: 0, workers: [0, 1] },
    Listing { task: 1, workers: [0, 2] },
    Listing { task: 2, workers: [0] },
  ]

  sort_by_demand(edit batch, board)
  expect batch.map(listing => listing.task) == [1, 2, 0]
}

expect most_begun_first(Map.of_pairs([(0, 7), (1, 9), (2, 8), (3, 9)])) == [1, 3, 0, 2]
