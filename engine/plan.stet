// Works out fair loads for a whole board at once. A plan is only advice: the balancer checks it as
// it follows it, so a bad one would cost time and handoffs, but couldn't make the loads unfair.
//
// The workers start as one band. It sets a target just below a band's mean load, and passes tasks
// from those above it to those below until no chain is left. That splits the band into those who
// can keep within the target and those who can't, and each part is then leveled by itself. The
// chains are found by Dinic's method, in rounds that each go through the band's lists about twice,
// however many handoffs they make.

import ./board { Board }
import ./holdings { Place }
import ./ids { TaskId, WorkerId }

// These are indexed by task and by worker.
pub data Plan { holders: List<WorkerId?>, levels: List<Size> }

// It starts from the board's holders, and only moves tasks along chains that level the loads.
pub fn plan_for(board: Board) -> Plan {
  proved require board.has_equal_sizes() and board.tracks_presence()
  claim result.fits(board)

  var draft = Draft.new(board), levels = List.filled(board.worker_count(), Size(0))
  var bands: List<Band> = [Band { workers: board.present.keys(), least_level: 0 }]

  // There are fewer than two bands for each worker, and each is split or finished in three turns.
  for _ in 0..6 * board.present.size {
    invariant draft.has_sizes(board.task_count(), levels.size)
    invariant every band in bands { draft.has_workers(band.workers) }

    Band { workers, least_level } = bands.pop() else break
    if draft.are_within(workers, least_level) {
      for worker in workers { levels[worker] = least_level }
      continue
    }

    target = max(least_level, draft.mean_load(workers) - 1)
    (within, above) = draft.split(workers, target)
    if not within.is_empty() { bands.push(Band { workers: within, least_level }) }
    if not above.is_empty() { bands.push(Band { workers: above, least_level: target + 1 }) }
  }

  Plan { holders: take draft.holders, levels }
}

// About how many skills a search could visit in the time that a plan takes, as measured. It's far
// more if many tasks share each skill, since the skills then stay in the processor's cache, while a
// plan still goes through the tasks one by one.
pub fn cost_in_visits(board: Board) -> Size {
  tasks_per_skill = board.task_count() / (board.skills.all.size + 1)
  tasks_per_skill.clamp(4, 256) * max(board.task_count(), board.present.size)
}

// Gives a board the plan's levels, and lifts each task that's to move or doesn't fit those levels.
pub fn Plan.clear_the_way(self, edit board: Board) {
  proved require board.is_ordered() and @fits(board)
  claim board.is_ordered() and board.has_same_inputs(old board)
  claim every worker: WorkerId { board.gap(worker) >= 0 }

  for worker in 0..board.worker_count() {
    if board.is_present(worker) { board.levels[worker] = @levels[worker] }
  }

  for task, holder in @holders {
    invariant board.has_equal_sizes() and every other, held in board.holdings.places {
      if held is some(place) {
        held == (old board).holdings.places[other]
          and (other >= task or board.is_lowest(place.worker, place.skill))
      }
    }

    Place { worker, skill } = board.holdings.places[task] else continue
    if worker != holder or board.levels[worker] != board.lowest_level(skill) {
      board.holdings.lift(task)
    }
  }

  for worker in 0..board.worker_count() {
    invariant board.is_ordered() and every done in 0..worker { board.gap(done) >= 0 }

    if board.levels[worker] is some(level) and board.holdings.load(worker) > level {
      _ = board.holdings.lift_all(worker)
      proof board.holdings.has_no_load(worker)
    }
  }
}

// It has just the board's tasks and workers.
pub spec fn Plan.fits(self, board: Board) -> Bool {
  @holders.size == board.holdings.places.size
    and @levels.size == board.levels.size
    and every holder in @holders {
      if holder is some(worker) { worker < @levels.size }
    }
}

// Workers whose levels haven't been told apart yet.
data Band { workers: List<WorkerId>, least_level: Size }

// In a round, how many handoffs a worker is from someone below the target. Those of other bands
// are left out, and so are those who turn out to lead nowhere.
type Distance = handoffs(Size) | unreached | left_out

// An assignment in plain lists, which are much faster to go through than a board.
type Draft {
  holders: List<WorkerId?>,
  // The rest are indexed by worker.
  loads: List<Size>,
  // The tasks that list them. The last are tried first, since those are likeliest to be new.
  options: List<List<TaskId>>,
  // How many of their options are left to try in this round.
  untried: List<Size>,
  distances: List<Distance>,
}
  claim @options.size == @loads.size and @untried.size == @loads.size
  claim @distances.size == @loads.size
  claim every holder in @holders {
    if holder is some(worker) { worker < @loads.size }
  }
  claim every worker, tasks in @options {
    @untried[worker] <= tasks.size and every task in tasks { task < @holders.size }
  }

spec fn Draft.has_sizes(self, task_count: Int, worker_count: Int) -> Bool {
  @holders.size == task_count and @loads.size == worker_count
}

spec fn Draft.has_workers(self, workers: [WorkerId]) -> Bool {
  every worker in workers { worker < @loads.size }
}

// Each task that nobody holds goes to the least loaded of its workers.
fn Draft.new(board: Board) -> Draft {
  proved require board.has_equal_sizes()
  claim result.has_sizes(board.task_count(), board.worker_count())

  var holders = List<WorkerId?>(), loads = copy board.holdings.loads
  var options = List.filled(loads.size, List<TaskId>())
  for task in 0..board.task_count() {
    invariant holders.size == task and loads.size == board.levels.size
    invariant options.size == loads.size
    invariant every load in loads { load <= board.task_count() + task }
    invariant every holder in holders {
      if holder is some(worker) { worker < loads.size }
    }

    invariant every tasks in options {
      every other in tasks { other < board.task_count() }
    }

    var idlest: WorkerId? = none
    for worker in board.skills.eligible(task) {
      if not board.is_present(worker) { continue }
      options[worker].push(task)
      if loads[worker] <= loads[idlest else worker] { idlest = worker }
    }

    holder = board.holdings.holder(task)
    if holder is none and idlest is some(worker) { loads[worker] += 1 }
    holders.push(holder else idlest)
  }

  untried = List.filled(loads.size, Size(0))
  distances = List.filled(loads.size, Distance.left_out)
  Draft { holders, loads, options, untried, distances }
}

fn Draft.are_within(self, workers: [WorkerId], limit: Size) -> Bool {
  proved require @has_workers(workers)

  workers.all(worker => @loads[worker] <= limit)
}

// This is rounded up.
fn Draft.mean_load(self, workers: [WorkerId]) -> Size {
  proved require @has_workers(workers) and not workers.is_empty()

  var total: i128 = 0
  for worker in workers { total += @loads[worker] }

  Size((total + workers.size - 1) / workers.size)
}

// Levels a band toward a target. It returns those who can keep within it, and then the rest, who
// hold at least that many and no task that the first could take.
fn Draft.split(edit self, workers: [WorkerId], target: Size) -> (List<WorkerId>, List<WorkerId>) {
  proved require @has_workers(workers)
  claim @has_sizes(old @holders.size, old @loads.size)
  claim @has_workers(result.0) and @has_workers(result.1)

  // The shortest chain is longer in each round.
  for _ in 0..workers.size {
    if not @start_round(workers, target) { break }
    for worker in workers {
      for _ in @loads[worker]..target {
        if not @pull(worker, target) { break }
      }
    }
  }

  can_all_keep_within = @are_within(workers, target)
  var within = List<WorkerId>(), above = List<WorkerId>()
  for worker in workers {
    is_above = @distances[worker] is :unreached and not can_all_keep_within
    if is_above { above.push(worker) } else { within.push(worker) }
    @distances[worker] = :left_out
  }

  (within, above)
}

// Measures a band's distances, breadth first. It returns whether it reached anyone who is above
// the target.
fn Draft.start_round(edit self, workers: [WorkerId], target: Size) -> Bool {
  proved require @has_workers(workers)
  claim @has_sizes(old @holders.size, old @loads.size)

  var reached = List<(WorkerId, Size)>()
  for worker in workers {
    invariant every (other, distance) in reached { other < @loads.size and distance == 0 }

    @untried[worker] = @options[worker].size
    @distances[worker] = if @loads[worker] < target { :handoffs(0) } else { :unreached }
    if @loads[worker] < target { reached.push((worker, 0)) }
  }

  for at in 0..workers.size {
    invariant every (other, distance) in reached { other < @loads.size and distance <= at }

    if at >= reached.size or reached.size == workers.size { break }
    (taker, distance) = reached[at]
    for task in @options[taker] {
      invariant every (other, further) in reached { other < @loads.size and further <= at + 1 }

      if @holders[task] is some(giver) and @distances[giver] is :unreached {
        @distances[giver] = :handoffs(distance + 1)
        reached.push((giver, distance + 1))
      }
    }
  }

  reached.any(((worker, _)) => @loads[worker] > target)
}

// Looks depth first for a chain to a worker from someone above the target, and makes its handoffs.
fn Draft.pull(edit self, worker: WorkerId, target: Size) -> Bool {
  proved require worker < @loads.size and @loads[worker] < target
  claim @has_sizes(old @holders.size, old @loads.size)
  claim @loads[worker] <= (old @loads)[worker] + 1

  // Each worker joins the chain at most once, and leaves it at most once.
  var chain = List<(WorkerId, TaskId)>(), end = worker
  for _ in 0..2 * @loads.size {
    invariant end < @loads.size and @loads == old @loads and @holders == old @holders
    invariant every (taker, task) in chain { taker < @loads.size and task < @holders.size }

    if @loads[end] > target {
      for (taker, task) in chain { @holders[task] = taker }
      @loads[end] -= 1
      @loads[worker] += 1
      return true
    }

    if @next_option(end, chain.size + 1) is some((task, giver)) {
      chain.push((end, task))
      end = giver
    } else {
      @distances[end] = :left_out
      (end, _) = chain.pop() else break
    }
  }

  false
}

// A task that a worker could take from someone at this distance, and who that is.
fn Draft.next_option(edit self, taker: WorkerId, distance: Size) -> (TaskId, WorkerId)? {
  proved require taker < @loads.size
  claim if result is some((task, giver)) { task < @holders.size and giver < @loads.size }

  for at in reverse 0..@untried[taker] {
    task = @options[taker][at]
    if @holders[task] is some(giver) and @distances[giver] == :handoffs(distance) {
      @untried[taker] = at + 1
      return (task, giver)
    }
  }

  none
}
