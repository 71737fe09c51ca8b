// Makes each kind of change to a board and its begun tasks, and has leveling.stet make the loads
// fair again.

part balancer_terms

import ./batch { Listing, most_begun_first, neediest_first }
import ./begun { Begun }
import ./board { Board }
import ./holdings { Move }
import ./ids { TaskId, WorkerId }
import ./leveling { has_listed, record_lists, reassign, rebalance }
import ./pins { is_pinned, pin_all, unpin_all, whole_list_has }
import ./search { Search }
import ./skills { in_standard_order }
import ./takeover { hand_over_all }

pub type Balancer {
  pub readonly board: Board = Board {},
  pub readonly begun: Begun = Begun.new(),
  search: Search = Search.new(),
}
  claim @board.is_balanced()
  claim @board.skills.is_tidy()
  claim is_pinned(@board, @begun)
  claim every _, worker in @begun.workers { @board.level(worker) is not none }

// What `change_lists` does with a worker.
pub type ListChange = add | remove

pub fn Balancer.new() -> Balancer { Balancer {} }

// Makes room for the next task, which lists nobody yet.
pub fn Balancer.push_task(edit self) {
  claim @board.holdings.places == old @board.holdings.places + [none]
  claim @board.holdings.reported == old @board.holdings.reported + [none]
  claim @keeps_lists(old self, none)

  @board.push_task()
  @begun.push_task()
}

// Makes room for the next worker, who is absent.
pub fn Balancer.push_worker(edit self) {
  claim @board.levels.size == old @board.levels.size + 1
  claim @keeps_lists(old self, none) and @board.has_same_workers(old @board, none)

  @board.push_worker()
  @begun.push_worker()
}

// A task's whole list, whether or not it's begun.
pub fn Balancer.eligible(self, task: TaskId) -> [WorkerId] {
  proved require task < @board.holdings.places.size
  claim every worker: WorkerId { result.has(worker) == @lists(task, worker) }
  claim result.all_distinct(worker => worker)

  if @begun.has(task) { @begun.skills.eligible(task) } else { @board.skills.eligible(task) }
}

// Whether any task's whole list has a worker.
pub fn Balancer.is_listed(self, worker: WorkerId) -> Bool {
  proved require worker < @board.levels.size
  claim result == any task: TaskId { @lists(task, worker) }

  @board.skills.is_listed(worker) or @begun.skills.is_listed(worker)
}

// The tasks whose whole lists have a worker.
fn Balancer.tasks_listing(self, worker: WorkerId) -> List<TaskId> {
  proved require worker < @board.levels.size
  claim every task: TaskId { result.has(task) == @lists(task, worker) }

  @board.skills.tasks_listing(worker).filter(task => not @begun.has(task))
    + @begun.skills.tasks_listing(worker)
}

// The tasks that an absent worker could be given but another couldn't, in the order in which to
// offer them.
fn Balancer.extra_tasks(self, worker: WorkerId, other: WorkerId) -> List<TaskId> {
  proved require worker < @board.levels.size and @board.levels[worker] is none
  claim every task: TaskId { result.has(task) == @is_extra(task, worker, other) }

  listed = @board.skills.tasks_listing(worker)
  tasks = listed.filter(task => not @board.skills.eligible(task).has(other))
  prove every task: TaskId {
    tasks.has(task) == (listed.has(task) and not @board.skills.lists(task, other))
  }

  // On the board, a begun task lists nobody who is absent.
  prove every task in listed { not @begun.has(task) }
  neediest_first(tasks, @board)
}

pub fn Balancer.begun_tasks_of(self, worker: WorkerId) -> List<TaskId> {
  proved require worker < @board.levels.size
  claim every task: TaskId { result.has(task) == (@begun.worker_of(task) == worker) }
  claim result.all_distinct(task => task)

  @board.holdings.tasks_of(worker).filter(task => @begun.has(task))
}

// Returns one move for each task whose holder differs from the one it had at the last call.
pub fn Balancer.take_moves(edit self) -> List<Move> { @board.holdings.take_moves() }

// Replaces the list of workers who may do a task. An empty list stands for a task that isn't there,
// so this also adds and removes tasks. A begun task stays begun if the list still has its worker.
pub fn Balancer.set_eligible(edit self, task: TaskId, workers: [WorkerId]) {
  proved require task < @board.holdings.places.size
  proved require every worker in workers { worker < @board.levels.size }
  proved require workers.all_distinct(worker => worker)
  claim every worker: WorkerId { @lists(task, worker) == workers.has(worker) }
  claim @keeps_lists(old self, task) and @board.has_same_workers(old @board, none)
  claim @keeps_begun(old self, task)
  claim if (old @begun).worker_of(task) is some(worker) and workers.has(worker) {
    @begun.worker_of(task) == worker
  } else {
    not @begun.has(task)
  }

  // Nothing moves if only absent workers are added or taken off.
  claim if (every worker: WorkerId {
    @board.level(worker) is none or workers.has(worker) == (old self).lists(task, worker)
  }) {
    @board.keeps_holders(old @board)
  }

  if @begun.worker_of(task) is some(worker) and workers.has(worker) {
    @begun.put(task, worker, workers)
  } else {
    @begun.remove(task)
    reassign(edit @board, edit @search, task, workers)
  }
}

// Adds a worker to the list of each of these tasks, or takes an absent one off.
pub fn Balancer.change_lists(edit self, tasks: [TaskId], change: ListChange, worker: WorkerId) {
  proved require worker < @board.levels.size and (change is :add or @board.level(worker) is none)
  proved require every task in tasks { task < @board.holdings.places.size }
  claim @has_relisted(old self, tasks, change, worker)
  claim if tasks.is_empty() or (old @board).level(worker) is none {
    @board.keeps_holders(old @board)
  }

  for at, task in tasks {
    invariant @has_relisted(old self, tasks[..at], change, worker)

    workers = in_standard_order(match change {
      :add => @eligible(task) + [worker]
      :remove => @eligible(task).filter(other => other != worker)
    })

    prove every other: WorkerId {
      workers.has(other) == if other == worker { change is :add } else { @lists(task, other) }
    }

    @set_eligible(task, workers)
  }
}

// Gives lists to tasks that have none yet, and gives those tasks out in this order.
pub fn Balancer.set_lists_of_new_tasks(edit self, batch: [Listing]) {
  proved require batch.all_distinct(listing => listing.task)
  proved require every listing in batch {
    listing.task < @board.holdings.places.size
      and (every worker: WorkerId { not @lists(listing.task, worker) })
      and listing.workers.all_distinct(worker => worker)
      and every worker in listing.workers { worker < @board.levels.size }
  }

  claim has_listed(@board, old @board, batch) and @board.has_same_workers(old @board, none)
  claim every listing in batch {
    every worker: WorkerId { @lists(listing.task, worker) == listing.workers.has(worker) }
  }

  tasks = record_lists(edit @board, batch)
  rebalance(edit @board, edit @search, tasks, [])
}

// Has each of these tasks begun by the worker that it maps to, and levels the rest around them.
pub fn Balancer.begin_all(edit self, beginners: Map<TaskId, WorkerId>) {
  proved require @can_begin(beginners)
  claim @keeps_lists(old self, none) and @board.has_same_workers(old @board, none)
  claim every task: TaskId {
    if beginners.get(task) is some(worker) {
      @begun.worker_of(task) == worker
    } else {
      @begun.worker_of(task) == (old @begun).worker_of(task)
    }
  }

  // They're all lifted before any is placed, so that most find room without a chain.
  holders = pin_all(edit @board, edit @begun, beginners)
  rebalance(edit @board, edit @search, most_begun_first(beginners), holders)
}

// Makes a begun task an ordinary one, and levels the loads.
pub fn Balancer.put_down(edit self, task: TaskId) {
  proved require @begun.has(task)
  claim not @begun.has(task) and @keeps_begun(old self, task)
  claim @keeps_lists(old self, none) and @board.has_same_workers(old @board, none)

  reassign(edit @board, edit @search, task, @begun.skills.eligible(task))
  @begun.remove(task)
}

// Brings in an absent worker, who takes the tasks that were waiting and then relieves the others.
pub fn Balancer.arrive(edit self, worker: WorkerId) {
  proved require worker < @board.levels.size and @board.levels[worker] is none
  claim @board.level(worker) is not none and @board.has_same_workers(old @board, worker)
  claim identical(@board.skills, old @board.skills)

  waiting = @board.waiting_for(worker)
  @board.reset_level(worker)
  rebalance(edit @board, edit @search, waiting, [worker])
}

// Makes a worker absent, and shares out their tasks, including those that they had begun.
pub fn Balancer.leave(edit self, worker: WorkerId) {
  proved require worker < @board.levels.size
  claim @board.level(worker) is none and @board.has_same_workers(old @board, worker)
  claim @keeps_lists(old self, none)
  claim every task: TaskId {
    before = (old @begun).worker_of(task)
    @begun.worker_of(task) == if before == worker { none } else { before }
  }

  prove every task, beginner in @begun.workers { @board.holdings.places[task]?.worker == beginner }
  tasks = @board.holdings.lift_all(worker)

  // So the begun tasks that they held are just those that they began.
  prove every task, beginner in @begun.workers { tasks.has(task) == (beginner == worker) }
  @board.levels[worker] = none
  @board.present.swap_remove(worker)
  unpin_all(edit @board, edit @begun, tasks)
  rebalance(edit @board, edit @search, tasks, [])
}

// Has an absent worker take over from one who is present, and join every list that has the leaver.
pub fn Balancer.replace(edit self, leaver: WorkerId, stand_in: WorkerId) {
  proved require leaver < @board.levels.size and @board.levels[leaver] is not none
  proved require stand_in < @board.levels.size and @board.levels[stand_in] is none
  claim @has_replaced(old self, leaver, stand_in)
  claim every task: TaskId {
    every worker: WorkerId {
      @lists(task, worker)
        == ((old self).lists(task, worker)
          or (worker == stand_in and (old self).lists(task, leaver)))
    }
  }

  claim if (every task: TaskId { not (old self).is_extra(task, stand_in, leaver) }) {
    @board.has_passed_on(old @board, leaver, stand_in)
  }

  // A swap disturbs nobody, but it's only fair if the two could be given just the same tasks. An
  // extra one, which lists the stand-in and not the leaver, may be waiting or with someone busier.
  // So the stand-in is off those lists for the swap. Nothing moves for that, since they're absent.
  extra = @extra_tasks(stand_in, leaver)
  prove extra.is_empty() or @is_extra(extra[0], stand_in, leaver)
  @change_lists(extra, :remove, stand_in)
  @change_lists(@tasks_listing(leaver), :add, stand_in)
  @swap_in(leaver, stand_in)

  // Putting them back is an ordinary change to each list, which only moves what it has to.
  @change_lists(extra, :add, stand_in)
}

// Brings in an absent worker in place of one who could be given just the same tasks. They get all
// of the leaver's, begun or not, and nothing else moves.
fn Balancer.swap_in(edit self, leaver: WorkerId, stand_in: WorkerId) {
  proved require leaver < @board.levels.size and @board.levels[leaver] is not none
  proved require stand_in < @board.levels.size and @board.levels[stand_in] is none
  proved require every task: TaskId {
    if @lists(task, leaver) {
      @lists(task, stand_in)
    } else {
      not @is_extra(task, stand_in, leaver)
    }
  }

  claim @has_replaced(old self, leaver, stand_in) and @keeps_lists(old self, none)
  claim @board.has_passed_on(old @board, leaver, stand_in)

  // The stand-in starts with nothing, and whoever has begun a task holds it.
  prove @board.load(stand_in) == 0 by { @board.holdings.has_no_load(stand_in) }
  prove every task, beginner in @begun.workers { @board.holder(task) == beginner }
  @board.levels[stand_in] = @board.levels[leaver]
  @board.present.add(stand_in)
  hand_over_all(edit @board, edit @begun, leaver, stand_in)

  // So the stand-in has the leaver's load, and the tasks that the leaver had begun.
  prove @board.load(leaver) == 0 by { @board.holdings.has_no_load(leaver) }
  prove every task, beginner in @begun.workers { @board.holder(task) == beginner }
  @board.levels[leaver] = none
  @board.present.swap_remove(leaver)
}
