// Records who holds each task, and which tasks have changed hands.

import ./ids { SkillId, TaskId, WorkerId }
import ./lean { Piles }

// A worker keeps a pile of tasks for each skill.
pub data Place { worker: WorkerId, skill: SkillId }

pub data Move { task: TaskId, from: WorkerId?, to: WorkerId? }

pub type Holdings {
  pub readonly places: List<Place?> = [],
  // These two are indexed by worker.
  pub readonly piles: List<Piles> = [],
  pub readonly loads: List<Size> = [],
  // For each task that was touched since the last `take_moves`, who held it then.
  first_holders: Map<TaskId, WorkerId?> = Map(),
  // The places as they were then.
  pub readonly reported: ProofOnly<List<Place?>> = proof_only([]),
}
  claim @piles.size == @loads.size
  // A task is in the pile that its place names, and in no other.
  claim every task, held in @places {
    if held is some(place) {
      place.worker < @piles.size and @piles[place.worker].has(place.skill, task)
    }
  }
  claim every worker, piles in @piles {
    every skill, pile in piles.by_skill {
      every task in pile.ids {
        task < @places.size
          and @places[task] is some(place)
          and place.worker == worker
          and place.skill == skill
      }
    }
  }
  // A load is the number of tasks that the worker holds.
  claim every worker, load in @loads {
    load == @places.count(held => held is some(place) and place.worker == worker)
  }
  claim @reported.size == @places.size and every task, _ in @first_holders { task < @places.size }
  claim every task, held in @reported {
    if @first_holders.has(task) {
      @first_holders[task] == held?.worker
    } else {
      @places[task] == held
    }
  }

pub fn Holdings.new() -> Holdings { Holdings {} }

// Makes room for the next task, which nobody holds yet.
pub fn Holdings.push_task(edit self) {
  @places.push(none)
  @reported = proof_only(@reported + [none])
}

// Makes room for the next worker, who holds nothing yet.
pub fn Holdings.push_worker(edit self) {
  @piles.push(Piles.new())
  @loads.push(0)
}

pub fn Holdings.holder(self, task: TaskId) -> WorkerId? {
  proved require task < @places.size

  @places[task]?.worker
}

pub fn Holdings.load(self, worker: WorkerId) -> Size {
  proved require worker < @loads.size

  @loads[worker]
}

pub proof fn Holdings.has_no_load(self, worker: WorkerId) {
  require worker < @loads.size and every held in @places { held?.worker != worker }
  claim @loads[worker] == 0
}

pub fn Holdings.has_pile(self, worker: WorkerId, skill: SkillId) -> Bool {
  proved require worker < @piles.size

  @piles[worker].by_skill.has(skill)
}

pub fn Holdings.tasks_of(self, worker: WorkerId) -> List<TaskId> {
  proved require worker < @piles.size
  claim every task in result { task < @places.size and @places[task]?.worker == worker }
  claim every task, held in @places {
    if held is some(place) and place.worker == worker { result.has(task) }
  }

  claim result.all_distinct(task => task)

  var tasks = List<TaskId>()
  piles = @piles[worker].by_skill
  for at in 0..piles.size {
    invariant every task in tasks { task < @places.size and @places[task]?.worker == worker }
    invariant every done in 0..at {
      every task in piles.value_at(done).ids { tasks.has(task) }
    }

    invariant tasks.all_distinct(task => task)
    invariant every task in tasks {
      @places[task] is some(place) and piles.position(place.skill) is some(done) and done < at
    }

    tasks.append(piles.value_at(at).ids.keys())
  }

  tasks
}

// The task on top of a pile. That's usually the last to arrive, so passing it on spares the tasks
// that a worker has had for longer.
pub fn Holdings.top(self, place: Place) -> TaskId {
  proved require place.worker < @piles.size and @piles[place.worker].by_skill.has(place.skill)
  claim result < @places.size and @places[result] == place

  pile = @piles[place.worker].by_skill[place.skill].ids
  pile.key_at(pile.size - 1)
}

// Takes a task from whoever holds it.
pub fn Holdings.lift(edit self, task: TaskId) {
  proved require task < @places.size
  claim task < old @places.size and @places == (old @places).with_item_at(task, none)
  claim @loads.size == old @loads.size
  claim every worker, load in @loads {
    load == (old @loads)[worker] - Int((old self).holder(task) == worker)
  }

  claim every worker in 0..@piles.size {
    (old self).holder(task) == worker or identical(@piles[worker], (old @piles)[worker])
  }

  Place { worker, skill } = @places[task] else return
  @places[task] = none
  @piles[worker].remove(skill, task)
  @loads[worker] -= 1
  _ = @first_holders.get_or_insert(task, worker)
}

// Takes all of a worker's tasks from them, and returns those.
pub fn Holdings.lift_all(edit self, worker: WorkerId) -> List<TaskId> {
  proved require worker < @piles.size
  claim @has_lifted(old self, worker, result)
  claim every held in @places { held?.worker != worker }
  claim every task, held in old @places { result.has(task) == (held?.worker == worker) }
  claim result.all_distinct(task => task) and every task in result { task < @places.size }

  tasks = @tasks_of(worker)
  for task in tasks { @lift(task) }

  tasks
}

// Nobody holds these tasks now, and nothing else has changed but one worker's load.
pub spec fn Holdings.has_lifted(self, before: Holdings, worker: WorkerId, tasks: [TaskId]) -> Bool {
  @places.size == before.places.size
    and @loads.size == before.loads.size
    and (every task, held in @places {
      if tasks.has(task) { held is none } else { held == before.places[task] }
    })
    and every other, load in @loads { other == worker or load == before.loads[other] }
}

// Gives a worker a task that nobody holds.
pub fn Holdings.put(edit self, task: TaskId, place: Place) {
  require @places[task] is none
  proved require place.worker < @piles.size
  claim @places == (old @places).with_item_at(task, some(place))
  claim @loads.size == old @loads.size
  claim every worker, load in @loads { load == (old @loads)[worker] + Int(place.worker == worker) }
  claim every worker, piles in old @piles {
    every skill, _ in piles.by_skill { @piles[worker].by_skill.has(skill) }
  }

  @places[task] = place
  @piles[place.worker].add(place.skill, task)
  @loads[place.worker] += 1
  _ = @first_holders.get_or_insert(task, none)
}

// Returns one move for each task whose holder differs from the one it had at the last call.
pub fn Holdings.take_moves(edit self) -> List<Move> {
  claim @places == old @places and @reported == @places
  claim every move in result {
    move.task < @places.size
      and move.from == (old @reported)[move.task]?.worker
      and move.to == @places[move.task]?.worker
      and move.from != move.to
  }

  claim every later in 0..result.size {
    every at in 0..later { result[at].task != result[later].task }
  }

  claim every task, held in @places {
    if held?.worker != (old @reported)[task]?.worker {
      any move in result { move.task == task }
    }
  }

  var moves = List<Move>()
  for at in 0..@first_holders.size {
    invariant every move in moves {
      @first_holders.position(move.task) is some(done) and done < at
    }

    invariant every done in 0..at {
      if @first_holders.value_at(done) != @places[@first_holders.key_at(done)]?.worker {
        any move in moves { move.task == @first_holders.key_at(done) }
      }
    }

    (task, from) = (@first_holders.key_at(at), @first_holders.value_at(at))
    to = @holder(task)
    if from != to { moves.push(Move { task, from, to }) }
  }

  @first_holders = Map()
  @reported = proof_only(@places)
  moves
}
