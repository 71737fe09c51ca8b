// Lemmas that turn a count of numbered tasks into a count of named ones.

part of fairloads

proof fn slots_are_distinct<T: Exact + Equal>(slots: [T?]) {
  require every later in 0..slots.size {
    every at in 0..later { slots[at] is none or slots[at] != slots[later] }
  }

  claim slots.filter_map(slot => slot).all_distinct(item => item)

  if slots.size > 0 { slots_are_distinct(slots[..slots.size - 1]) }
}

proof fn count_slots<T: Exact>(slots: [T?], test: fn(T) -> Bool) {
  claim slots.filter_map(slot => slot).count(test)
    == slots.count(slot => slot is some(item) and test(item))
}

proof fn count_in_step<A: Exact, B: Exact>(
  a: [A],
  b: [B],
  in_a: fn(A) -> Bool,
  in_b: fn(B) -> Bool,
) {
  require a.size == b.size
  require every at in 0..a.size { in_a(a[at]) == in_b(b[at]) }
  claim a.count(in_a) == b.count(in_b)

  if a.size > 0 { count_in_step(a[..a.size - 1], b[..b.size - 1], in_a, in_b) }
}

// The engine's load for a worker's number is that worker's load.
proof fn Roster.loads_agree(self, worker: Worker) {
  claim @load(worker)
    == if @registry.worker_ids.find(worker) is some(id) {
      @registry.balancer.board.load(id)
    } else {
      0
    }

  count_slots(@registry.task_ids.keys, task => @holder(task) == worker)
  if @registry.worker_ids.find(worker) is some(id) {
    count_in_step(
      @registry.task_ids.keys,
      @registry.balancer.board.holdings.places,
      slot => slot is some(task) and @holder(task) == worker,
      held => held is some(place) and place.worker == id,
    )
  } else {
    prove every task: Task { @holder(task) != worker }
    count_range(@tasks(), task => @holder(task) == worker)
  }
}
