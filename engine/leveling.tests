import random
import ./samples { draw_balancer }

test "following any plan, however bad, ends with loads that are as fair as before" (seed: u64) {
  var rng = random.new(seed), search = Search.new()
  fair = draw_balancer(edit rng).board
  plan = Plan {
    holders: List.filled_by(fair.task_count(), _ => some(WorkerId(rng.below(fair.worker_count())))),
    levels: List.filled_by(fair.worker_count(), _ => Size(rng.below(20))),
  }

  var board = copy fair
  follow(edit board, edit search, plan)
  expect board.holdings.loads.sorted() == fair.holdings.loads.sorted()
}
