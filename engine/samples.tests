// Random boards for the engine's tests.

import random
import ./balancer { Balancer }
import ./ids { WorkerId }

// A fair board. Its lists lean toward the first workers, so that there are several levels.
pub fn draw_balancer(edit rng: random.Rng) -> Balancer {
  var balancer = Balancer.new()
  worker_count = 1 + rng.below(12)
  for worker in 0..worker_count {
    balancer.push_worker()
    if rng.below(5) > 0 { balancer.arrive(worker) }
  }

  for task in 0..rng.below(80) {
    first = rng.below(1 + rng.below(worker_count))
    workers = List.filled_by(rng.below(4), _ => WorkerId((first + rng.below(3)) % worker_count))
    balancer.push_task()
    balancer.set_eligible(task, Set.of(workers).keys().sorted())
  }

  balancer
}
