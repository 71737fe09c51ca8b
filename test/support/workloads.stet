// Rosters and tasks that are named by numbers, for the tests, the scripts and the benchmark.

import fairloads { Roster }
import random

// A task with its list, as `add_tasks` takes it.
pub type ListedTask = (Int, List<Int>)

// Its workers are numbered from 0, and it has no tasks.
pub fn roster_of(worker_count: Size) -> Roster<Int, Int> {
  Roster<Int, Int>.new(List.filled_by(worker_count, worker => worker))
}

// Whom each task lists. Absent workers have negative numbers.
// - scattered: three workers at random, so that few tasks share a skill
// - ten_wide, twenty_wide: the same with ten or twenty
// - skewed: three at random, with a strong lean toward the first workers
// - popular: the same, but the first few are in far more demand still
// - ring: three neighbors, as a file's replicas often are, which makes long chains
// - teams: one of fifty teams of up to twenty, some in far more demand than others
// - owned: the one worker on call, and an owner of its own who is absent
// - shifts: one of three who are on shift, and two of many who aren't
pub type Shape =
  | scattered
  | ten_wide
  | twenty_wide
  | skewed
  | popular
  | ring
  | teams
  | owned
  | shifts

// The tasks are numbered from 0, and are the same each time.
pub fn Shape.tasks(self, count: Size, worker_count: Size) -> List<ListedTask> {
  var rng = random.new(1)
  @draw_tasks(count, worker_count, edit rng)
}

pub fn Shape.draw_tasks(
  self,
  count: Size,
  worker_count: Size,
  edit rng: random.Rng,
) -> List<ListedTask> {
  List.filled_by(count, task => (task, @draw_workers(task, worker_count, edit rng)))
}

pub fn Shape.draw_workers(self, task: Int, worker_count: Size, edit rng: random.Rng) -> List<Int> {
  match self {
    :scattered => List.filled_by(3, _ => rng.below(worker_count))
    :ten_wide => List.filled_by(10, _ => rng.below(worker_count))
    :twenty_wide => List.filled_by(20, _ => rng.below(worker_count))
    :skewed => List.filled_by(3, _ => rng.below(1 + rng.below(worker_count)))
    :popular => List.filled_by(3, _ => rng.below(1 + rng.below(1 + rng.below(worker_count))))
    :ring => {
      first = rng.below(worker_count)
      List.filled_by(3, at => (first + at) % worker_count)
    }
    :teams => {
      var team = random.new(u64(rng.below(1 + rng.below(50))))
      List.filled_by(20, _ => team.below(worker_count))
    }
    :owned => [0, -1 - task]
    :shifts => [rng.below(3), -1 - rng.below(1000), -1 - rng.below(1000)]
  }
}
