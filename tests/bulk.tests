// Checks that no change to many tasks costs much more than writing all of the tasks down, whatever
// their lists look like and whatever came before. A search for each task, through all of the
// others, would cost more and more times that as a roster grows.

import random
import ../test/support/workloads { ListedTask, roster_of }
import ./steps { steps_of }

// Each task lists `listed` workers, drawn from the `reach` who follow some point on a ring. With
// `leaning` above 0, that point is likelier to be near worker 0. It also lists `absent` workers,
// whose numbers are negative.
data RingLayout { workers: Size, reach: Size, listed: Size, leaning: Size, absent: Size }

fn draw_layout(edit rng: random.Rng) -> RingLayout {
  workers = [2, 10, 30, 100][rng.below(4)]
  RingLayout {
    workers,
    reach: [workers, workers, min(workers, 8)][rng.below(3)],
    listed: 2 + rng.below(6),
    leaning: [0, 0, 2][rng.below(3)],
    absent: [0, 0, 1][rng.below(3)],
  }
}

fn RingLayout.draw_tasks(
  self,
  first_task: Int,
  count: Size,
  edit rng: random.Rng,
) -> List<ListedTask> {
  List.filled_by(count, at => {
    var start = rng.below(@workers)
    for _ in 0..@leaning { start = rng.below(start + 1) }
    present = List.filled_by(@listed, _ => (start + rng.below(@reach)) % @workers)
    (first_task + at, present + List.filled_by(@absent, _ => -1 - rng.below(count)))
  })
}

const batch_size = 25_000

test "a change to many tasks costs at most three times as much as writing them all down" {
  set_time_limit(120s)
  var rng = random.new(u64(each(0..24)))
  layout = draw_layout(edit rng)
  first = layout.draw_tasks(0, batch_size, edit rng)
  later = layout.draw_tasks(batch_size, batch_size, edit rng)
  backlog: List<ListedTask> =
    List.filled_by(batch_size / 5, at => (-1 - at, [rng.below(layout.workers.ceil_div(10))]))

  // With nobody present, there's nothing to search for.
  var unstaffed = roster_of(0)
  writing = steps_of(() => { _ = unstaffed.add_tasks(first + backlog + later) })

  var roster = roster_of(layout.workers)
  (newcomer, leaver) = (layout.workers, layout.workers - 1)
  steps = [
    steps_of(() => { _ = roster.add_tasks(first) }),
    steps_of(() => {
      _ = roster.add_worker(newcomer, first[..batch_size / 10].map(task => task.0))
    }),
    steps_of(() => { _ = roster.add_tasks(backlog) }),
    steps_of(() => { _ = roster.add_tasks(later) }),
    steps_of(() => { _ = roster.remove_worker(leaver) }),
    steps_of(() => { _ = roster.add_worker(leaver) }),
    steps_of(() => {
      _ = roster.begin_tasks(first.map(((task, workers)) => (task, workers[0])))
    }),
  ]

  for change_steps in steps { expect change_steps <= 3 * writing }
}
