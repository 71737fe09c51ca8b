// Makes three large changes that need long searches. Each has to take less than ten seconds.

import fairloads { Roster }
import random
import ./support/timing { finish_within }
import ./support/workloads { ListedTask, roster_of }

fn sorted_loads(roster: Roster<Int, Int>) -> List<Size> { roster.loads().values().sorted() }

fn load_nearby_replicas() {
  var rng = random.new(1), roster = roster_of(300)
  files = List.filled_by(200_000, file => {
    first = rng.below(300)
    (file, List.filled_by(4, _ => (first + rng.below(20)) % 300))
  })

  finish_within(10s, "loading files with nearby replicas", () => { _ = roster.add_tasks(files) })
  if sorted_loads(roster) != List.filled(100, Size(666)) + List.filled(200, Size(667)) {
    panic("the servers' loads aren't level")
  }
}

fn hire_for_oldest_tasks() {
  var rng = random.new(1), roster = roster_of(30)
  _ = roster.add_tasks(
    List.filled_by(600_000, task => (task, List.filled_by(8, _ => rng.below(30))))
  )

  oldest = List.filled_by(60_000, task => task)
  finish_within(10s, "hiring for the oldest tasks", () => { _ = roster.add_worker(30, oldest) })
  if sorted_loads(roster) != List.filled(5, Size(19_354)) + List.filled(26, Size(19_355)) {
    panic("the workers' loads aren't level")
  }
}

fn add_batch_after_backlog() {
  var rng = random.new(1), roster = roster_of(3000)
  backlog: List<ListedTask> = List.filled_by(80_000, at => (-1 - at, [rng.below(300)]))
  tasks = List.filled_by(800_000, task => (task, List.filled_by(2, _ => rng.below(3000))))
  _ = roster.add_tasks(tasks[..400_000])
  _ = roster.add_tasks(backlog)

  var one_by_one = copy roster
  for (task, workers) in tasks[400_000..] { _ = one_by_one.add_task(task, workers) }

  finish_within(10s, "a batch after a backlog", () => { _ = roster.add_tasks(tasks[400_000..]) })
  if sorted_loads(roster) != sorted_loads(one_by_one) {
    panic("the batch's loads differ from those of its tasks one by one")
  }
}

fn main() {
  load_nearby_replicas()
  hire_for_oldest_tasks()
  add_batch_after_backlog()
}
