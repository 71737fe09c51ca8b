// Times each kind of change on several shapes of eligibility. Its arguments are the numbers of
// tasks and of workers.

import fairloads { Roster }
import random

// - scattered: each task lists three workers at random, so that few share a skill
// - wide: the same with twenty
// - ring: three neighbors, as a file's replicas often are, which makes long chains
// - teams: one of fifty teams of up to twenty, some in far more demand than others
// - skewed: three at random, with a strong lean toward some workers
type Shape = scattered | wide | ring | teams | skewed

fn draw_workers(shape: Shape, worker_count: Size, edit rng: random.Rng) -> List<Int> {
  match shape {
    :scattered => List.filled_by(3, _ => rng.below(worker_count))
    :wide => List.filled_by(20, _ => rng.below(worker_count))
    :ring => {
      first = rng.below(worker_count)
      List.filled_by(3, at => (first + at) % worker_count)
    }
    :teams => {
      var team = random.new(u64(rng.below(1 + rng.below(50))))
      List.filled_by(20, _ => team.below(worker_count))
    }
    :skewed => List.filled_by(3, _ => rng.below(1 + rng.below(worker_count)))
  }
}

// `work` returns the number of things that it did.
fn timed<E>(noun: Str, work: fn() -> Int fails E) -> Text fails E {
  start = Clock.monotonic()
  count = work()
  "{count} {noun} in {(Clock.monotonic() - start).ms()} ms"
}

// In a new roster, half of the tasks are begun, each by the first worker who was drawn for it.
fn time_begun_work(tasks: [(Int, List<Int>)], worker_count: Size) -> List<Text> {
  var roster = Roster<Int, Int>.new(List.filled_by(worker_count, id => id))
  _ = roster.add_tasks(tasks)
  pairs = tasks[..tasks.size / 2].map(((task, workers)) => (task, workers[0]))
  begin = timed("tasks begun", () => {
    _ = roster.begin_tasks(pairs)
    pairs.size
  })

  put_down = timed("tasks put down", () => {
    for (task, _) in pairs { _ = roster.put_down(task) }
    pairs.size
  })

  [begin, put_down]
}

fn time_shape(shape: Shape, task_count: Size, worker_count: Size) {
  var rng = random.new(1), roster = Roster<Int, Int>.new(List.filled_by(worker_count, id => id))
  tasks = List.filled_by(task_count, id => (id, draw_workers(shape, worker_count, edit rng)))
  batch = timed("tasks", () => roster.add_tasks(tasks).size)
  task_changes = timed("task changes", () => {
    rounds = min(task_count, 1000)
    for task in 0..rounds {
      _ = roster.add_task(task_count + task, draw_workers(shape, worker_count, edit rng))
      _ = roster.set_eligible(task, draw_workers(shape, worker_count, edit rng))
      _ = roster.remove_task(task)
    }

    3 * rounds
  })

  worker_changes = timed("handoffs for 10 workers to leave and return", () => {
    var handoffs = 0
    for _ in 0..10 {
      worker = rng.below(worker_count)
      handoffs += roster.remove_worker(worker).size
      handoffs += roster.add_worker(worker).size
    }

    handoffs
  })

  every_task = roster.assignment().keys()
  hire = timed(
    "handoffs to a worker who may do anything",
    () => roster.add_worker(worker_count, every_task).size,
  )
  report = timed("bottlenecks", () => roster.bottlenecks().size)
  takeovers = timed("handoffs for up to 10 takeovers", () => {
    var handoffs = 0
    for worker in 0..min(worker_count, 10) {
      handoffs += roster.replace_worker(worker, -1 - worker).size
    }

    handoffs
  })

  times = [batch, task_changes, worker_changes, hire, report, takeovers]
    + time_begun_work(tasks, worker_count)
  Console.print("{shape.name}:\n  {times.join("\n  ")}")
  _ = Stdout.flush()
}

fn main() -> u8 {
  sizes = Env.args().map(arg => Size.of(try arg.to_int()))
  if sizes is [some(task_count), some(worker_count)] and worker_count > 0 {
    for shape in Shape.all { time_shape(shape, task_count, worker_count) }
    return 0
  }

  Log.line("usage: bench TASKS WORKERS")
  2
}
