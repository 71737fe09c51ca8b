// Times each kind of change on several shapes of eligibility. Its arguments are the numbers of
// tasks and of workers.

import random
import ../test/support/workloads { ListedTask, Shape, roster_of }

const shapes: List<Shape> = [:scattered, :twenty_wide, :ring, :teams, :skewed]

// `work` returns the number of things that it did.
fn timed<E>(noun: Str, work: fn() -> Int fails E) -> Text fails E {
  start = Clock.monotonic()
  count = work()
  "{count} {noun} in {(Clock.monotonic() - start).ms()} ms"
}

// In a new roster, half of the tasks are begun, each by the first worker who was drawn for it.
fn time_begun_work(tasks: [ListedTask], worker_count: Size) -> List<Text> {
  var roster = roster_of(worker_count)
  _ = roster.add_tasks(tasks)
  pairs = tasks[..tasks.size / 2].map(((task, workers)) => (task, workers[0]))
  begin = timed("tasks begun", () => {
    _ = roster.begin_tasks(pairs)
    pairs.size
  })

  put_down = timed("tasks put down", () => {
    for (task, _) in pairs { _ = roster.put_down(task) }
    pairs.size
  })

  [begin, put_down]
}

fn time_shape(shape: Shape, task_count: Size, worker_count: Size) {
  var rng = random.new(1), roster = roster_of(worker_count)
  tasks = shape.draw_tasks(task_count, worker_count, edit rng)
  batch = timed("tasks", () => roster.add_tasks(tasks).size)
  task_changes = timed("task changes", () => {
    rounds = min(task_count, 1000)
    for task in 0..rounds {
      new_task = task_count + task
      _ = roster.add_task(new_task, shape.draw_workers(new_task, worker_count, edit rng))
      _ = roster.set_eligible(task, shape.draw_workers(task, worker_count, edit rng))
      _ = roster.remove_task(task)
    }

    3 * rounds
  })

  worker_changes = timed("handoffs for 10 workers to leave and return", () => {
    var handoffs = 0
    for _ in 0..10 {
      worker = rng.below(worker_count)
      handoffs += roster.remove_worker(worker).size
      handoffs += roster.add_worker(worker).size
    }

    handoffs
  })

  every_task = roster.assignment().keys()
  hire = timed(
    "handoffs to a worker who may do anything",
    () => roster.add_worker(worker_count, every_task).size,
  )
  report = timed("bottlenecks", () => roster.bottlenecks().size)
  takeovers = timed("handoffs for up to 10 takeovers", () => {
    var handoffs = 0
    for worker in 0..min(worker_count, 10) {
      handoffs += roster.replace_worker(worker, -1 - worker).size
    }

    handoffs
  })

  times = [batch, task_changes, worker_changes, hire, report, takeovers]
    + time_begun_work(tasks, worker_count)
  Console.print("{shape.name}:\n  {times.join("\n  ")}")
  _ = Stdout.flush()
}

fn main() -> u8 {
  sizes = Env.args().map(arg => Size.of(try arg.to_int()))
  if sizes is [some(task_count), some(worker_count)] and worker_count > 0 {
    for shape in shapes { time_shape(shape, task_count, worker_count) }
    return 0
  }

  Log.line("usage: bench TASKS WORKERS")
  2
}
