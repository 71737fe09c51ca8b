# fairloads
A Stet package that gives each task to one of the workers allowed to do it, and keeps their loads as level as they can be while tasks and workers come and go. It levels them by chains of handoffs, in which each worker passes one task to the next, and it names the groups whose overload no assignment could avoid. It suits work of equal size, such as support cases, translations or reads from a file's replicas.

## Using it
In your project, run `stet add PATH/TO/THIS/FOLDER local/fairloads`. Then:

```stet
import local/fairloads { Roster }

fn main() {
  // Tasks and workers can be named by any type of Map key that owns its data.
  var desk = Roster<Text, Text>.new(["Ann", "Bo", "Cy"])
  _ = desk.add_tasks([("French lease", ["Ann", "Bo"]), ("German manual", ["Bo", "Cy"])])

  for handoff in desk.add_task("Thai menu", ["Ann"]) {
    Console.print("{handoff.task}: {handoff.from else "nobody"} -> {handoff.to else "nobody"}")
  }

  _ = desk.add_tasks([("Thai visa", ["Ann"]), ("Thai will", ["Ann"])])
  for group in desk.bottlenecks() {
    for skill in group.skills {
      Console.print("{skill.workers.join(", ")} can't be relieved of: {skill.tasks.join(", ")}")
    }
  }
}
```
```text
German manual: Bo -> Cy
French lease: Ann -> Bo
Thai menu: nobody -> Ann
Ann can't be relieved of: Thai menu, Thai visa, Thai will
```

demo/main.stet is a longer example to start from.

| Change | What it does |
|-|-|
| `add_task(task, eligible)`, `add_tasks(pairs)` | Adds one task, or many at once. |
| `remove_task(task)` | Removes a task. |
| `set_eligible(task, eligible)` | Replaces the workers who may do a task. |
| `add_worker(worker, also_eligible_for = [])` | Adds a worker, who may do the tasks that list them and any that you name here. |
| `remove_worker(worker)` | Removes a worker. Tasks still list them, in case they come back. |

Each change returns a `Handoff { task, from, to }` for every task that changed hands. `from` is none for a task that's new or was waiting, and `to` is none for one that was removed or now waits. Adding what's already there, or changing what isn't, fails with a `Refusal` and changes nothing.

A task may list workers who haven't been added, and it waits while none of its workers is there. So a misspelled worker isn't refused: check `waiting()`.

| Question | Answer |
|-|-|
| `assignment()`, `worker_of(task)`, `tasks_of(worker)` | Who holds what. |
| `loads()` | How many tasks each worker holds. |
| `waiting()` | The tasks that no worker in the roster may do. |
| `has_task(task)`, `has_worker(worker)`, `eligible(task)` | What you've told it. |
| `bottlenecks()` | The groups in which someone holds at least two tasks more than the least loaded worker, busiest first. |

A bottleneck's tasks can go to nobody outside it, except to a bottleneck that's busier still. Its `skills` sort those tasks by the workers that they list, and say which of those are in the group, busier or absent. So they show what to teach someone, or whom to call in.

## What's proved
The engine, in engine/, works on numbered tasks and workers. After any series of changes to it (proved.stet):
- Every task with an eligible worker goes to exactly one of them.
- No chain of handoffs could take a task from one worker and end at another holding at least two fewer.
- The busiest worker's count is the lowest possible.

It's also proved that the engine's record of handoffs has just the tasks that changed hands since it was last read, each once and with the right two workers.

The rest is only tested, mostly against a plain model, and against every possible assignment in small cases:
- The Roster turns your names into the engine's numbers and back, and returns that record after each change. A refused change changes nothing.
- Bottlenecks are unavoidable, cover every imbalance, and don't depend on the order of the changes.
- No task changes hands if the assignment still keeps the rules, and adding or removing one task makes the fewest handoffs possible. Other changes may make more than the fewest.
- Every call finishes without a panic. Indexes and sums that aren't proved safe are checked as it runs.

## Speed
Tasks that list the same workers are searched as one. A change to one task takes from microseconds to several milliseconds, since at worst it looks at every distinct list. Adding or removing a worker costs about that for each task that they gain or lose. `add_tasks` loaded a million tasks, for 100 to 20,000 workers, in 1 to 6 seconds. Adding them one by one can take minutes if demand for workers is very uneven. The benchmark peaks at about 2 GB when a million tasks each list a different twenty workers.

To measure it, run `stet build bench/main.stet -o tmp/bench` and then `tmp/bench 100000 1000`.
