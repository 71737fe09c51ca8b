# fairloads
This Stet package shares out tasks when each can be done by only some workers. It suits work of equal size, such as support cases, translations or reads from a file's replicas. As tasks and workers come and go, it keeps the loads as level as they can be, by chains of handoffs in which each worker passes one task to the next. When some workers are overloaded anyway, it tells you which skills are scarce.

## Sharing out tasks
In your project, run `stet add PATH/TO/THIS/FOLDER local/fairloads`. Then make a `Roster` of workers, and add each task with a list of those who may do it.

```stet
import local/fairloads { Roster }

fn main() {
  // Tasks and workers can be named by any type of Map key that owns its data.
  var desk = Roster<Text, Text>.new(["Ann", "Bo", "Cy"])
  _ = desk.add_tasks([("French lease", ["Ann", "Bo"]), ("German manual", ["Bo", "Cy"])])

  for handoff in desk.add_task("Thai menu", ["Ann"]) {
    Console.print("{handoff.task}: {handoff.from else "nobody"} -> {handoff.to else "nobody"}")
  }

  _ = desk.add_tasks([("Thai visa", ["Ann"]), ("Thai will", ["Ann"])])
  for group in desk.bottlenecks() {
    for skill in group.skills {
      Console.print("{skill.workers.join(", ")} can't be relieved of: {skill.tasks.join(", ")}")
    }
  }
}
```
```text
German manual: Bo -> Cy
French lease: Ann -> Bo
Thai menu: nobody -> Ann
Ann can't be relieved of: Thai menu, Thai visa, Thai will
```

Only Ann can take the Thai menu, so she passes the lease to Bo, who passes the manual to Cy. demo/main.stet is a longer example.

Expect to wait about four minutes the first time, because Stet proves many of the package's claims again in your project. After that, a small edit releases in a second or so.

A program that says `must not panic` can't be released with this package. That line refuses the checks on indexes and sums that still run here, though they're proved never to fail. Write `must only panic explicitly` instead.

### Making changes
| Change | What it does |
|-|-|
| `add_task(task, eligible)`, `add_tasks(pairs)` | Adds one task, or many at once. |
| `remove_task(task)` | Removes a task. |
| `set_eligible(task, eligible)` | Replaces a task's list of workers. |
| `add_worker(worker, also_eligible_for = [])` | Adds a worker, who joins the lists of any tasks that you name. |
| `remove_worker(worker)` | Removes a worker. Tasks still list them, in case they come back. |
| `replace_worker(leaver, stand_in)` | Removes the leaver and adds the stand-in, who joins every list that has the leaver. No list loses a name. |
| `begin_task(task, worker)`, `begin_tasks(pairs)` | Gives a task to a worker to keep, or many at once. |
| `put_down(task)` | Makes a begun task an ordinary one again. |

Each change returns a `Handoff { task, from, to }` for every task that changed hands, where `none` means nobody. Adding what's already there, or changing what isn't, fails with a `Refusal`. A batch is all or none.

A worker is present while they're in the roster. A task may list absent ones too, and it waits while none of its workers is present. So a misspelled worker isn't refused. To catch one, ask `has_worker` first.

### Asking questions
| Question | What it tells you |
|-|-|
| `assignment()`, `worker_of(task)`, `tasks_of(worker)`, `loads()` | Who holds what, and how much. |
| `is_begun(task)`, `begun_tasks_of(worker)` | Who has begun what. |
| `waiting()` | Which tasks no present worker may do. |
| `has_task(task)`, `has_worker(worker)`, `eligible(task)` | What you've added. |
| `bottlenecks()` | Which groups of workers are unavoidably overloaded. |

A bottleneck's `skills` sort its tasks by the workers that they list, so they show what to teach someone, or whom to call in. A begun task counts as listing only its worker. Teaching wouldn't move it, so it's in `begun_tasks`, and `skills` may be empty.

### Work that has begun
Any task may be handed off until you say that someone has begun it. That can be any present worker whom it lists, even if a colleague holds it. It counts in their load and keeps its whole list, and the other tasks are leveled around it.

Beginning is refused with the first of `:unknown_task`, `:unknown_worker`, `:already_begun` and `:not_eligible` that applies, and putting down with `:unknown_task` or `:not_begun`.

A roster can't be saved. After a restart, add the workers and tasks again, and put the work in hand back with `begin_tasks`. The other tasks may go to different workers than before.

### A stand-in
`replace_worker("Ann", "Di")` has Di take over Ann's tasks, begun or not, while colleagues keep theirs. It's refused with `:unknown_worker` if Ann is absent, and otherwise with `:duplicate_worker` if Di is present. The two aren't linked afterward, so a later task that lists only Ann waits.

If some tasks already list Di but not Ann, Di also gets those that were waiting. Fairness then comes first, so Di may relieve a colleague, and Ann's tasks that aren't begun may go to colleagues.

### Coming back
**Don't end a cover with `replace_worker("Di", "Ann")`.** That's a takeover like any other, so Ann would join every list that has Di, for good, and would have begun all that Di had. That includes Di's own work, and the work of anyone whom Di has covered before, which Ann may not be able to do.

Instead, add Ann, remove Di, and have Ann begin whatever Di had begun that lists her. No list gains a name:

```stet
import local/fairloads { Handoff, Refusal, Roster }

// This makes three changes, and a task may move in each, so carry out the handoffs in order.
fn end_cover(
  edit desk: Roster<Text, Text>,
  stand_in: Text,
  returner: Text,
) -> List<Handoff<Text, Text>> {
  begun = desk.begun_tasks_of(stand_in) else fail Refusal<Text, Text>.unknown_worker(stand_in)
  resumed = begun.filter(task => desk.eligible(task) is some(workers) and workers.has(returner))
  var handoffs = desk.add_worker(returner)
  handoffs += desk.remove_worker(stand_in)
  handoffs + desk.begin_tasks(resumed.map(task => (task, returner)))
}

fn main() {
  var desk = Roster<Text, Text>.new(["Ann"])
  _ = desk.add_task("French lease", ["Ann"])
  _ = desk.begin_task("French lease", "Ann")

  _ = desk.replace_worker("Ann", "Di")
  _ = desk.add_task("Thai menu", ["Di"])
  _ = desk.begin_task("Thai menu", "Di")

  _ = end_cover(edit desk, "Di", "Ann")
  Console.print("Ann has begun: {(desk.begun_tasks_of("Ann") else []).join(", ")}")
  Console.print("Waiting: {desk.waiting().join(", ")}")
}
```
```text
Ann has begun: French lease
Waiting: Thai menu
```

Di's other tasks are no longer begun, and go to whoever may do them, or wait. Di stays on Ann's lists, so she may be given Ann's tasks whenever she's present again, even to cover for someone else. To prevent that, take her off them with `set_eligible`.

## What's proved
These rules hold after any series of changes. The first three are the ones that SPEC.md asks for.

**The loads are fair.**
1. Every task with an eligible worker goes to exactly one of them.
2. No chain of handoffs of tasks that aren't begun could take a task from one worker and end at another holding at least two fewer.
3. The busiest worker's count is the lowest possible with the begun tasks where they are.

**Changes do what they say.**
- A change does just what the table above says to the tasks, their lists and the workers. Its handoffs have just the tasks that changed hands, each once and with the right two workers. The questions all give that same account.
- A change is refused just for the reasons above, and then changes nothing. The refusal has a name that's at fault. A task's second mention in a batch counts as already added or begun, and `begin_tasks` is refused for its first pair at fault.

**Begun work stays put.**
- A begun task stays with its worker, and stays begun just until it's put down or removed, or that worker leaves with no stand-in or is taken off its list. Only `begin_task` and `begin_tasks` begin one that wasn't begun.
- A takeover gives the leaver's begun work to the stand-in, still begun. If every task that lists the stand-in is begun or lists the leaver too, they get all of the leaver's tasks, and no others move. That covers a new name, but may not cover someone who has stood in before.

**Bottlenecks are real.**
- Everyone who holds at least two tasks more than another worker is in exactly one bottleneck, and each bottleneck has someone like that. Its workers each hold its `busiest_load` or one fewer.
- A bottleneck's tasks that aren't begun can go only to its own workers or those of a busier one. However the tasks that aren't begun are given out, one of those workers holds at least its `busiest_load`.
- A bottleneck's `task_count`, `begun_tasks` and `skills` account for just the tasks that it holds. Each skill has the workers that its tasks list, and rightly says which are in the bottleneck, in a busier one or absent.

**Calls are safe.**
- Every call finishes without a panic, unless memory runs out or a name of a recursive type overflows the stack.
- A worker's name is only kept while they're present or some task lists them.

The claims are in fairloads.stet and roster/rules.stet, and they assume that Stet's own libraries do as they claim. They're proved here for `Int` names. For your own types, your release proves again only those that it relies on, which needn't include the rules on fairness.

## What's only tested
Most of these are tested against a plain model, and in small cases against every possible assignment.

**Few tasks move.**
- No task changes hands if the assignment still keeps the rules. In a takeover, the stand-in gets the leaver's tasks and those that were waiting for them, and nothing else moves unless that would be unfair.
- Adding or removing one task makes the fewest handoffs possible. Other changes may make more.
- Ending a cover as shown above changes no list, and the returner has then begun just those of the stand-in's begun tasks that list them.

**Answers are orderly.**
- Bottlenecks come busiest first, are split where workers share no task, and don't depend on the order of the changes. Their skills come scarcest first, one for each list, and no skill or `begun_tasks` repeats a name.
- If several tasks in `add_tasks` are at fault, the refusal has the first.

**Memory and work stay in proportion.**
- Memory follows the most that the roster has held at once, however much passes through it.
- For many shapes of eligibility, adding or beginning a batch, or adding or removing a worker, is at most three times the work of writing all of the tasks down. For several, putting a batch down, finishing a backlog or replacing a worker takes work in proportion to the tasks.
- Absent workers don't slow down a change to tasks that don't list them, and tasks that list neither worker don't slow down a takeover by a new name.

**A program can be released with any allowed names.** `slow/importer.sh` tries fourteen pairs of types in about twenty minutes. Run it after changing the package.

## Speed
These times are measured, and not proved. A change to one task usually takes microseconds, and at worst milliseconds. A takeover by a new name took under 2 milliseconds, with 200,000 tasks that each list three of 1,000 workers.

The time of `add_tasks`, `begin_tasks`, `add_worker` and `remove_worker` grows about in proportion to the roster's tasks. Adding a million tasks for 100 to 20,000 workers took 1 to 6 seconds, and beginning half of them took about as long. The benchmark peaks at about 2.5 GB when a million tasks each list a different twenty workers. These are among the hardest changes that were found:

| Change | Seconds | With twice the tasks |
|-|-|-|
| Adding 200,000 files, each on four of twenty neighbors in a ring of 300 servers | 0.5 | 0.9 |
| Adding a million such files, in a ring of 20,000 | 7 | |
| Removing or adding a server, with a million such files in a ring of 3,000 | 1 | |
| Adding a worker who may do the oldest tenth of 600,000 tasks | 1.5 | 3.3 |
| Adding 400,000 tasks to 480,000, when a tenth of 3,000 workers have a backlog | 1.2 | 2.8 |

### What's still slow
**A takeover by a stand-in whom many tasks list without the leaver.** Each of those tasks costs as much as a change to one task, so the time can grow as the square of the tasks.
- With five of a staff of 100 present, and tasks that each list twenty at random, a takeover by a sixth took 70 seconds for 500,000 tasks, and five and a half minutes for a million. `remove_worker` and then `add_worker`, naming the tasks that list the leaver, took 2 seconds for the million. But those may disturb colleagues, and don't pass on begun work.
- It took 12 seconds when 50,000 tasks were waiting for the stand-in, who had to hand on 25,000 of the leaver's, and no two had the same list.

**Many changes, one by one,** if demand is very uneven or chains are long. The same goes for beginning, putting down and removing tasks as for adding them.
- Adding the 200,000 files above one by one took 25 seconds.
- A million tasks in very uneven demand, for 1,000 workers, took two minutes to add one by one, and 3 seconds as a batch. Adding the workers after their tasks also took two minutes.

To measure the usual shapes, run `stet build bench/main.stet -o tmp/bench` and then `tmp/bench 100000 1000`.
