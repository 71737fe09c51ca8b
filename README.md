# fairloads
A Stet package that gives each task to one of the workers allowed to do it, and keeps their loads as level as they can be while tasks and workers come and go. It levels them by chains of handoffs, in which each worker passes one task to the next, and it names the groups that no assignment could relieve, except by burdening a busier one. Work that has begun stays with its worker, or goes to their stand-in. It suits work of equal size, such as support cases, translations or reads from a file's replicas.

## Using it
In your project, run `stet add PATH/TO/THIS/FOLDER local/fairloads`. Then:

```stet
import local/fairloads { Roster }

fn main() {
  // Tasks and workers can be named by any type of Map key that owns its data.
  var desk = Roster<Text, Text>.new(["Ann", "Bo", "Cy"])
  _ = desk.add_tasks([("French lease", ["Ann", "Bo"]), ("German manual", ["Bo", "Cy"])])

  for handoff in desk.add_task("Thai menu", ["Ann"]) {
    Console.print("{handoff.task}: {handoff.from else "nobody"} -> {handoff.to else "nobody"}")
  }

  _ = desk.add_tasks([("Thai visa", ["Ann"]), ("Thai will", ["Ann"])])
  for group in desk.bottlenecks() {
    for skill in group.skills {
      Console.print("{skill.workers.join(", ")} can't be relieved of: {skill.tasks.join(", ")}")
    }
  }
}
```
```text
German manual: Bo -> Cy
French lease: Ann -> Bo
Thai menu: nobody -> Ann
Ann can't be relieved of: Thai menu, Thai visa, Thai will
```

demo/main.stet is a longer example to start from.

Expect to wait about four minutes the first time, because Stet proves many of the package's claims again in your project. On four cores with nothing cached, `stet add` took about 170 seconds, `stet build` 4, and the first `stet release` about 80. The next release, after a small edit, took a second or so.

A program that says `must not panic` can't be released with this package. That line covers its packages too, and refuses the checks on indexes and sums that still run here, though they're proved never to fail. Write `must only panic explicitly` instead, which still has a release prove your own code's checks.

| Change | What it does |
|-|-|
| `add_task(task, eligible)`, `add_tasks(pairs)` | Adds one task, or many at once. |
| `remove_task(task)` | Removes a task. |
| `set_eligible(task, eligible)` | Replaces the workers who may do a task. |
| `add_worker(worker, also_eligible_for = [])` | Adds a worker, who may do the tasks that list them and any that you name here. |
| `remove_worker(worker)` | Removes a worker. Tasks still list them, in case they come back. |
| `replace_worker(leaver, stand_in)` | Removes the leaver and adds the stand-in, who joins every list that has the leaver. No list loses a name. |
| `begin_task(task, worker)`, `begin_tasks(pairs)` | Gives a task to a worker to keep, or many at once. |
| `put_down(task)` | Makes a begun task an ordinary one again. |

Each change returns a `Handoff { task, from, to }` for every task that changed hands. `from` is none for a task that's new or was waiting, and `to` is none for one that was removed or now waits. Adding what's already there, or changing what isn't, fails with a `Refusal` and changes nothing.

A task may list workers who haven't been added, and it waits while none of its workers is there. So a misspelled worker isn't refused, and `waiting()` only shows it if the task has nobody else. To catch one, ask `has_worker` first.

| Question | Answer |
|-|-|
| `assignment()`, `worker_of(task)`, `tasks_of(worker)` | Who holds what. |
| `is_begun(task)`, `begun_tasks_of(worker)` | Who has begun what. |
| `loads()` | How many tasks each worker holds. |
| `waiting()` | The tasks that no worker in the roster may do. |
| `has_task(task)`, `has_worker(worker)`, `eligible(task)` | What you've told it. |
| `bottlenecks()` | The groups in which someone holds at least two tasks more than the least loaded worker, busiest first. |

A bottleneck's tasks can go to nobody outside it, except to a bottleneck that's busier still. Its `skills` sort those tasks by the workers that they list, and say which of those are in the group, busier or absent. So they show what to teach someone, or whom to call in.

### Work that has begun
Any task may be handed off until you say that someone has begun it. That can be any present worker whom it lists, even if a colleague holds it. It counts in their load, and the other tasks are leveled around it. It keeps its whole list, and stays begun until it's put down or removed, or its worker leaves with no stand-in or is taken off that list.

Beginning is refused with the first of `:unknown_task`, `:unknown_worker`, `:already_begun` and `:not_eligible` that applies, and putting down with `:unknown_task` or `:not_begun`. A batch is all or none.

A roster can't be saved. After a restart, add the workers and tasks again, and then put the work in hand back with one call of `begin_tasks`. The other tasks may go to different workers than before.

Bottlenecks are found as if each begun task listed only its worker. Teaching someone wouldn't move those tasks, so they're in a bottleneck's `begun_tasks` and not its `skills`, which may be empty. Its `task_count` includes both kinds.

### A stand-in
`replace_worker("Ann", "Di")` has Di take over Ann's desk as one change. Di gets the tasks that Ann held, and colleagues keep theirs. What Ann had begun is now begun by Di. It's refused with `:unknown_worker` if Ann isn't present, and otherwise with `:duplicate_worker` if Di is. The two aren't linked afterward, so a task that's added later and lists only Ann waits.

Some tasks may already list Di but not Ann. Di then gets those that were waiting too. If the loads would still be as level as they can be, nothing else moves. Otherwise fairness comes first, so Di may relieve a colleague, and Ann's tasks that aren't begun may go to colleagues.

### Coming back
**Don't end a cover with `replace_worker("Di", "Ann")`.** That's a takeover like any other, so Ann would join every list that has Di, for good, and would have begun all that Di had. That includes Di's own work, and the work of anyone whom Di has covered before, which Ann may not be able to do.

Instead, add Ann, remove Di, and have Ann begin whatever Di had begun that lists her. No list gains a name:

```stet
import local/fairloads { Handoff, Refusal, Roster }

// This makes three changes, and a task may move in each, so carry out the handoffs in order.
fn end_cover(
  edit desk: Roster<Text, Text>,
  stand_in: Text,
  returner: Text,
) -> List<Handoff<Text, Text>> {
  begun = desk.begun_tasks_of(stand_in) else fail Refusal<Text, Text>.unknown_worker(stand_in)
  resumed = begun.filter(task => desk.eligible(task) is some(workers) and workers.has(returner))
  var handoffs = desk.add_worker(returner)
  handoffs += desk.remove_worker(stand_in)
  handoffs + desk.begin_tasks(resumed.map(task => (task, returner)))
}

fn main() {
  var desk = Roster<Text, Text>.new(["Ann"])
  _ = desk.add_task("French lease", ["Ann"])
  _ = desk.begin_task("French lease", "Ann")

  _ = desk.replace_worker("Ann", "Di")
  _ = desk.add_task("Thai menu", ["Di"])
  _ = desk.begin_task("Thai menu", "Di")

  _ = end_cover(edit desk, "Di", "Ann")
  Console.print("Ann has begun: {(desk.begun_tasks_of("Ann") else []).join(", ")}")
  Console.print("Waiting: {desk.waiting().join(", ")}")
}
```
```text
Ann has begun: French lease
Waiting: Thai menu
```

Di's other tasks are no longer begun, and go to whoever may do them, or wait. Di stays on Ann's lists, so she may be given Ann's tasks whenever she's present again, even to cover for someone else. To prevent that, take her off them with `set_eligible`.

## What's proved
These hold of a `Roster` after any series of changes, in terms of your own names:
- Every task with an eligible worker goes to exactly one of them.
- A begun task is with its worker, and stays begun just until it's put down or removed, or that worker leaves with no stand-in or is taken off its list. Only `begin_task` and `begin_tasks` begin one that wasn't begun.
- After a takeover, the work that the leaver had begun is with the stand-in, and is still begun. Every other task is begun by the same worker as before, or still by nobody.
- If no task lists the stand-in yet, a takeover gives them the leaver's tasks and moves no others. The same holds if each task that lists them is begun or lists the leaver too. Someone who has stood in before is still on that desk's lists, so this may not cover them.
- No chain of handoffs of tasks that aren't begun could take a task from one worker and end at another holding at least two fewer.
- The busiest worker's count is the lowest possible with the begun tasks where they are.
- A change does what the table above says to the tasks, their lists and the workers, and touches no others.
- Its handoffs have just the tasks that changed hands, each once and with the right two workers.
- Beginning, putting down and taking over are refused just for the reasons above, in that order. `begin_tasks` is refused for its first pair at fault, and a task's second mention counts as already begun.
- Any other change is refused just when it adds what's already there, repeats a task in a batch, or changes what isn't there. The refusal has a name that's at fault.
- A change that's refused changes nothing.
- The questions all give that same account of who holds what, who has begun what, and who may do what.
- Everyone who holds at least two tasks more than another worker is in exactly one bottleneck, and each bottleneck has someone like that. Its workers each hold its `busiest_load` or one fewer.
- A bottleneck's tasks that aren't begun can go only to its own workers or those of a busier one. However the tasks that aren't begun are given out, someone in that bottleneck or a busier one holds at least its `busiest_load`.
- A bottleneck's `task_count` is the number of tasks that it holds. Its `begun_tasks` has just those that are begun, and its skills have just the rest. Each skill has just the workers that its tasks list, and rightly says which are in the bottleneck, in a busier one or absent.
- A worker's name is only kept while they're present or some task lists them.
- Every call finishes without a panic, unless memory runs out. How long it takes isn't proved. The checks on indexes and sums still run, but can't fail.

The claims are in fairloads.stet and roster/rules.stet, and roster/terms.stet and roster/bottleneck_terms.stet define their words. They're proved here for `Int` names. For your own types, your release proves again only the claims that it relies on, which needn't include the rules on fairness. They assume that Stet's own libraries do as they claim. A name of a recursive type could still be nested deeply enough to overflow the stack.

The rest is only tested, mostly against a plain model, and against every possible assignment in small cases:
- No task changes hands if the assignment still keeps the rules. So nothing moves when a worker begins their own task, a begun task's new list still has its worker, or a task is put down while the loads are as level as they can be.
- Any stand-in gets the leaver's tasks and those that were waiting for the stand-in, and nothing else moves, unless that would leave the loads unfair.
- Ending a cover as shown above changes no list, and the returner has then begun just those of the stand-in's begun tasks that list them.
- Adding or removing one task makes the fewest handoffs possible. Other changes may make more than the fewest.
- Bottlenecks come busiest first, and their skills scarcest first. Tasks that list the same workers make one skill, and no task or worker is in a skill or in `begun_tasks` twice.
- Bottlenecks are split where workers share no task, and don't depend on the order of the changes.
- If several of the tasks in `add_tasks` are at fault, the refusal has the first.
- Memory stays in proportion to the most that the roster has held at once, however many tasks and workers pass through.
- For many shapes of eligibility, adding or beginning a batch, or adding or removing a worker, is at most three times the work of writing all of the roster's tasks down.
- For several shapes, the work of putting a batch down, finishing a backlog or replacing a worker is in proportion to the tasks. That isn't true of every shape (see Speed).
- Absent workers don't slow down a change to tasks that don't list them, and tasks that list neither worker don't slow down a takeover by a stand-in whom no task lists yet.

That a program can be released with any allowed names is only tested too, with fourteen pairs of types. After changing the package, run `slow/importer.sh`, which does that in about twenty minutes.

## Speed
Tasks that list the same workers are searched as one. A change to one task usually takes microseconds, and at worst looks at every distinct list, which takes milliseconds.

`add_tasks`, `begin_tasks`, `add_worker` and `remove_worker` make such a search for each task that they move. If those searches run long, they level the whole roster at once instead, so their time grows about in proportion to its tasks. `add_tasks` loaded a million tasks, for 100 to 20,000 workers, in 1 to 6 seconds, and `begin_tasks` began half of them in about as long. The benchmark peaks at about 2.5 GB when a million tasks each list a different twenty workers. These are among the hardest that were found:

| Change | Seconds | With twice the tasks |
|-|-|-|
| Adding 200,000 files, each on four of twenty neighbors in a ring of 300 servers | 0.5 | 0.9 |
| Adding a million such files, in a ring of 20,000 | 7 | |
| Removing or adding a server, with a million such files in a ring of 3,000 | 1 | |
| Adding a worker who may do the oldest tenth of 600,000 tasks | 1.5 | 3.3 |
| Adding 400,000 tasks to 480,000, when a tenth of 3,000 workers have a backlog | 1.2 | 2.8 |

A takeover by a new name makes no search, and takes time in proportion to the lists that it changes. With 200,000 tasks that each list three of 1,000 workers, that was under 2 milliseconds.

### What's still slow
**A takeover by a stand-in whom many tasks list without the leaver.** Each of those tasks costs as much as a change to one task, so the time can grow as the square of the tasks.
- With five of a staff of 100 present, and tasks that each list twenty at random, a takeover by a sixth took 70 seconds for 500,000 tasks, and five and a half minutes for a million. `remove_worker` and then `add_worker`, naming the tasks that list the leaver, took 2 seconds for the million. But those may disturb colleagues, and don't pass on begun work.
- It took 12 seconds when 50,000 tasks were waiting for the stand-in, who had to hand on 25,000 of the leaver's, and no two had the same list.

**Many changes, one by one,** if demand is very uneven or chains are long. The same goes for beginning, putting down and removing tasks as for adding them.
- Adding the 200,000 files above one by one took 25 seconds.
- A million tasks in very uneven demand, for 1,000 workers, took two minutes to add one by one, and 3 seconds as a batch. Adding the workers after their tasks also took two minutes.

To measure the usual shapes, run `stet build bench/main.stet -o tmp/bench` and then `tmp/bench 100000 1000`.
