# Reviews

## 2027-01-07, at b9aad3d
No wrong assignment, handoff or bottleneck was found. Three calls can take minutes where seconds would do.

### What was tried
- About 445,000 random changes of every kind, 35,000 of them takeovers, against a separate min-cost solver. The worlds had 3 to 20 workers, some with up to 1,500 idle ones besides. The loads, the handoffs, and the bottlenecks' groups and order were always right. Nothing moved when nothing had to, and adding or removing one task always made the fewest handoffs.
- 40,000 more takeovers aimed at a stand-in who is already listed. None gave away more of the leaver's desk than fairness required.
- Twenty shapes of eligibility, with 2 to 20,000 workers and 200,000 to a million tasks, sorted and unsorted.
- From another project: README.md's example, and a release whose names are tuples and optionals, including `none`, empty text and two spellings of é.

### Bugs
All three give right answers, and have a few present workers with lists that also name absent ones. The times are from `stet build` on four idle cores. Each input starts with `var rng = random.new(1)`.

The owner has accepted several milliseconds for a change to one task, and these cost less than that for each task. They're reported because each is a single call whose time is quadratic, and the package reaches equally fair loads far sooner another way.

**1. `begin_tasks` takes over a minute to put work in hand back.** Two workers share half of the tasks. Each of the others lists one of them, and two colleagues who are absent.
```stet
var desk = Roster<Int, Int>.new([0, 1]), tasks = List<(Int, List<Int>)>()
for t in 0..400_000 {
  tasks.push((t, if t % 2 == 1 { [0, 1] } else { [t / 2 % 2, 2 + rng.below(998), 2 + rng.below(998)] }))
}
_ = desk.add_tasks(tasks)
_ = desk.begin_tasks(tasks[..200_000].map(((task, workers)) => (task, workers[0])))
```
- Right: about a second. README.md says that beginning half of the tasks took about as long as adding them, which is 0.4 s here. A new roster in which the begun tasks list only their workers reaches the same loads in 0.3 s.
- Seen: 73 s. With 100,000 tasks it's 3 s, and with 200,000 it's 15 s. Demand is even.
- On a like input, `remove_worker(1)` in place of the last line took 0.1 s, and then `add_worker(1)` took 132 s on a busy machine.

**2. A takeover by a colleague who is already on some lists takes five minutes.** Five of a staff of 100 are on shift, each task lists twenty at random, and a sixth takes over from one of the five.
```stet
var desk = Roster<Int, Int>.new([0, 1, 2, 3, 4])
_ = desk.add_tasks(List.filled_by(1_000_000, task => (task, List.filled_by(20, _ => rng.below(100)))))
_ = desk.replace_worker(0, 5)
```
- Right: no slower than the two calls that it replaces. `remove_worker(0)` and then `add_worker(5, tasks_that_list_0)` reach the same loads in 33 s, or 5 s with 500,000 tasks.
- Seen: 292 s, or 67 s with 500,000 tasks. README.md names this kind of input, but gives 10 s as the worst that was measured.

**3. `add_tasks` takes two minutes for those same tasks.** The input is the first two lines of bug 2.
- Right: seconds. README.md gives 1 to 6 s for a million tasks, with more workers. With the absent names left off the lists, which changes nobody's options, this batch takes 0.9 s.
- Seen: 134 s, or 19 s with 500,000 tasks. Demand is even.

### For the owner to decide
These follow the ticket, README.md and NOTES.md, but could hurt a user.

1. **Should a stand-in who has finished covering carry that desk to the next?** No list loses a name, so one stand-in spreads eligibility to everyone whom they cover. Ann and Bo are present, with a, b, c and d, each (Ann). Di takes over from Ann, and Ann takes back over, as README.md advises. Later Di takes over from Bo, and is handed two of Ann's tasks. When Bo takes back over, he gets those two, and all four list him for good. Nobody ever said that Bo may do Ann's work, and her overload is no longer reported.
2. **Should someone who comes back get the stand-in's own work?** While Di covers for Ann, add Thai (Di), which Di begins. After `replace_worker("Di", "Ann")`, Ann has begun Thai, though only Di was said to be able to do it. README.md recommends that call with no warning.
3. **Is it all right that a regular stand-in disturbs colleagues?** This is the open question in NOTES.md, and it arises whenever the same person covers twice. With 30 agents and 300 cases in uneven demand, Di covered for an agent in the most demand, and later for one in the least. The second takeover made about eleven extra handoffs on average, and some in each of 300 runs. With even demand it made none. They were almost always the fewest that fairness allowed.

## 2027-01-07, at 477ebee
Again no wrong assignment, handoff or bottleneck was found. A program with some everyday name types can't be released, and three more calls can take minutes. The code hasn't changed since the review above, so its bugs are still open.

### What was tried
- Releasing, from another project, a program that makes every call, with 14 pairs of name types. Also importers with `must not panic` and `must only panic explicitly`, and an importer's own `stet test` and `stet run`.
- About 27,000 random changes of every kind against a separate solver, in worlds of 70 to 400 working workers, which have longer chains. The loads, the handoffs and the sampled bottlenecks were always right. Nothing moved when nothing had to, and adding or removing one task always made the fewest handoffs. Other changes made up to 9 more than the fewest.
- Fourteen shapes of eligibility with 30 to 3,000 workers and 200,000 tasks, with the listed workers present. Each went through a later batch, a backlog, leaving and returning, a takeover, a hire and `begin_tasks`.
- Three million tasks and 60,000 takeovers through a desk of 30, with `Text` names. Memory stayed at 14 MB. A shorter run gave the same checksum of its handoffs each time, and changing a copy of the roster left the original alone.

### Bugs
**1. A program with numbered tasks and named workers can't be released if it removes a task.** Run `stet new importer tool empty`, add the package as README.md says, and write this in src/main.stet:
```stet
import local/fairloads { Roster }

fn main() {
  var desk = Roster<Int, Text>.new(["Ann", "Bo"])
  _ = desk.add_task(1, ["Ann"])
  _ = desk.remove_task(1)
}
```
- Right: `stet release` passes. SPEC.md asks for a package that other programs import, and README.md allows any type of Map key that owns its data.
- Seen: ``deps/local.fairloads/engine/balancer.stet:38: not proved: it depends on `Slice.map` (slices.stet:1015), whose own proof failed for this use``, and no release is built. `stet prove` fails the same way, but `stet build` passes, so a user finds out late. Stet adds that this may be a gap of its own.
- It happens with an empty cache too, and not without the `remove_task`. `Roster<Text, Int>` fails with those same calls, and `Roster<Text, u32>` with the program that makes every call.
- The other eleven pairs released and ran correctly, including `<Text, Text>`, `<Int, Int>`, `<u64, Text>` and `<u32, Text>`.

The other three give right answers, but each is one call whose time is about quadratic. **No list names an absent worker**, so they fall outside the shapes that README.md and the review above warn of. The times are from `stet build`, with up to three runs at once on four cores. Each input starts with `var rng = random.new(1)`.

**2. A later `add_tasks` is 60 times slower than adding its tasks one by one.** Each task lists two of 3,000 workers. Between two batches, a tenth of the workers get a backlog that only they can do.
```stet
var desk = Roster<Int, Int>.new(List.filled_by(3000, worker => worker))
backlog: List<(Int, List<Int>)> = List.filled_by(80_000, at => (-1 - at, [rng.below(300)]))
tasks = List.filled_by(800_000, task => (task, List.filled_by(2, _ => rng.below(3000))))
_ = desk.add_tasks(tasks[..400_000])
_ = desk.add_tasks(backlog)
_ = desk.add_tasks(tasks[400_000..])
```
- Right: seconds. `add_task` for each task of the last batch reaches the same loads in 1.5 s, and all three batches as one take 5 s. README.md gives 1 to 6 s for a million tasks, and warns only of adding them one by one.
- Seen: 92 to 127 s, nearly all in the last line. With half as many tasks it's 33 s, and with a quarter 5 s.

**3. `add_worker` takes two minutes if the newcomer may do the oldest tenth of the tasks.** Each task lists eight of 30 workers, and demand is even.
```stet
var desk = Roster<Int, Int>.new(List.filled_by(30, worker => worker))
_ = desk.add_tasks(List.filled_by(600_000, task => (task, List.filled_by(8, _ => rng.below(30)))))
_ = desk.add_worker(30, List.filled_by(60_000, task => task))
```
- Right: about a second at most. With `task * 10` in the last line, which names every tenth task, it takes 0.2 s. Building the whole roster again with the newcomer takes 1.2 s. All three reach the same loads.
- Seen: 120 s. With 400,000 tasks it's 52 s, with 200,000 it's 15 s, and with 100,000 it's 3 s.

**4. A first `add_tasks` takes over a minute if each task lists workers who are near each other.** Each file has four replicas among 20 neighboring servers, in a ring of 300. Demand is even.
```stet
var desk = Roster<Int, Int>.new(List.filled_by(300, worker => worker))
_ = desk.add_tasks(List.filled_by(200_000, task => {
  first = rng.below(300)
  (task, List.filled_by(4, _ => (first + rng.below(20)) % 300))
}))
```
- Right: seconds. README.md suggests reads from replicas as a use, and gives 1 to 6 s for five times as many tasks. `add_task` for each reaches the same loads in 13 s.
- Seen: 65 to 103 s. With 100,000 tasks it's 31 s, and with 50,000 it's 6 s. With three replicas it's 22 s, against 0.4 s if those are drawn from all 300 servers.

### For the owner to decide
1. **Should a program that says `must not panic` be able to use the package?** README.md says that every call is proved to finish without a panic, and that the checks still run. But such a program's release is refused at each call, from `Roster.new` on, as in "`new` may panic … It reaches an unproved guard at deps/local.fairloads/engine/balancer.stet:371". That's so even for `Roster<Int, Int>`. No panic was seen, and `must only panic explicitly` releases. README.md doesn't mention it.
