# Reviews

## 2027-01-07, at b9aad3d
No wrong assignment, handoff or bottleneck was found. Three calls can take minutes where seconds would do.

### What was tried
- About 445,000 random changes of every kind, 35,000 of them takeovers, against a separate min-cost solver. The worlds had 3 to 20 workers, some with up to 1,500 idle ones besides. The loads, the handoffs, and the bottlenecks' groups and order were always right. Nothing moved when nothing had to, and adding or removing one task always made the fewest handoffs.
- 40,000 more takeovers aimed at a stand-in who is already listed. None gave away more of the leaver's desk than fairness required.
- Twenty shapes of eligibility, with 2 to 20,000 workers and 200,000 to a million tasks, sorted and unsorted.
- From another project: README.md's example, and a release whose names are tuples and optionals, including `none`, empty text and two spellings of é.

### Bugs
All three give right answers, and have a few present workers with lists that also name absent ones. The times are from `stet build` on four idle cores. Each input starts with `var rng = random.new(1)`.

The owner has accepted several milliseconds for a change to one task, and these cost less than that for each task. They're reported because each is a single call whose time is quadratic, and the package reaches equally fair loads far sooner another way.

**1. `begin_tasks` takes over a minute to put work in hand back.** Two workers share half of the tasks. Each of the others lists one of them, and two colleagues who are absent.
```stet
var desk = Roster<Int, Int>.new([0, 1]), tasks = List<(Int, List<Int>)>()
for t in 0..400_000 {
  tasks.push((t, if t % 2 == 1 { [0, 1] } else { [t / 2 % 2, 2 + rng.below(998), 2 + rng.below(998)] }))
}
_ = desk.add_tasks(tasks)
_ = desk.begin_tasks(tasks[..200_000].map(((task, workers)) => (task, workers[0])))
```
- Right: about a second. README.md says that beginning half of the tasks took about as long as adding them, which is 0.4 s here. A new roster in which the begun tasks list only their workers reaches the same loads in 0.3 s.
- Seen: 73 s. With 100,000 tasks it's 3 s, and with 200,000 it's 15 s. Demand is even.
- On a like input, `remove_worker(1)` in place of the last line took 0.1 s, and then `add_worker(1)` took 132 s on a busy machine.

**2. A takeover by a colleague who is already on some lists takes five minutes.** Five of a staff of 100 are on shift, each task lists twenty at random, and a sixth takes over from one of the five.
```stet
var desk = Roster<Int, Int>.new([0, 1, 2, 3, 4])
_ = desk.add_tasks(List.filled_by(1_000_000, task => (task, List.filled_by(20, _ => rng.below(100)))))
_ = desk.replace_worker(0, 5)
```
- Right: no slower than the two calls that it replaces. `remove_worker(0)` and then `add_worker(5, tasks_that_list_0)` reach the same loads in 33 s, or 5 s with 500,000 tasks.
- Seen: 292 s, or 67 s with 500,000 tasks. README.md names this kind of input, but gives 10 s as the worst that was measured.

**3. `add_tasks` takes two minutes for those same tasks.** The input is the first two lines of bug 2.
- Right: seconds. README.md gives 1 to 6 s for a million tasks, with more workers. With the absent names left off the lists, which changes nobody's options, this batch takes 0.9 s.
- Seen: 134 s, or 19 s with 500,000 tasks. Demand is even.

### For the owner to decide
These follow the ticket, README.md and NOTES.md, but could hurt a user.

1. **Should a stand-in who has finished covering carry that desk to the next?** No list loses a name, so one stand-in spreads eligibility to everyone whom they cover. Ann and Bo are present, with a, b, c and d, each (Ann). Di takes over from Ann, and Ann takes back over, as README.md advises. Later Di takes over from Bo, and is handed two of Ann's tasks. When Bo takes back over, he gets those two, and all four list him for good. Nobody ever said that Bo may do Ann's work, and her overload is no longer reported.
2. **Should someone who comes back get the stand-in's own work?** While Di covers for Ann, add Thai (Di), which Di begins. After `replace_worker("Di", "Ann")`, Ann has begun Thai, though only Di was said to be able to do it. README.md recommends that call with no warning.
3. **Is it all right that a regular stand-in disturbs colleagues?** This is the open question in NOTES.md, and it arises whenever the same person covers twice. With 30 agents and 300 cases in uneven demand, Di covered for an agent in the most demand, and later for one in the least. The second takeover made about eleven extra handoffs on average, and some in each of 300 runs. With even demand it made none. They were almost always the fewest that fairness allowed.
