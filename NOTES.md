# Notes

## Open questions about the spec
None.

## Rules that must always hold
1. Every task with an eligible worker goes to exactly one of them.
2. No chain of handoffs of tasks that aren't begun could take a task from one worker and end at another holding at least two fewer.
3. The busiest worker's count is the lowest possible with the begun tasks where they are.
4. The handoffs that a change returns are exactly what it changed in the assignment.
5. A group is only called overloaded if no assignment that leaves the begun tasks where they are could relieve it without burdening a busier one, and every remaining imbalance has such a group.
6. A change that's refused changes nothing.
7. A begun task stays with its worker until it's put down or removed, or that worker leaves, is replaced or is taken off its list.
8. After a takeover, every task that listed the leaver lists the stand-in too, and no list has lost a name.
9. After a takeover, the work that the leaver had begun is with the stand-in, and is still begun.
10. A program that uses the package can be released, whichever allowed types name its tasks and its workers, unless it says `must not panic`.

## Other rules
- A skill is a list of eligible workers, so tasks that list the same workers need the same skill.
- Tasks, workers and a task's eligible workers can all be added and removed.
- A listed worker needn't be present. So a misspelled worker isn't refused, and just counts as absent.
- Giving a group's tasks to a group that's busier still doesn't count as relief.
- An imbalance remains when some worker holds at least two tasks more than another.
- Only adding or removing one task must make the fewest handoffs.
- A roster can't be saved. One that's built again after a restart is as fair, but tasks that aren't begun may go to other workers.
- Any task that isn't begun may be handed off, however long its worker has had it.
- Ties are broken the same way each time for the same calls, but which worker wins one isn't promised.
- A change's handoffs are its net effect, so they can be carried out in any order.
- If a change could be refused for several names, the refusal has the first of them.
- Adding or removing a task that's waiting returns no handoff.
- Workers and tasks are listed in no promised order, and so are bottlenecks that are equally busy.
- An idle worker whom no task lists still counts as the least loaded, so every group in which someone holds two tasks is then a bottleneck.
- A roster that has emptied keeps some memory for the most tasks and workers that it has had at once.
- A waiting task belongs to no bottleneck.

### Begun tasks
- Any present worker whom a task lists may begin it, even if a colleague holds it. It goes to that worker and counts in their load. Beginning one's own task moves nothing.
- Beginning is refused for the first of these that applies: the task is unknown, the worker isn't present, the task is already begun by anyone, or it doesn't list the worker.
- Many tasks can be begun as one change, all or none. A refusal is for the first pair at fault, and a task's second mention counts as already begun.
- A task that's put down is an ordinary task, and the loads are leveled at once. Nothing moves if they're already as level as they can be. An unknown task is refused, and so, differently, is one that isn't begun.
- A begun task keeps its whole list. If a new list still has its worker, it stays begun and nothing moves, so a newcomer who is added to its list doesn't take it.
- A task stops being begun if it's removed, or its worker leaves with no stand-in or is taken off its list. Adding the task or the worker again doesn't begin it again.
- Bottlenecks are found as if each begun task listed only its worker. A bottleneck counts its begun tasks, but gives them apart from its skills, so it may have no skills.

### Takeovers
- The stand-in gets the tasks that the leaver held, and any that were waiting for the stand-in. If that keeps rules 2 and 3, nothing else moves. It always does if every task that lists the stand-in is begun or lists the leaver too.
- Otherwise fair loads come first, even for a regular stand-in, and they're leveled in the same change. The stand-in may then take colleagues' tasks, and those of the leaver's that aren't begun may go to colleagues.
- The leaver's tasks that weren't begun still aren't, and a colleague's begun tasks stay theirs.
- A return can't be told from any other takeover, and there's no change for ending a cover. README.md shows how to end one with other changes, so that no list gains a name.
- A leaver who is added again doesn't push the stand-in out, or off any list. So lists grow by a name with each new stand-in.
