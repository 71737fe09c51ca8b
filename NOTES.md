# Notes

## Open questions about the spec
- **What is a skill?** The caller only lists eligible workers, and never names a skill. So a skill is taken to be a list of eligible workers, and tasks that list the same workers need the same skill.
- **What does "add or remove either" cover?** It could mean workers, or a task's eligible workers. Both can be changed, as can tasks.
- **May a task list a worker who isn't there?** It may, so that someone who leaves and comes back is eligible as before. The price is that a misspelled worker isn't refused, and just counts as absent.
- **When is an overload unavoidable?** When a group could only be relieved by giving its tasks to a group that's busier still. That's possible in some cases, but isn't counted as relief, since it would make the loads less level.
- **When does an imbalance remain?** When some worker holds at least two tasks more than another. A difference of one is only rounding.
- **Must a change make the fewest handoffs?** The spec doesn't ask for that, and only adding or removing one task does. Other changes occasionally make more, since they take the shortest chain for one task at a time. The alternative is a slower search for the cheapest set of chains.
- **Must an assignment survive a restart?** A roster can't be saved, or told who already holds what. One that's built again from the same tasks is as fair, but may give them to other workers. The alternative is a way to start from a given assignment.

## Rules that must always hold
1. Every task with an eligible worker goes to exactly one of them.
2. No chain of handoffs could take a task from one worker and end at another holding at least two fewer.
3. The busiest worker's count is the lowest possible.
4. The handoffs that a change returns are exactly what it changed in the assignment.
5. A group is only called overloaded if no assignment could relieve it without burdening a busier one, and every remaining imbalance has such a group.
6. A change that's refused changes nothing.

## Other rules
- Any task may be handed off, however long its worker has had it. Nothing marks one as begun.
- Ties are broken the same way each time for the same calls, but which worker wins one isn't promised.
- A change's handoffs are its net effect, so they can be carried out in any order.
- If a change could be refused for several names, the refusal has the first of them.
- Adding or removing a task that's waiting returns no handoff.
- Workers and tasks are listed in no promised order, and so are bottlenecks that are equally busy.
- An idle worker whom no task lists still counts as the least loaded, so every group in which someone holds two tasks is then a bottleneck.
- A roster that has emptied keeps some memory for the most tasks and workers that it has had at once.
- A waiting task belongs to no bottleneck.
