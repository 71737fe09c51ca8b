# Notes

## Open questions about the spec
None.

## Rules that must always hold
1. Every task with an eligible worker goes to exactly one of them.
2. No chain of handoffs of tasks that aren't begun could take a task from one worker and end at another holding at least two fewer.
3. The busiest worker's count is the lowest possible with the begun tasks where they are.
4. The handoffs that a change returns are exactly what it changed in the assignment.
5. A group is only called overloaded if no assignment that leaves the begun tasks where they are could relieve it without burdening a busier one, and every remaining imbalance has such a group.
6. A change that's refused changes nothing.
7. A begun task stays with its worker until it's put down or removed, or that worker leaves or is taken off its list. If a stand-in takes over from that worker, it's with the stand-in, and is still begun.
8. After a takeover, every task that listed the leaver lists the stand-in too, and no list has lost a name.
9. A program that uses the package can be released, whichever allowed types name its tasks and its workers, unless it says `must not panic`.

## Other rules
- A change's handoffs are its net effect, so they can be carried out in any order, and adding or removing a waiting task returns none.
- The same calls always give the same answers. But it isn't promised which worker wins a tie, or in what order workers, tasks and equally busy bottlenecks are listed.
- If a change could be refused for several names, the refusal has the first of them.
- An idle worker whom no task lists still counts as the least loaded, so every group in which someone holds two tasks is then a bottleneck.
- A waiting task belongs to no bottleneck.
- A leaver who is added again doesn't push the stand-in out, or off any list.
