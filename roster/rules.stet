// The rules of NOTES.md, proved for every state that a Roster can be in. This file is only here for
// its proofs.

part of fairloads

// Every task with an eligible worker goes to exactly one of them.
pub proof fn Roster.tasks_go_to_eligible_workers(self, task: Task) {
  claim @may_go_to(task, @holder(task))

  fairness.tasks_go_to_eligible_workers(@registry.balancer)
}

// A begun task is with the worker who began it.
pub proof fn Roster.begun_tasks_are_with_their_workers(self, task: Task) {
  claim @begun_by(task) is none or @holder(task) == @begun_by(task)
}

// No chain of handoffs of tasks that aren't begun could take a task from one worker and end at
// another holding at least two fewer.
pub proof fn Roster.no_chain_would_help(self, chain: [Worker]) {
  require chain.size > 0
  require every at in 1..chain.size { @can_hand_off(chain[at - 1], chain[at]) }
  claim @load(chain[0]) - @load(chain[chain.size - 1]) < 2

  if chain.size > 1 {
    ids = chain.map(worker => WorkerId(@registry.worker_ids.find(worker) else 0))

    // The same chain can be made by the workers' numbers.
    prove every at in 1..chain.size {
      fairness.can_hand_off(@registry.balancer.board, ids[at - 1], ids[at])
    } by {
      @can_hand_off_by_number(chain[at - 1], chain[at])
    }

    fairness.no_chain_would_help(@registry.balancer, ids)

    // The workers at its two ends have the same loads by name as by number.
    fairness.load_is_count(@registry.balancer, ids[0])
    fairness.load_is_count(@registry.balancer, ids[ids.size - 1])
    @can_hand_off_by_number(chain[0], chain[1])
    @can_hand_off_by_number(chain[chain.size - 2], chain[chain.size - 1])
    @loads_agree(chain[0])
    @loads_agree(chain[chain.size - 1])
  }
}

// The busiest worker's count is the lowest possible with the begun tasks where they are: if any
// such assignment keeps everyone within a limit, then so does this one.
pub proof fn Roster.busiest_is_lowest_possible(
  self,
  other: Map<Task, Worker>,
  limit: Int,
  worker: Worker,
) {
  require @could_assign(other)
  require every anyone: Worker { @load_under(other, anyone) <= limit }
  claim @load(worker) <= limit

  @loads_agree(worker)
  if @registry.worker_ids.find(worker) is some(id) {
    @numbered_is_assignment(other)
    prove every anyone: WorkerId { fairness.count(@numbered(other), anyone) <= limit } by {
      @numbered_loads_agree(other, anyone)
    }

    fairness.busiest_is_lowest_possible(@registry.balancer, @numbered(other), limit, id)
    fairness.load_is_count(@registry.balancer, id)
  }
}
