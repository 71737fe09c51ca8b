// The terms that claims about a Balancer use.

part of balancer

// The stand-in is present in place of the leaver, and has begun what the leaver had.
pub spec fn Balancer.has_replaced(
  self,
  before: Balancer,
  leaver: WorkerId,
  stand_in: WorkerId,
) -> Bool {
  (every worker: WorkerId {
    (@board.level(worker) is not none)
      == (worker == stand_in or (worker != leaver and before.board.level(worker) is not none))
  })
    and every task: TaskId {
      beginner = before.begun.worker_of(task)
      @begun.worker_of(task) == if beginner == leaver { some(stand_in) } else { beginner }
    }
}

// Whether a task's whole list has a worker.
pub spec fn Balancer.lists(self, task: TaskId, worker: WorkerId) -> Bool {
  whole_list_has(@board, @begun, task, worker)
}

// A task isn't begun, and lists one worker but not the other.
pub spec fn Balancer.is_extra(self, task: TaskId, worker: WorkerId, other: WorkerId) -> Bool {
  not @begun.has(task) and @lists(task, worker) and not @lists(task, other)
}

// None of these tasks is begun, and each lists its worker, who is present.
pub spec fn Balancer.can_begin(self, beginners: Map<TaskId, WorkerId>) -> Bool {
  every task, worker in beginners {
    not @begun.has(task) and @lists(task, worker) and @board.level(worker) is not none
  }
}

// No task but this one has a different list.
pub spec fn Balancer.keeps_lists(self, before: Balancer, changed: TaskId?) -> Bool {
  every task: TaskId {
    every worker: WorkerId {
      task == changed or @lists(task, worker) == before.lists(task, worker)
    }
  }
}

// One worker has joined or left these tasks' lists. The same workers are present, and have begun
// the same tasks.
pub spec fn Balancer.has_relisted(
  self,
  before: Balancer,
  tasks: [TaskId],
  change: ListChange,
  worker: WorkerId,
) -> Bool {
  @board.has_same_workers(before.board, none)
    and (every task: TaskId { @begun.worker_of(task) == before.begun.worker_of(task) })
    and every task: TaskId {
      every other: WorkerId {
        @lists(task, other)
          == if other == worker and tasks.has(task) {
            change is :add
          } else {
            before.lists(task, other)
          }
      }
    }
}

// Every task but this one is begun by the same worker as before, or still by nobody.
pub spec fn Balancer.keeps_begun(self, before: Balancer, changed: TaskId) -> Bool {
  every task: TaskId {
    task == changed or @begun.worker_of(task) == before.begun.worker_of(task)
  }
}
