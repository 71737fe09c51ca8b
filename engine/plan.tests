import random
import ./samples { draw_balancer }

fn holders_on(board: Board) -> List<WorkerId?> { board.holdings.places.map(place => place?.worker) }

test "a plan leaves a fair board's tasks where they are" (seed: u64) {
  var rng = random.new(seed)
  board = draw_balancer(edit rng).board
  expect plan_for(board).holders == holders_on(board)
}

test "a plan is fair by itself, whoever holds the tasks at first" (seed: u64) {
  var rng = random.new(seed), board = copy draw_balancer(edit rng).board
  for task in 0..board.task_count() {
    board.holdings.lift(task)
    if rng.choice(board.skills.eligible(task)) is some(worker) and board.is_present(worker) {
      skill = board.skills.of_task[task] else panic("it lists a worker")
      if rng.below(4) > 0 { board.holdings.put(task, Place { worker, skill }) }
    }
  }

  Plan { holders, levels } = plan_for(board)
  for worker in board.present {
    expect 0 <= levels[worker] - holders.count(holder => holder == worker) <= 1
  }

  for task, holder in holders {
    present = board.skills.eligible(task).filter(worker => board.is_present(worker))
    expect holder.map(worker => levels[worker]) == present.map(worker => levels[worker]).min()
    if holder is some(worker) { expect present.has(worker) }
  }
}
