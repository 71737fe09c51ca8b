// Keeps a board's loads fair through every change. board.stet explains the levels that it uses.

import ./board { Board }
import ./holdings { Move, Place }
import ./ids { SkillId, TaskId, WorkerId }
import ./search { Direction, Search, Step }

pub type Balancer { pub readonly board: Board = Board {}, search: Search = Search.new() }

pub fn Balancer.new() -> Balancer { Balancer {} }

// Makes room for the next task, which lists nobody yet.
pub fn Balancer.push_task(edit self) { @board.push_task() }

// Makes room for the next worker, who is absent.
pub fn Balancer.push_worker(edit self) { @board.push_worker() }

// Returns one move for each task whose holder differs from the one it had at the last call.
pub fn Balancer.take_moves(edit self) -> List<Move> { @board.holdings.take_moves() }

// Replaces the list of workers who may do a task. An empty list stands for a task that isn't there,
// so this also adds and removes tasks.
pub fn Balancer.set_eligible(edit self, task: TaskId, workers: [WorkerId]) {
  holder = @board.holdings.holder(task)
  if holder is some(worker) and workers.has(worker) and @board.is_above_any(worker, workers) {
    tighten(edit @board, edit @search, worker)
  }

  @board.holdings.lift(task)
  @board.skills.set_eligible(task, workers)
  place(edit @board, edit @search, task, holder)
  if holder is some(worker) { refill(edit @board, edit @search, worker) }
}

// Brings in an absent worker, who takes the tasks that were waiting and then relieves the others.
pub fn Balancer.arrive(edit self, worker: WorkerId) {
  require @board.levels[worker] is none

  waiting = @board.waiting_for(worker)
  @board.levels[worker] = @board.least_level_for(worker)
  for task in waiting { place(edit @board, edit @search, task) }
  refill(edit @board, edit @search, worker)
}

// Makes a worker absent, and shares out their tasks.
pub fn Balancer.leave(edit self, worker: WorkerId) {
  tasks = @board.holdings.tasks_of(worker)
  for task in tasks { @board.holdings.lift(task) }
  @board.levels[worker] = none
  for task in tasks { place(edit @board, edit @search, task) }
}

// Gives out a task that nobody holds, if any of its workers is present. It goes to the favorite
// whenever that's fair.
fn place(edit board: Board, edit search: Search, task: TaskId, favorite: WorkerId? = none) {
  skill = board.skills.of_task[task] else return
  worker = make_room(edit board, edit search, skill, favorite) else return
  board.holdings.put(task, Place { worker, skill })
}

// Returns a worker who can fairly take one more task of a skill, unless all are absent.
fn make_room(
  edit board: Board,
  edit search: Search,
  skill: SkillId,
  favorite: WorkerId?,
) -> WorkerId? {
  // This runs at most twice, since a raise gives room to the workers that the search starts from.
  loop {
    level = try board.lowest_level(skill)
    if favorite is some(worker)
        and board.levels[worker] == level
        and board.holdings.loads[worker] < level
        and board.skills.all[skill].workers.has(worker) {
      return worker
    }

    if search.find_push(board, level, skill) { return pass_along(edit board, search.steps, :push) }
    set_levels(edit board.levels, search.steps, level + 1)
  }
}

// Brings a worker's load back within one of their level, by pulling tasks while anyone can spare
// one, and lowering the level when nobody can.
fn refill(edit board: Board, edit search: Search, worker: WorkerId) {
  while board.levels[worker] is some(level) and board.holdings.loads[worker] < level - 1 {
    if search.find_pull(board, level, worker) {
      _ = pass_along(edit board, search.steps, :pull)
    } else if search.steps.size > 1 {
      set_levels(edit board.levels, search.steps, level - 1)
    } else {
      // Nobody at this level has a task for them, and the next who does may be far below.
      board.levels[worker] = board.least_level_for(worker)
    }
  }
}

// Lowers a worker's level if it's higher than it has to be. Otherwise they could lose a task to
// someone of a lower level who holds only one fewer, which would gain nothing.
fn tighten(edit board: Board, edit search: Search, worker: WorkerId) {
  level = board.levels[worker] else return
  if board.holdings.loads[worker] < level and not search.find_pull(board, level, worker) {
    set_levels(edit board.levels, search.steps, level - 1)
  }
}

// Makes the handoffs of the chain that a search found, and returns the worker that it started from.
fn pass_along(edit board: Board, steps: [Step], direction: Direction) -> WorkerId {
  var at: Size = steps.size - 1
  while steps[at].link is some(link) {
    (near, far) = (steps[link.parent].worker, steps[at].worker)
    match direction {
      :push => board.pass(link.skill, near, far)
      :pull => board.pass(link.skill, far, near)
    }

    at = link.parent
  }

  steps[at].worker
}

fn set_levels(edit levels: List<Size?>, steps: [Step], level: Size) {
  for step in steps { levels[step.worker] = level }
}
