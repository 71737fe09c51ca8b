// Keeps a board's loads fair through every change. board.stet explains the levels that it uses.

import ./board { Board }
import ./holdings { Move, Place }
import ./ids { SkillId, TaskId, WorkerId }
import ./search { Search, Step }

pub type Balancer { pub readonly board: Board = Board {}, search: Search = Search.new() }

pub fn Balancer.new() -> Balancer { Balancer {} }

// Makes room for the next task, which lists nobody yet.
pub fn Balancer.push_task(edit self) { @board.push_task() }

// Makes room for the next worker, who is absent.
pub fn Balancer.push_worker(edit self) { @board.push_worker() }

// Returns one move for each task whose holder differs from the one it had at the last call.
pub fn Balancer.take_moves(edit self) -> List<Move> { @board.holdings.take_moves() }

// Lists the workers who may do a new task.
pub fn Balancer.set_eligible(edit self, task: TaskId, workers: [WorkerId]) {
  require @board.skills.of_task[task] is none

  @board.skills.set_eligible(task, workers)
  place(edit @board, edit @search, task)
}

// Brings in a worker whom no task lists yet.
pub fn Balancer.arrive(edit self, worker: WorkerId) {
  require @board.skills.of_worker[worker].is_empty()

  @board.levels[worker] = 0
}

// Gives out a task that nobody holds, if any of its workers is present.
fn place(edit board: Board, edit search: Search, task: TaskId) {
  skill = board.skills.of_task[task] else return
  worker = make_room(edit board, edit search, skill) else return
  board.holdings.put(task, Place { worker, skill })
}

// Returns a worker who can fairly take one more task of a skill, unless all are absent.
fn make_room(edit board: Board, edit search: Search, skill: SkillId) -> WorkerId? {
  // This runs at most twice, since a raise gives room to the workers that the search starts from.
  loop {
    level = try board.lowest_level(skill)
    if search.find_room(board, level, skill) { return pass_along(edit board, search.steps) }
    set_levels(edit board.levels, search.steps, level + 1)
  }
}

// Makes the handoffs of the chain that a search found, and returns the worker that it started from.
fn pass_along(edit board: Board, steps: [Step]) -> WorkerId {
  var at: Size = steps.size - 1
  while steps[at].link is some(link) {
    board.pass(link.skill, steps[link.parent].worker, steps[at].worker)
    at = link.parent
  }

  steps[at].worker
}

fn set_levels(edit levels: List<Size?>, steps: [Step], level: Size) {
  for step in steps { levels[step.worker] = level }
}
