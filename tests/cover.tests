// Ending a cover in the way that README.md advises.

import fairloads { Handoff, Roster }
import ./begun { Desk, report }
import ./takeover { begun_by, list_of }

fn end_cover(
  edit desk: Roster<Text, Text>,
  stand_in: Text,
  returner: Text,
) -> List<Handoff<Text, Text>> {
  desk.replace_worker(stand_in, returner)
}

test "a stand-in doesn't carry one worker's tasks to the next whom they cover" {
  var desk = Desk.new(["Ann", "Bo"])
  for task in ["a", "b", "c", "d"] { _ = desk.add_task(task, ["Ann"]) }
  for worker in ["Ann", "Bo"] {
    _ = desk.replace_worker(worker, "Di")
    _ = end_cover(edit desk, "Di", worker)
  }

  expect desk.loads() == Map.of_pairs([("Ann", 4), ("Bo", 0)])
  expect list_of(desk, each("a", "b", "c", "d")) == "Ann Di"
  expect report(desk) == ["Ann: 4 tasks, busiest 4, begun [], skills [a b c d]"]
}

test "a worker who comes back resumes their own work, and not the stand-in's" {
  var desk = Desk.new(["Ann"])
  _ = desk.add_task("a", ["Ann"])
  _ = desk.begin_task("a", "Ann")
  _ = desk.replace_worker("Ann", "Di")
  _ = desk.add_task("Thai", ["Di"])
  _ = desk.begin_task("Thai", "Di")

  _ = end_cover(edit desk, "Di", "Ann")
  expect desk.worker_of("a") == "Ann" and begun_by(desk, "Ann") == "a"
  expect list_of(desk, "Thai") == "Di" and not desk.is_begun("Thai") and desk.waiting() == ["Thai"]
}
