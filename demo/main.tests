import system { FakeLog, FakeStdout }

test "the demo tells its story" {
  var stdout = FakeStdout.new()
  code = with Console = edit stdout, Log = FakeLog.new() { main() }
  expect code == 0
  expect stdout.out.utf8_lossy().lines() == [
    "The desk opens.",
    "  French lease goes to Ann",
    "  German manual goes to Bo",
    "A Thai menu arrives.",
    "  German manual passes from Bo to Cy",
    "  French lease passes from Ann to Bo",
    "  Thai menu goes to Ann",
    "So does more Thai.",
    "  Thai visa goes to Ann",
    "  Thai will goes to Ann",
    "Loads: Ann 3, Bo 1, Cy 1",
    "  Unavoidable: 3 tasks for Ann",
    "    Thai menu, Thai visa, Thai will (absent: Di)",
    "Di starts her shift.",
    "  Thai will passes from Ann to Di",
    "The menu is finished.",
    "  Thai menu is no longer assigned",
    "Loads: Ann 1, Bo 1, Cy 1, Di 1",
  ]
}
