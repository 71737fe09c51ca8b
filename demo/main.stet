// A day at a translation desk, where each document can go only to those who know its language.

import fairloads { Handoff, Roster }

const french: List<Text> = ["Ann", "Bo"]
const german: List<Text> = ["Bo", "Cy"]
const thai: List<Text> = ["Ann", "Di"]

fn announce(event: Str, handoffs: [Handoff<Text, Text>]) {
  Console.print(event)
  for handoff in handoffs {
    outcome = match (handoff.from, handoff.to) {
      (some(from), some(to)) => "passes from {from} to {to}"
      (none, some(to)) => "goes to {to}"
      (_, none) => "is no longer assigned"
    }

    Console.print("  {handoff.task} {outcome}")
  }
}

fn report(desk: Roster<Text, Text>) {
  Console.print("Loads: {desk.loads().map((worker, load) => "{worker} {load}").join(", ")}")
  for group in desk.bottlenecks() {
    Console.print("  Unavoidable: {group.task_count} tasks for {group.workers.join(" and ")}")
    for skill in group.skills {
      Console.print("    {skill.tasks.join(", ")} (absent: {skill.absent_workers.join(", ")})")
    }
  }
}

fn main() {
  var desk = Roster<Text, Text>.new(["Ann", "Bo", "Cy"])
  announce("The desk opens.", desk.add_tasks([("French lease", french), ("German manual", german)]))
  announce("A Thai menu arrives.", desk.add_task("Thai menu", thai))
  announce("So does more Thai.", desk.add_tasks([("Thai visa", thai), ("Thai will", thai)]))
  report(desk)

  announce("Di starts her shift.", desk.add_worker("Di"))
  announce("The menu is finished.", desk.remove_task("Thai menu"))
  report(desk)
}
