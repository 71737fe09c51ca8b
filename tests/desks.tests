// Helpers for examples whose tasks and workers have names.

import fairloads { Handoff, Roster }

pub type Desk = Roster<Text, Text>

// In the order in which the change returned them.
pub fn described_as_returned(handoffs: [Handoff<Text, Text>]) -> Text {
  handoffs.map(describe).join(", ")
}

// In order of their tasks.
pub fn described(handoffs: [Handoff<Text, Text>]) -> Text {
  handoffs.map(describe).sorted().join(", ")
}

fn describe(handoff: Handoff<Text, Text>) -> Text {
  "{handoff.task}: {handoff.from else "nobody"} to {handoff.to else "nobody"}"
}

pub fn names(list: [Text]) -> Text { list.sorted().join(" ") }

pub fn list_of(desk: Desk, task: Text) -> Text {
  names(desk.eligible(task) else panic("the task is in the roster"))
}

pub fn begun_tasks_of(desk: Desk, worker: Text) -> Text {
  names(desk.begun_tasks_of(worker) else panic("the worker is present"))
}

// A line for each bottleneck.
pub fn report(desk: Desk) -> List<Text> {
  desk.bottlenecks().map(group => {
    skills = group.skills.map(skill => names(skill.tasks)).join(", ")
    "{names(group.workers)}: {group.task_count} tasks, busiest {group.busiest_load}, "
      + "begun [{names(group.begun_tasks)}], skills [{skills}]"
  })
}
