// Hash tables that give memory back as they empty, which a Set or a Map doesn't. Every worker and
// skill has tables of its own, so plain ones would each keep room for the largest backlog that had
// ever passed through them.

import ./ids { SkillId, TaskId }

pub type LeanSet { pub readonly ids: Set<Size> = Set(), high_water: HighWater = HighWater {} }

pub fn LeanSet.new() -> LeanSet { LeanSet {} }

pub fn LeanSet.add(edit self, id: Size) {
  claim every other: Size { @ids.has(other) == (other == id or (old @ids).has(other)) }

  @ids.add(id)
}

pub fn LeanSet.remove(edit self, id: Size) {
  claim every other: Size { @ids.has(other) == (other != id and (old @ids).has(other)) }

  @ids.swap_remove(id)
  if @high_water.should_shrink_to(@ids.size) { @ids.shrink_to_fit() }
}

// One worker's tasks, in a pile for each skill.
pub type Piles {
  pub readonly by_skill: Map<SkillId, LeanSet> = Map(),
  high_water: HighWater = HighWater {},
}
  claim every _, pile in @by_skill { not pile.ids.is_empty() }

pub spec fn Piles.has(self, skill: SkillId, task: TaskId) -> Bool {
  @by_skill.get(skill) is some(pile) and pile.ids.has(task)
}

pub fn Piles.new() -> Piles { Piles {} }

pub fn Piles.add(edit self, skill: SkillId, task: TaskId) {
  claim @has(skill, task) and @keeps_others(old self, skill, task)
  claim every other, _ in old @by_skill { @by_skill.has(other) }

  @by_skill.get_or_insert(skill, LeanSet.new()).add(task)
}

pub fn Piles.remove(edit self, skill: SkillId, task: TaskId) {
  proved require @by_skill.has(skill)
  claim not @has(skill, task) and @keeps_others(old self, skill, task)

  @by_skill[skill].remove(task)
  if not @by_skill[skill].ids.is_empty() { return }

  @by_skill.swap_remove(skill)
  if @high_water.should_shrink_to(@by_skill.size) { @by_skill.shrink_to_fit() }
}

pub spec fn Piles.keeps_others(self, before: Piles, skill: SkillId, task: TaskId) -> Bool {
  every other_skill: SkillId {
    every other: TaskId {
      (other_skill == skill and other == task)
        or @has(other_skill, other) == before.has(other_skill, other)
    }
  }
}

// The most entries that a removal has left in a table since it last shrank.
type HighWater { most: Size = 0 }

// Call this after each removal. Waiting until three quarters are gone spreads the cost of shrinking
// over those removals.
fn HighWater.should_shrink_to(edit self, size: Size) -> Bool {
  is_sparse = size < @most / 4
  if is_sparse or size > @most { @most = size }
  is_sparse
}

test "a table shrinks each time that it loses three quarters, and not while its size is steady" {
  var high_water = HighWater {}, shrunk_at = List<Size>()
  for size in reverse 0..=100 {
    for _ in 0..3 {
      if high_water.should_shrink_to(size) { shrunk_at.push(size) }
    }
  }

  expect shrunk_at == [24, 5, 0]
}
