// Gives each of a caller's keys a small number, and reuses the numbers of those that are released.

pub type Numbering<K: Key + Copy + Owned> {
  pub readonly numbers: Map<K, Size>,
  pub readonly keys: List<K?>,
  unused: Set<Size>,
}
  // No two keys share a number, and no key has two.
  claim every key, number in @numbers { number < @keys.size and @keys[number] == key }
  claim every number, slot in @keys {
    if slot is some(key) { @numbers.get(key) == number } else { @unused.has(number) }
  }
  claim every number in @unused { number < @keys.size and @keys[number] is none }
  // A Map can't hold more than this.
  claim @keys.size == @numbers.size + @unused.size and @keys.size < 1 << 32

// The key that has a number, if any does.
pub spec fn Numbering.owner(self, number: Size) -> K? {
  if number < @keys.size { @keys[number] } else { none }
}

pub fn Numbering.new() -> Numbering<K> { Numbering { numbers: Map(), keys: [], unused: Set() } }

pub fn Numbering.find(self, key: K) -> Size? { try @numbers.get(key) }

pub fn Numbering.key(self, number: Size) -> K {
  proved require @owner(number) is not none
  claim @owner(number) == result

  (@keys.get(number) else never_reached()) else never_reached()
}

// Returns a key's number, and gives it one if it has none. Fresh numbers count up from 0.
pub fn Numbering.enter(edit self, key: K) -> Size {
  claim @owner(result) == key and @find(key) == result
  claim (old self).owner(result) == if (old self).find(key) is none { none } else { some(key) }
  claim every other: Size { other == result or @owner(other) == (old self).owner(other) }
  claim every other: K { other == key or @find(other) == (old self).find(other) }
  claim result <= old @keys.size and @keys.size == max(old @keys.size, result + 1)

  // A fresh number is only used when none is free.
  claim if result == old @keys.size {
    every slot in old @keys { slot is not none }
  }

  if @find(key) is some(known) { return known }
  if @unused.is_empty() {
    @unused.add(@keys.size)
    @keys.push(none)
  }

  number = @unused.key_at(@unused.size - 1)
  @unused.swap_remove(number)
  edit slot = @keys.get(number) else never_reached()
  slot = key
  @numbers[key] = number
  number
}

pub fn Numbering.release(edit self, number: Size) {
  proved require @owner(number) is not none
  claim number < old @keys.size and @keys == (old @keys).with_item_at(number, none)
  claim every key: K {
    @find(key) == if (old self).owner(number) == key { none } else { (old self).find(key) }
  }

  edit slot = @keys.get(number) else never_reached()
  key = slot.take() else never_reached()
  @numbers.swap_remove(key)
  @unused.add(number)
}

// This stands in for a guard, which generic code can't have if only claims rule it out: an
// importer's release would refuse it. Each caller proves that it doesn't get here.
fn never_reached() -> never {
  proved require false

  never
}

test "a released number goes to the next new key" {
  var names = Numbering<Text>.new()
  expect names.enter("ann") == 0 and names.enter("bo") == 1 and names.enter("ann") == 0
  names.release(0)
  expect names.find("ann") is none
  expect names.enter("cy") == 0 and names.key(0) == "cy" and names.key(1) == "bo"
}
