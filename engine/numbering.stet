// Gives each of a caller's keys a small number, and reuses the numbers of those that are released.

pub type Numbering<K: Key + Copy + Owned> {
  pub readonly numbers: Map<K, Size>,
  keys: List<K?>,
  unused: Set<Size>,
}

pub fn Numbering.new() -> Numbering<K> { Numbering { numbers: Map(), keys: [], unused: Set() } }

pub fn Numbering.find(self, key: K) -> Size? { try @numbers.get(key) }

pub fn Numbering.key(self, number: Size) -> K {
  @keys[number] else panic("the number isn't in use")
}

// Returns a key's number, and gives it one if it has none. Fresh numbers count up from 0.
pub fn Numbering.enter(edit self, key: K) -> Size {
  if @find(key) is some(known) { return known }
  if @unused.is_empty() {
    @unused.add(@keys.size)
    @keys.push(none)
  }

  number = @unused.key_at(@unused.size - 1)
  @unused.swap_remove(number)
  @keys[number] = key
  @numbers[key] = number
  number
}

pub fn Numbering.release(edit self, number: Size) {
  key = @keys[number].take() else panic("the number isn't in use")
  @numbers.swap_remove(key)
  @unused.add(number)
}

test "a released number goes to the next new key" {
  var names = Numbering<Text>.new()
  expect names.enter("ann") == 0 and names.enter("bo") == 1 and names.enter("ann") == 0
  names.release(0)
  expect names.find("ann") is none
  expect names.enter("cy") == 0 and names.key(0) == "cy" and names.key(1) == "bo"
}
