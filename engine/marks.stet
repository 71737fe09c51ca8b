// A set of small numbers that can be emptied in constant time, so that a short search stays cheap
// on a large board.

// A number is in the set if its stamp is the current round.
pub type Marks { stamps: List<Int> = [], round: Int = 1 }
  claim @round > 0 and every stamp in @stamps { stamp <= @round }

pub fn Marks.new() -> Marks { Marks {} }

pub fn Marks.has(self, number: Size) -> Bool { @stamps.get(number) == @round }

pub fn Marks.add(edit self, number: Size) {
  claim every other: Size { @has(other) == (other == number or (old self).has(other)) }

  if number >= @stamps.size { @stamps.grow_to(number + 1, 0) }
  @stamps[number] = @round
}

pub fn Marks.clear(edit self) {
  claim every number: Size { not @has(number) }

  if @round == Int.max_value() { (@stamps, @round) = ([], 0) }
  @round += 1
}

test "marks last until they're cleared" {
  var marks = Marks.new()
  marks.add(5)
  expect marks.has(5) and not marks.has(4) and not marks.has(6)
  marks.clear()
  expect not marks.has(5)
}

test "marks still work after the last round" {
  var marks = Marks { round: Int.max_value() }
  marks.add(5)
  marks.clear()
  marks.add(2)
  expect marks.has(2) and not marks.has(5) and not marks.has(0)
}
