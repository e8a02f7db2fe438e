pub const straight_long = Pattern { direction: :straight, length: :long }
pub const straight_short = Pattern { direction: :straight, length: :short }
pub const across_long = Pattern { direction: :across, length: :long }
pub const across_short = Pattern { direction: :across, length: :short }

pub fn habit_of(pattern: Pattern) -> Memory { Memory { patterns: List.filled(3, pattern) } }

test "the half-court line is in the right half, and the short line isn't behind itself" {
  struck = Place { across: 1000, depth: 8000 }
  expect Pattern.between(struck, Place { across: 400, depth: 9000 }) == straight_long
  expect Pattern.between(struck, Place { across: 3200, depth: 9000 }) == across_long
  expect Pattern.between(struck, Place { across: 400, depth: 5440 }) == straight_short
  expect Pattern.between(struck, Place { across: 6000, depth: 1000 }) == across_short
  expect Pattern.between(Place { ..struck, across: 3200 }, Place { across: 6000, depth: 5441 })
    == straight_long
}

test "she expects a pattern after the third like it, and until the second that isn't" {
  var memory = Memory {}, expected = List<Pattern?>()
  for pattern in [straight_long, straight_long, straight_long, across_long, across_long] {
    memory = memory.adding(pattern)
    expected.push(memory.expected())
  }

  expect expected == [none, none, straight_long, straight_long, none]
}

test "three like patterns make a habit if they're among the last four, in a row or not" {
  memory = Memory { patterns: [across_short, straight_long, across_short] }
  expect memory.adding(across_short).expected() == across_short
  expect memory.adding(across_long).adding(across_short).expected() is none
}
