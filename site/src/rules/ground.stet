// Distances along the floor, in whole millimeters, so that no rounding lets anyone gain ground.
import ./court { Place }

pub spec fn is_within(from: Place, to: Place, range: Int) -> Bool {
  is_no_longer(to.across - from.across, to.depth - from.depth, range)
}

spec fn is_no_longer(x: Int, y: Int, length: Int) -> Bool {
  length >= 0 and x * x + y * y <= length * length
}

// The distance between two places, rounded up.
pub fn gap(from: Place, to: Place) -> Int {
  claim is_within(from, to, result) and not is_within(from, to, result - 1)

  (x, y) = (to.across - from.across, to.depth - from.depth)
  root = (x * x + y * y).isqrt()
  if root * root == x * x + y * y { root } else { root + 1 }
}

// Goes straight toward a goal, for no more than `range`. Stopping on a whole millimeter may leave
// two more to go than it should.
pub fn toward(from: Place, goal: Place, range: Int) -> Place {
  require range >= 0

  claim is_within(from, result, range)
  claim is_within(result, goal, max(gap(from, goal) - range, 0) + 2)

  whole = gap(from, goal)
  if whole <= range { return goal }
  (x, y) = (goal.across - from.across, goal.depth - from.depth)
  proof part_of_the_way(x, y, range, whole)
  Place { across: from.across + x * range / whole, depth: from.depth + y * range / whole }
}

// No way round by a third place is shorter than the straight line.
pub proof fn runs_add_up(from: Place, by: Place, to: Place, first: Int, second: Int) {
  require is_within(from, by, first) and is_within(by, to, second)

  claim is_within(from, to, first + second)

  spec x = by.across - from.across
  spec y = by.depth - from.depth
  triangle(x, y, first, to.across - by.across, to.depth - by.depth, second)
}

// Rounding toward zero makes a step no longer, and leaves under a millimeter more on each axis.
proof fn part_of_the_way(x: Int, y: Int, part: Int, whole: Int) {
  require 0 <= part < whole and is_no_longer(x, y, whole)

  spec step_x = x * part / whole
  spec step_y = y * part / whole
  claim is_no_longer(step_x, step_y, part)
  claim is_no_longer(x - step_x, y - step_y, whole - part + 2)

  // Both claims are shown at `whole` times the size, where there's no division.
  squared(step_x * whole, (x * part).abs())
  squared(step_y * whole, (y * part).abs())
  prove is_no_longer(step_x * whole, step_y * whole, part * whole)

  spec rest = whole - part
  spec lost_x = x * part - step_x * whole
  spec lost_y = y * part - step_y * whole
  squared(lost_x, whole)
  squared(lost_y, whole)

  // The rest of the straight line is no longer than its share of the whole.
  scaled(x, y, whole, rest)
  triangle(x * rest, y * rest, whole * rest, lost_x, lost_y, 2 * whole)

  // What's left to go is the rest of the straight line, and what the rounding lost.
  prove x * rest + lost_x == (x - step_x) * whole and y * rest + lost_y == (y - step_y) * whole
}

proof fn triangle(a: Int, b: Int, p: Int, c: Int, d: Int, q: Int) {
  require is_no_longer(a, b, p) and is_no_longer(c, d, q)

  claim is_no_longer(a + c, b + d, p + q)

  // This is the Cauchy-Schwarz inequality.
  spec dot = a * c + b * d
  mul_monotonic(a * a + b * b, p * p, c * c + d * d)
  mul_monotonic(c * c + d * d, q * q, p * p)
  prove dot * dot <= (p * q) * (p * q)
  squared(dot, p * q)
}

proof fn scaled(x: Int, y: Int, length: Int, factor: Int) {
  require factor >= 0 and length >= 0

  claim (factor == 0 or is_no_longer(x, y, length))
    == is_no_longer(x * factor, y * factor, length * factor)
}

proof fn squared(n: Int, limit: Int) {
  require limit >= 0

  claim (n.abs() <= limit) == (n * n <= limit * limit)
}
