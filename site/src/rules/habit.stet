// What a rival notices about your shots, and what she comes to expect.
import ./court { Half, Place }

pub type Direction = straight | across
pub type Length = long | short
pub data Pattern { direction: Direction, length: Length }

// The pattern of a shot that's struck at one place, and bounces for the second time at another.
pub fn Pattern.between(struck: Place, dead: Place) -> Pattern {
  claim (result.direction == :straight) == ((struck.across >= 3200) == (dead.across >= 3200))
  claim (result.length == :long) == (dead.depth > 5440)

  Pattern {
    direction: if dead.half() == struck.half() { :straight } else { :across },
    length: if dead.depth > court.short_line { :long } else { :short },
  }
}

// The corner in which a shot of this pattern would end.
pub fn Pattern.corner(self, struck: Place) -> Place {
  claim result.across is 0 | 6400 and result.depth is 0 | 9750
  claim Pattern.between(struck, result) == self

  half: Half = if @direction == :straight { struck.half() } else { struck.half().other() }
  Place {
    across: if half == :left { 0 } else { court.width },
    depth: if @length == :long { court.length } else { 0 },
  }
}

const span = 4
const enough = 3

// Your latest patterns, with the oldest first.
pub data Memory { patterns: List<Pattern> = [] } where patterns.size <= span

pub fn Memory.adding(self, latest: Pattern) -> Memory {
  claim result.patterns == @patterns[max(@patterns.size - 3, 0)..] + [latest]

  forgotten = if @patterns.size == span { 1 } else { 0 }
  Memory { patterns: @patterns[forgotten..] + [latest] }
}

pub fn Memory.expected(self) -> Pattern? {
  claim every pattern: Pattern {
    (result == pattern) == (@patterns.count(it => it == pattern) >= 3)
  }

  @patterns.first_where(pattern => @patterns.count(it => it == pattern) >= enough)
}
