// A squash court at its real size. The rules measure in whole millimeters and milliseconds, so that
// no call depends on how a float was rounded.

pub const width = 6400
pub const length = 9750
pub const ceiling = 7000

pub const tin = 480
pub const service_line = 1780
pub const front_out_line = 4570
pub const back_out_line = 2130

// The short line crosses the floor at this depth, and the service boxes are just behind it.
pub const short_line = 5440
pub const box_size = 1600

// These are measured from the left wall, the front wall and the floor.
pub type Across = Int where 0 <= it <= width
pub type Depth = Int where 0 <= it <= length
pub type Height = Int where 0 <= it <= ceiling

// A place is on the floor, and a spot is anywhere in the court.
pub data Place { across: Across, depth: Depth }
pub data Spot { across: Across, depth: Depth, height: Height }

pub type Wall = front | right | back | left
pub type Surface = wall(Wall) | floor | ceiling
pub type Half = left | right

// Where the ball is at some time after it was struck, and what it touches there.
pub data Sample { time: Int, spot: Spot, touch: Surface? = none }

pub fn Spot.place(self) -> Place {
  claim result.across == @across and result.depth == @depth

  Place { across: @across, depth: @depth }
}

pub fn Place.half(self) -> Half {
  if @across < width / 2 { :left } else { :right }
}

pub fn Half.other(self) -> Half {
  if self == :left { :right } else { :left }
}

pub fn Sample.is_bounce(self) -> Bool { @touch is some(:floor) }

pub fn Sample.is_on_front_wall(self) -> Bool { @touch is some(:wall(:front)) }

// The out line runs round all four walls, and slopes down along the sides.
pub fn out_line(depth: Depth) -> Height {
  claim 2130 <= result <= 4570
  claim if depth == 0 { result == 4570 }
  claim if depth == 9750 { result == 2130 }

  front_out_line - (front_out_line - back_out_line) * depth / length
}
