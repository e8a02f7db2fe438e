// The place where you choose to wait for her reply.
import ./court { Place }

const wall_room = 500

pub data Mark { across: Int, depth: Int }
  where wall_room <= across <= court.width - wall_room
    and wall_room <= depth <= court.length - wall_room

// The mark that's nearest to a point, which may be outside the court.
pub fn Mark.near(across: Int, depth: Int) -> Mark {
  claim result.across == max(500, min(across, 5900)) and result.depth == max(500, min(depth, 9250))

  Mark {
    across: across.clamp(wall_room, court.width - wall_room),
    depth: depth.clamp(wall_room, court.length - wall_room),
  }
}

pub fn Mark.place(self) -> Place {
  claim result.across == @across and result.depth == @depth

  Place { across: @across, depth: @depth }
}

expect Mark.near(6400, 9750) == Mark { across: 5900, depth: 9250 }
expect Mark.near(-3000, 501) == Mark { across: 500, depth: 501 }
