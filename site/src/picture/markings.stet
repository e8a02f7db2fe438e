// The court's surfaces and painted lines as shapes in space, for any view to draw.
import math { tau }
import ../rules/court { Half, Surface, Wall }
import ../rules/shot { Aim, wall_length }
import ../rules/vector { Vector, meters }

pub const width = meters(court.width)
pub const length = meters(court.length)

pub fn floor_patch(left: F64, front: F64, right: F64, back: F64) -> List<Vector> {
  [(left, front), (right, front), (right, back), (left, back)].map(((x, y)) => Vector { x, y })
}

pub fn back_quarter(half: Half) -> List<Vector> {
  left = if half == :left { 0.0 } else { width / 2.0 }
  floor_patch(left, meters(court.short_line), left + width / 2.0, length)
}

// The short line, the half-court line and the two service boxes.
pub fn floor_lines() -> List<List<Vector>> {
  (short, box) = (meters(court.short_line), meters(court.box_size))
  lines: List<List<(F64, F64)>> = [
    [(0.0, short), (width, short)],
    [(width / 2.0, short), (width / 2.0, length)],
    [(0.0, short + box), (box, short + box), (box, short)],
    [(width, short + box), (width - box, short + box), (width - box, short)],
  ]
  lines.map(line => line.map(((x, y)) => Vector { x, y }))
}

// A level line from one end of a wall to the other.
pub fn level(wall: Wall, height: court.Height) -> List<Vector> {
  [0, wall_length(wall)].map(along => Vector.at(Aim { wall, along, height }.spot()))
}

pub fn out_line(wall: Wall) -> List<Vector> {
  level(wall, 0).map(foot => Vector { ..foot, z: meters(court.out_line(foot.spot().depth)) })
}

// The part of a wall between the floor and a line.
pub fn below(wall: Wall, line: [Vector]) -> List<Vector> { level(wall, 0).reversed() + line }

// A ring that lies on a surface.
pub fn ring(center: Vector, surface: Surface, radius: F64) -> List<Vector> {
  (one_way, other_way) = match surface {
    :wall(:front | :back) => (Vector { x: radius }, Vector { z: radius })
    :wall(_) => (Vector { y: radius }, Vector { z: radius })
    else => (Vector { x: radius }, Vector { y: radius })
  }

  List.filled_by(33, i => {
    angle = tau * F64(i) / 32.0
    center + one_way * angle.cos() + other_way * angle.sin()
  })
}
