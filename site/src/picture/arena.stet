// The empty court, in perspective.
import browser
import ./brush { Brush, maple, night, paint, plaster }
import ./camera { Pixel, project }
import ./markings { below, floor_patch, length, level, out_line, width }
import ../rules/court { Sample, Wall }
import ../rules/vector { Vector }

pub fn draw(brush: Brush, is_frozen: Bool) {
  brush.pen.fill_style = night
  brush.pen.fill_rect(0, 0, camera.width, camera.height)
  draw_floor(brush)
  for wall in [Wall.left, Wall.right, Wall.front] { draw_wall(brush, wall) }
  if is_frozen { draw_frost(brush) }
  for line in markings.floor_lines() { brush.line(line.map(project), paint, 4.0) }
  draw_tin(brush)
  brush.line(level(:front, court.service_line).map(project), paint, 3.0)
  for wall in [Wall.left, Wall.right, Wall.front] {
    brush.line(out_line(wall).map(project), paint, 4.0)
  }
}

const strips = 26
const board_length = 2.6

fn draw_floor(brush: Brush) {
  floor = floor_patch(0.0, 0.0, width, length).map(project)
  brush.fill(floor, maple)
  for strip in 0..strips { draw_boards(brush, strip) }

  // The varnish reflects the front wall.
  near = project(Vector { y: 5.0 })
  brush.shade(floor, (floor[0], "#fff8ea66"), (Pixel { ..floor[0], y: near.y }, "#fff8ea00"))
}

// The joints and the shades of the boards only have to look irregular, so they come from
// remainders.
fn draw_boards(brush: Brush, strip: Int) {
  left = width * F64(strip) / F64(strips)
  stagger = F64(strip * 7 % 11) / 11.0
  for board in 0..5 {
    front = ((F64(board) - stagger) * board_length).clamp(0.0, length)
    back = ((F64(board + 1) - stagger) * board_length).clamp(0.0, length)
    corners = floor_patch(left, front, left + width / F64(strips), back).map(project)
    brush.fill(corners, "rgb(150 92 30 / {(strip * 5 + board * 8) % 13}%)")
    brush.line(corners, "#7a4a1822", 0.7)
  }
}

fn draw_wall(brush: Brush, wall: Wall) {
  // Above the out line, the wall fades into the dark.
  whole = below(wall, level(wall, court.ceiling)).map(project)
  (low, high) = (Pixel { x: 0.0, y: 330.0 }, Pixel { x: 0.0, y: 20.0 })
  brush.shade(whole, (low, if wall == :front { "#3d4252" } else { "#272b37" }), (high, night))

  in_play = below(wall, out_line(wall)).map(project)
  (near, far) = (in_play[0], in_play[1])
  if wall == :front {
    brush.shade(in_play, (in_play[2], "#fffdf6"), (far, "#efe8d9"))
  } else {
    brush.shade(in_play, (far, "#d9d1c0"), (Pixel { ..near, y: far.y }, plaster))
  }

  brush.line(level(wall, 0).map(project), "#5b432a66", 1.5)
}

// The court turns pale and cool while time is frozen.
fn draw_frost(brush: Brush) {
  brush.fill(floor_patch(0.0, 0.0, width, length).map(project), "#f2f9ff30")
  for wall in [Wall.left, Wall.right, Wall.front] {
    brush.fill(below(wall, out_line(wall)).map(project), "#d3ebff70")
  }
}

fn draw_tin(brush: Brush) {
  top = level(:front, court.tin)
  brush.fill(below(:front, top).map(project), "#b9b6b0")
  brush.pen.letter_spacing = "5px"
  brush.label("DIE IN THE CORNER", project(Vector { x: width / 2.0, z: 0.21 }), 13.0, "#807d78")
  brush.pen.letter_spacing = "0px"
  brush.line(top.map(project), paint, 4.0)
}

pub fn draw_smudges(brush: Brush, smudges: [Sample]) {
  for smudge in smudges {
    if smudge.touch is some(surface) and surface != :wall(:back) {
      brush.fill(markings.ring(Vector.at(smudge.spot), surface, 0.04).map(project), "#1b1d2433")
    }
  }
}

// The back wall is glass, and stands between the camera and the play.
pub fn draw_glass(brush: Brush) {
  top = out_line(:back).map(project)
  pane = below(:back, out_line(:back)).map(project)
  brush.shade(pane, (top[0], "#bfe4f200"), (pane[1], "#bfe4f22a"))
  brush.line(level(:back, 0).map(project), "#aeb8c2", 5.0)
  for x in [0.0, width] {
    brush.line(
      [Vector { x, y: length }, Vector { x, y: length, z: 2.13 }].map(project),
      "#aeb8c2",
      5.0,
    )
  }
}
