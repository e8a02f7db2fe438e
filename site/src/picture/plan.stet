// The small picture, of the court unfolded.
import browser
import ./ball
import ./brush { Brush, color_of, ink, maple, paint, plaster }
import ./frame { Frame }
import ./markings { below, level, out_line }
import ./preview
import ./unfold { from_above, on_wall }
import ../rules/court { Wall }
import ../rules/shot { Aim, wall_length }
import ../rules/vector { Vector }

const path_weight = 2.4

pub fn draw(canvas: HTMLCanvasElement, frame: Frame) {
  Frame { scene, forecast, .. } = frame
  brush = Brush.on(canvas, unfold.size, unfold.size) else return
  brush.fill(markings.floor_patch(0.0, 0.0, markings.width, markings.length).map(from_above), maple)
  for line in markings.floor_lines() { brush.line(line.map(from_above), paint, 1.5) }
  for wall in Wall.all { draw_wall(brush, wall) }

  for pose in scene.poses {
    brush.disc(from_above(pose.place), 10.0, "#ffffff")
    brush.disc(from_above(pose.place), 8.0, color_of(pose.side))
  }

  if forecast is some(frozen) {
    wall = frozen.true_hit().shot.aim.wall
    preview.draw_service_target(brush, frozen.true_hit().turn, from_above)
    preview.draw_chase(brush, frozen, path_weight, from_above)
    preview.draw_wait(brush, frozen, path_weight, from_above)
    preview.draw_spread(brush, frozen, path_weight * 0.6, point => on_wall(wall, point))
    preview.draw_path(brush, frozen.true_hit(), path_weight, from_above)
  } else {
    brush.line(scene.trail.map(from_above), ball.glow(scene.heat, 0.6), 3.0)
  }

  brush.disc(from_above(scene.ball), 5.5, ball.glow(scene.heat, 1.0))
  brush.disc(from_above(scene.ball), 3.8, ink)
}

fn draw_wall(brush: Brush, wall: Wall) {
  face = below(wall, out_line(wall)).map(point => on_wall(wall, point))
  brush.fill(face, if wall == :back { "#c4dde8" } else { plaster })
  if wall == :front {
    brush.fill(below(wall, level(wall, court.tin)).map(point => on_wall(wall, point)), "#b9b6b0")
    for height in [court.tin, court.service_line] {
      brush.line(level(wall, height).map(point => on_wall(wall, point)), paint, 1.5)
    }
  }

  brush.line(face[..2], "#5b432a", 1.0)
  brush.line(face[2..], paint, 2.5)

  height = if wall == :back { 1650 } else if wall == :front { 3600 } else { 1600 }
  middle = Aim { wall, along: wall_length(wall) / 2, height }
  brush.label(wall.name.upper_ascii(), on_wall(wall, Vector.at(middle.spot())), 11.0, "#1b1d2477")
}
