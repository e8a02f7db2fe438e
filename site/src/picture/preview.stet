// What you see of a shot before you play it: where it may strike, and the path of a true hit.
// The path of a rally's last shot is drawn in the same way, to show why the point was given.
import ./brush { Brush, color_of, ink }
import ./camera { Pixel }
import ./markings { ring }
import ./route { Route }
import ../rules/footwork { Run }
import ../rules/forecast { Forecast }
import ../rules/stroke { Outcome, Side, Stroke, Turn }
import ../rules/vector { Vector }

const safe_green = "#0c9b5e"
const fault_red = "#ee2418"

table outcome_color(outcome: Outcome) -> Str {
  :winner   => safe_green
  :returned => color_of(:rival)
  :fault(_) => fault_red
}

// Tints the quarter of the floor in which a serve has to bounce.
pub fn draw_service_target(brush: Brush, turn: Turn, project: fn(Vector) -> Pixel) {
  box = turn.service_box else return
  brush.fill(markings.back_quarter(box.other()).map(project), "#0c9b5e26")
}

// `weight` is the thickness of the path in pixels.
pub fn draw_path(brush: Brush, stroke: Stroke, weight: F64, project: fn(Vector) -> Pixel) {
  route = Route.of_stroke(stroke)
  for stretch in route.stretches {
    shadow = stretch.points.map(point => project(Vector { ..point, z: 0.0 }))
    brush.line(shadow, "#4a2a0a30", weight * 0.6)
  }

  for stretch in route.stretches {
    points = stretch.points.map(project)
    match stretch.tone {
      :outbound => brush.dotted(points, ink, weight * 0.8)
      :faulty => brush.dotted(points, fault_red, weight)
      :safe => brush.line(points, safe_green, weight)
      :reachable => brush.line(points, color_of(:rival), weight * 1.3)
    }
  }

  for i, bounce in route.bounces {
    badge(brush, "{i + 1}", project(Vector.at(bounce.spot)), weight, ink)
  }

  if stroke.outcome is :fault(_) {
    badge(brush, "×", project(Vector.at(stroke.end().spot)), weight, fault_red)
  }
}

fn badge(brush: Brush, text: Str, center: Pixel, weight: F64, color: Str) {
  radius = 4.0 + weight * 1.5
  brush.disc(center, radius + 1.2, "#ffffff")
  brush.disc(center, radius, color)
  brush.label(text, Pixel { ..center, y: center.y + 0.6 }, radius * 1.4, "#ffffff")
}

// Marks the rival's run to a true hit.
pub fn draw_chase(brush: Brush, forecast: Forecast, weight: F64, project: fn(Vector) -> Pixel) {
  if forecast.true_hit().outcome is :fault(_) { return }
  run = forecast.true_hit().receiver_run()
  brush.with_opacity(0.55, () => draw_run(brush, run, :rival, weight, project))
}

// Shows how far you'd get before she returned a true hit, and your mark as a cross.
pub fn draw_wait(brush: Brush, forecast: Forecast, weight: F64, project: fn(Vector) -> Pixel) {
  stroke = forecast.true_hit()
  if stroke.outcome == :returned { draw_run(brush, stroke.striker_run(), :you, weight, project) }

  mark = stroke.mark else return
  center = Vector.on_floor(mark.place())
  for (color, thickness) in [("#ffffff", weight * 2.0), (color_of(:you), weight * 1.1)] {
    for arm in [Vector { x: 0.22, y: 0.22 }, Vector { x: 0.22, y: -0.22 }] {
      brush.line([center - arm, center + arm].map(project), color, thickness)
    }
  }
}

fn draw_run(brush: Brush, run: Run, side: Side, weight: F64, project: fn(Vector) -> Pixel) {
  (from, to) = (Vector.on_floor(run.from), Vector.on_floor(run.to))
  brush.dotted([from, to].map(project), color_of(side), weight)
  brush.line(ring(to, :floor, 0.3).map(project), color_of(side), weight * 0.7)
}

// The ring is the shot's spread. Each dot in it is a way that the shot may go.
pub fn draw_spread(brush: Brush, forecast: Forecast, weight: F64, project: fn(Vector) -> Pixel) {
  shot = forecast.true_hit().shot
  spread = forecast.true_hit().turn.spread(shot)
  outline = ring(Vector.at(shot.aim.spot()), :wall(shot.aim.wall), spread + 0.05).map(project)
  brush.fill(outline, "#ffd23f77")
  brush.line(outline, ink, weight * 0.5)
  for luck, stroke in forecast.strokes {
    brush.disc(project(shot.target(spread, luck)), weight * 0.6, outcome_color(stroke.outcome))
  }
}
