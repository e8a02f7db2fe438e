// The ball, with its trail, its shadow and the rings that it leaves where it touches.
import browser
import ./brush { Brush, ink }
import ./camera { project, scale_at }
import ./markings { ring }
import ./scene { Scene }
import ../rules/heat { Heat }
import ../rules/vector { Vector }

// A real ball's radius is 2 cm, which would be lost in the picture.
const radius = 0.075

// The glow goes from ice blue, through pink, to orange as the ball warms.
pub fn glow(ball_heat: Heat, opacity: F64) -> Text {
  warmth = F64(ball_heat - heat.cold) / F64(heat.hottest - heat.cold)
  "rgb({60.0 + 195.0 * min(warmth * 1.6, 1.0)} {170.0 - 75.0 * warmth} {255.0 - 235.0 * warmth} / {opacity})"
}

pub fn draw_traces(brush: Brush, scene: Scene) {
  for splash in scene.splashes {
    surface = splash.sample.touch else continue
    outline = ring(Vector.at(splash.sample.spot), surface, 0.08 + 0.35 * splash.age.sqrt())
    brush.line(outline.map(project), glow(scene.heat, 1.0 - splash.age), 2.5)
  }

  below = Vector { ..scene.ball, z: 0.0 }
  brush.fill(ring(below, :floor, 0.1 + 0.015 * scene.ball.z).map(project), "#2a180566")
  brush.line([project(below), project(scene.ball)], "#2a180522", 1.0)
}

pub fn draw(brush: Brush, scene: Scene) {
  brush.pen.line_cap = :butt
  for i in 1..scene.trail.size {
    fade = 1.0 - F64(i) / F64(scene.trail.size)
    thickness = 1.7 * radius * scale_at(scene.trail[i]) * fade
    brush.line(scene.trail[i - 1..i + 1].map(project), glow(scene.heat, 0.85 * fade), thickness)
  }

  brush.pen.line_cap = :round
  (center, size) = (project(scene.ball), radius * scale_at(scene.ball))
  brush.disc(center, size * 2.3, glow(scene.heat, 0.2))
  brush.disc(center, size * 1.4, glow(scene.heat, 0.9))
  brush.disc(center, size, ink)
  for x in [0.0, 0.03] {
    brush.disc(project(scene.ball + Vector { x: x - 0.025, z: 0.025 }), size * 0.16, "#ffd23f")
  }
}
