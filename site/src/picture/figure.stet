// A player, drawn as rounded strokes between her joints.
import ./brush { Brush, color_of, ink }
import ./camera { Pixel, project, scale_at }
import ./markings { ring }
import ./scene { Pose }
import ./skeleton { Limb, Skeleton }
import ../rules/rivals { Rival }
import ../rules/stroke { Side }
import ../rules/vector { Vector }

data Looks { skin: Str, hair: Str, shirt: Str, shorts: Str }

fn looks_of(side: Side, rival: Rival) -> Looks {
  shirt = color_of(side)
  if side == :you {
    return Looks { skin: "#d9a17b", hair: "#4a2e1c", shirt, shorts: "#16324a" }
  }

  match rival {
    :mabel => Looks { skin: "#e3b092", hair: "#8f939c", shirt, shorts: "#5b2a86" }
    :noor => Looks { skin: "#a96f4a", hair: "#1f1720", shirt, shorts: "#3b1a58" }
    :ines => Looks { skin: "#cf9468", hair: "#8c3414", shirt, shorts: ink }
  }
}

// Draws a rounded bar between joints. Its thickness is in meters.
fn bar(brush: Brush, joints: [Vector], color: Str, thickness: F64) {
  brush.line(joints.map(project), color, thickness * scale_at(joints[0]))
}

pub fn draw_shadow(brush: Brush, pose: Pose) {
  for radius in [0.55, 0.42, 0.3] {
    brush.fill(ring(pose.place, :floor, radius).map(project), "#4a2a0a14")
  }
}

pub fn draw(brush: Brush, pose: Pose, rival: Rival) {
  looks = looks_of(pose.side, rival)
  body = Skeleton.of_pose(pose)
  for leg in body.legs.sorted_by(leg => leg.tip.y) { draw_leg(brush, leg, looks) }
  draw_racket(brush, body, looks)
  draw_arm(brush, body.racket_arm, looks)
  draw_arm(brush, body.free_arm, looks)
  draw_torso(brush, body, looks)
  draw_head(brush, body, pose, looks)
}

fn draw_leg(brush: Brush, leg: Limb, looks: Looks) {
  ankle = leg.tip + Vector { z: 0.08 }
  bar(brush, [leg.root, leg.joint], looks.skin, 0.14)
  bar(brush, [leg.joint, ankle], looks.skin, 0.105)
  bar(brush, [leg.root, leg.root.blend(leg.joint, 0.5)], looks.shorts, 0.18)
  bar(brush, [ankle.blend(leg.joint, 0.25), ankle], "#ffffff", 0.1)

  shoe = [leg.tip + Vector { z: 0.04 }, leg.tip + Vector { y: -0.2, z: 0.04 }]
  bar(brush, shoe, looks.shorts, 0.12)
}

fn draw_arm(brush: Brush, arm: Limb, looks: Looks) {
  bar(brush, [arm.root, arm.joint, arm.tip], looks.skin, 0.085)
  bar(brush, [arm.root, arm.root.blend(arm.joint, 0.35)], looks.shirt, 0.125)
}

fn draw_torso(brush: Brush, body: Skeleton, looks: Looks) {
  (left, right) = (body.free_arm.root, body.racket_arm.root)
  waist = body.legs.map(leg => leg.root.blend(body.neck, 0.16))
  outline = [left.blend(right, 0.15), right.blend(left, 0.15), waist[0], waist[1]]
  bar(brush, [body.neck, body.head], looks.skin, 0.09)
  bar(brush, body.legs.map(leg => leg.root), looks.shorts, 0.19)
  brush.fill(outline.map(project), looks.shirt)
  bar(brush, outline + [outline[0]], looks.shirt, 0.14)
  bar(brush, [body.hips.blend(body.neck, 0.3), body.hips.blend(body.neck, 0.75)], looks.shirt, 0.24)
}

fn draw_head(brush: Brush, body: Skeleton, pose: Pose, looks: Looks) {
  Looks { skin, hair, .. } = looks
  scale = scale_at(body.head)
  brush.disc(project(body.head), 0.105 * scale, skin)
  brush.disc(project(body.head + Vector { z: 0.028 }), 0.108 * scale, hair)
  if pose.side == :rival {
    sway = Vector { x: 0.07 - 0.4 * pose.stride.x, y: 0.16, z: -0.17 }
    bar(brush, [body.head + Vector { y: 0.1 }, body.head + sway], hair, 0.075)
  } else {
    band = [-0.09, 0.09].map(x => body.head + Vector { x, z: 0.02 })
    bar(brush, band, "#ffffff", 0.035)
  }
}

fn draw_racket(brush: Brush, body: Skeleton, looks: Looks) {
  (grip, center) = (project(body.racket_arm.tip), project(body.racket))
  scale = scale_at(body.racket)
  angle = (center.y - grip.y).atan2(center.x - grip.x)
  throat = Pixel {
    x: center.x - 0.17 * scale * angle.cos(),
    y: center.y - 0.17 * scale * angle.sin(),
  }

  head = oval(center, 0.17 * scale, 0.11 * scale, angle)
  brush.line([grip, throat], ink, 0.03 * scale)
  brush.fill(head, "#ffffff77")
  brush.line(head, looks.shirt, 0.025 * scale)
}

fn oval(center: Pixel, long: F64, short: F64, angle: F64) -> List<Pixel> {
  ring(Vector {}, :floor, 1.0).map(point => {
    (x, y) = (point.x * long, point.y * short)
    Pixel {
      x: center.x + x * angle.cos() - y * angle.sin(),
      y: center.y + x * angle.sin() + y * angle.cos(),
    }
  })
}
