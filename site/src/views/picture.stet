// A canvas that shows the game, and on which a shot can be aimed and a place to wait marked.
import browser
import ./drag { undoable_drag }
import ../lineup { Part }
import ../picture/camera { Pixel }
import ../picture/frame { Frame }
import ../picture/gallery
import ../picture/plan
import ../picture/scene { Scene }
import ../picture/unfold
import ../playhead
import ../rules/mark { Mark }
import ../rules/shot { Aim }
import ../rules/stroke { Stroke }
import ../session

const wheel_pixels_per_step = 25.0

live shown: Stroke? = playhead.shown_stroke(session.game)

live scene = if session.game.phase is :choosing(turn) and session.game.rally.is_empty() {
  Scene.before(turn)
} else {
  Scene.during(@shown else panic("a rally that's under way has a stroke"), playhead.time)
}

// What both pictures show.
live frame = Frame {
  scene: @scene,
  rival: session.rival,
  smudges: session.smudges,
  forecast: session.forecast,
  ending: if session.last_point is none or playhead.is_replaying { none } else { @shown },
}

pub table Viewpoint | width: F64   | description: Str {
  court             | camera.width | "The court, seen from behind"
  plan              | unfold.size  | "The court from above, with its walls folded out"
}

fn Viewpoint.is_on_wall(self, pixel: Pixel) -> Bool {
  if self == :court { camera.is_on_wall(pixel) } else { unfold.is_on_wall(pixel) }
}

fn Viewpoint.is_on_floor(self, pixel: Pixel) -> Bool {
  if self == :court { camera.is_on_floor(pixel) } else { unfold.is_on_floor(pixel) }
}

// A drag that begins on a wall moves the aim, and one that begins on the floor moves the mark.
fn Viewpoint.part_at(self, pixel: Pixel) -> Part? {
  if @is_on_wall(pixel) { return :aim }
  if @is_on_floor(pixel) { :mark } else { none }
}

fn Viewpoint.aim_near(self, pixel: Pixel) -> Aim {
  if self == :court { camera.aim_near(pixel) } else { unfold.aim_near(pixel) }
}

fn Viewpoint.mark_near(self, pixel: Pixel) -> Mark {
  place = if self == :court { camera.place_near(pixel) } else { unfold.place_near(pixel) }
  Mark.near(place.across, place.depth)
}

fn Viewpoint.paint(self) {
  match self {
    :court => gallery.draw(document.element("canvas#court"), picture.frame)
    :plan => plan.draw(document.element("canvas#plan"), picture.frame)
  }
}

pub view Picture(viewpoint: Viewpoint) {
  live drag = undoable_drag()

  // A trackpad sends many small turns, so they're saved up until they make a step of strength.
  var turned = 0.0

  task paint {
    restart on @frame

    await next_draw()
    loop {
      viewpoint.paint()
      await Window.wait_for(["resize"])
    }
  }

  // A drag follows one pointer, and a second finger is ignored.
  fn is_second_finger(event: PointerEvent) -> Bool {
    @drag.held is some(held) and held.pointer != event.id
  }

  fn begin_drag(event: PointerEvent) {
    if is_second_finger(event) { return }
    if event.button == 0 and viewpoint.part_at(Pixel.under(event, viewpoint.width)) is some(part) {
      @drag.begin(event.id, part)
      follow(event)
    } else {
      @drag.end()
    }
  }

  fn follow(event: PointerEvent) {
    held = @drag.held else return
    if is_second_finger(event) { return }
    pixel = Pixel.under(event, viewpoint.width)
    if held.part == :aim {
      session.line_up(:set_aim(viewpoint.aim_near(pixel)))
    } else {
      session.line_up(:set_mark(viewpoint.mark_near(pixel)))
    }
  }

  fn turn_wheel(event: PointerEvent) {
    if session.your_turn is none or event.ctrl { return }
    event.prevent_default()
    @turned -= event.dy / wheel_pixels_per_step
    session.line_up(:strengthen(@turned.trunc().to_int_clamped(-100, 100)))
    @turned -= @turned.trunc()
  }

  <canvas
    id={viewpoint.name}
    role="img"
    aria-label={viewpoint.description}
    class.aiming={session.your_turn is not none}
    on.pointerdown={begin_drag(event)}
    on.pointermove={follow(event)}
    on.wheel={turn_wheel(event)}
    on.pointerup={if not is_second_finger(event) { @drag.end() }}
    on.pointercancel={@drag.undo()}
  ></canvas>
}
