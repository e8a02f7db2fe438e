// A canvas that shows the game, and on which a shot can be aimed and a place to wait marked.
import browser
import ../picture/camera { Pixel }
import ../picture/gallery
import ../picture/plan
import ../picture/unfold
import ../rules/mark { Mark }
import ../rules/shot { Aim }
import ../session { Lineup }

const wheel_pixels_per_step = 25.0

pub table Viewpoint | width: F64   | description: Str {
  court             | camera.width | "The court, seen from behind"
  plan              | unfold.size  | "The court from above, with its walls folded out"
}

fn Viewpoint.is_on_wall(self, pixel: Pixel) -> Bool {
  if self == :court { camera.is_on_wall(pixel) } else { unfold.is_on_wall(pixel) }
}

fn Viewpoint.is_on_floor(self, pixel: Pixel) -> Bool {
  if self == :court { camera.is_on_floor(pixel) } else { unfold.is_on_floor(pixel) }
}

fn Viewpoint.aim_near(self, pixel: Pixel) -> Aim {
  if self == :court { camera.aim_near(pixel) } else { unfold.aim_near(pixel) }
}

fn Viewpoint.mark_near(self, pixel: Pixel) -> Mark {
  place = if self == :court { camera.place_near(pixel) } else { unfold.place_near(pixel) }
  Mark.near(place.across, place.depth)
}

fn Viewpoint.paint(self) {
  match self {
    :court => gallery.draw(document.element("canvas#court"), session.frame)
    :plan => plan.draw(document.element("canvas#plan"), session.frame)
  }
}

// A drag that begins on a wall moves the aim, and one that begins on the floor moves the mark.
data Drag { pointer: Int, is_aiming: Bool, before: Lineup }

pub view Picture(viewpoint: Viewpoint) {
  // A drag follows one pointer, and ends with the turn.
  var drag: Drag? = none

  // A trackpad sends many small turns, so they're saved up until they make a step of strength.
  var turned = 0.0

  task paint {
    restart on session.frame

    await next_draw()
    loop {
      viewpoint.paint()
      await Window.wait_for(["resize"])
    }
  }

  task end_drag {
    restart on session.your_turn

    @drag = none
  }

  fn follow(event: PointerEvent) {
    held = @drag else return
    if held.pointer != event.id { return }
    pixel = Pixel.under(event, viewpoint.width)
    if held.is_aiming {
      session.set_aim(viewpoint.aim_near(pixel))
    } else {
      session.set_mark(viewpoint.mark_near(pixel))
    }
  }

  fn begin_drag(event: PointerEvent) {
    if @drag is some(held) and held.pointer != event.id { return }
    pixel = Pixel.under(event, viewpoint.width)
    is_aiming = viewpoint.is_on_wall(pixel)
    is_drag = event.button == 0 and (is_aiming or viewpoint.is_on_floor(pixel))
    @drag = if is_drag {
      Drag { pointer: event.id, is_aiming, before: session.lineup() }
    } else {
      none
    }

    follow(event)
  }

  fn let_go(event: PointerEvent) {
    if @drag?.pointer == event.id { @drag = none }
  }

  // The browser cancels a touch when it turns out to be a scroll, which was never meant as a drag.
  fn undo_drag() {
    held = @drag.take() else return
    if held.is_aiming {
      session.take_back_aim(held.before)
    } else {
      session.take_back_mark(held.before)
    }
  }

  fn turn_wheel(event: PointerEvent) {
    if session.your_turn is none or event.ctrl { return }
    event.prevent_default()
    @turned -= event.dy / wheel_pixels_per_step
    session.strengthen(@turned.trunc().to_int_clamped(-100, 100))
    @turned -= @turned.trunc()
  }

  <canvas
    id={viewpoint.name}
    role="img"
    aria-label={viewpoint.description}
    class.aiming={session.your_turn is not none}
    on.pointerdown={begin_drag(event)}
    on.pointermove={follow(event)}
    on.wheel={turn_wheel(event)}
    on.pointerup={let_go(event)}
    on.pointercancel={undo_drag()}
  ></canvas>
}
