// A canvas that shows the game, and on which a shot can be aimed.
import browser
import ../picture/camera { Pixel }
import ../picture/gallery
import ../picture/plan
import ../picture/unfold
import ../rules/shot { Aim }
import ../session { Lineup }

const wheel_pixels_per_step = 25.0

pub table Viewpoint | width: F64   | description: Str {
  court             | camera.width | "The court, seen from behind"
  plan              | unfold.size  | "The court from above, with its walls folded out"
}

fn Viewpoint.is_on_wall(self, pixel: Pixel) -> Bool {
  if self == :court { camera.is_on_wall(pixel) } else { unfold.is_on_wall(pixel) }
}

fn Viewpoint.aim_near(self, pixel: Pixel) -> Aim {
  if self == :court { camera.aim_near(pixel) } else { unfold.aim_near(pixel) }
}

fn Viewpoint.paint(self) {
  match self {
    :court => gallery.draw(document.element("canvas#court"), session.frame)
    :plan => plan.draw(document.element("canvas#plan"), session.frame)
  }
}

pub view Picture(viewpoint: Viewpoint) {
  // This is none unless there's a drag, which has to begin on a wall and ends with the turn.
  var before_drag: Lineup? = none

  // A trackpad sends many small turns, so they're saved up until they make a step of strength.
  var turned = 0.0

  task paint {
    restart on session.frame

    await next_draw()
    loop {
      viewpoint.paint()
      await Window.wait_for(["resize"])
    }
  }

  task end_drag {
    restart on session.your_turn

    @before_drag = none
  }

  fn drag(event: PointerEvent) {
    if @before_drag is not none {
      session.set_aim(viewpoint.aim_near(Pixel.under(event, viewpoint.width)))
    }
  }

  fn begin_drag(event: PointerEvent) {
    is_aiming = event.button == 0 and viewpoint.is_on_wall(Pixel.under(event, viewpoint.width))
    @before_drag = if is_aiming { session.lineup() } else { none }
    drag(event)
  }

  // The browser cancels a touch when it turns out to be a scroll, which was never meant as an aim.
  fn undo_drag() {
    if @before_drag.take() is some(earlier) { session.take_back_aim(earlier) }
  }

  fn turn_wheel(event: PointerEvent) {
    if session.your_turn is none or event.ctrl { return }
    event.prevent_default()
    @turned -= event.dy / wheel_pixels_per_step
    session.strengthen(@turned.trunc().to_int_clamped(-100, 100))
    @turned -= @turned.trunc()
  }

  <canvas
    id={viewpoint.name}
    role="img"
    aria-label={viewpoint.description}
    class.aiming={session.your_turn is not none}
    on.pointerdown={begin_drag(event)}
    on.pointermove={drag(event)}
    on.wheel={turn_wheel(event)}
    on.pointerup={@before_drag = none}
    on.pointercancel={undo_drag()}
  ></canvas>
}
