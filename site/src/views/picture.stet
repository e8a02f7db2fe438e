// A canvas that shows the game, and on which a shot can be aimed.
import browser
import ../picture/camera { Pixel }
import ../picture/gallery
import ../picture/plan
import ../picture/unfold
import ../rules/shot { Aim }
import ../session

const wheel_pixels_per_step = 25.0

pub table Viewpoint | width: F64   | description: Str {
  court             | camera.width | "The court, seen from behind"
  plan              | unfold.size  | "The court from above, with its walls folded out"
}

fn Viewpoint.is_on_wall(self, pixel: Pixel) -> Bool {
  if self == :court { camera.is_on_wall(pixel) } else { unfold.is_on_wall(pixel) }
}

fn Viewpoint.aim_near(self, pixel: Pixel) -> Aim {
  if self == :court { camera.aim_near(pixel) } else { unfold.aim_near(pixel) }
}

fn Viewpoint.paint(self) {
  match self {
    :court => gallery.draw(document.element("canvas#court"), session.frame)
    :plan => plan.draw(document.element("canvas#plan"), session.frame)
  }
}

pub view Picture(viewpoint: Viewpoint) {
  // A drag only counts if it began on a wall.
  var is_dragging = false

  // A trackpad sends many small turns, so they're saved up until they make a step of strength.
  var turned = 0.0

  task paint {
    restart on session.frame

    await next_draw()
    loop {
      viewpoint.paint()
      await Window.wait_for(["resize"])
    }
  }

  fn drag(event: PointerEvent) {
    if @is_dragging {
      session.set_aim(viewpoint.aim_near(Pixel.under(event, viewpoint.width)))
    }
  }

  fn begin_drag(event: PointerEvent) {
    @is_dragging = event.button == 0 and viewpoint.is_on_wall(Pixel.under(event, viewpoint.width))
    drag(event)
  }

  fn turn_wheel(event: PointerEvent) {
    if session.your_turn is none or event.ctrl { return }
    event.prevent_default()
    @turned -= event.dy / wheel_pixels_per_step
    session.strengthen(@turned.trunc().to_int_clamped(-100, 100))
    @turned -= @turned.trunc()
  }

  <canvas
    id={viewpoint.name}
    role="img"
    aria-label={viewpoint.description}
    class.aiming={session.your_turn is not none}
    on.pointerdown={begin_drag(event)}
    on.pointermove={drag(event)}
    on.wheel={turn_wheel(event)}
    on.pointerup={@is_dragging = false}
    on.pointercancel={@is_dragging = false}
  ></canvas>
}
