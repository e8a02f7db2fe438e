// The court, with the score above it and the referee's call on top of it.
import browser
import ../commentary
import ../picture/camera { Pixel }
import ../picture/gallery
import ../rules/score { Point }
import ../rules/stroke { Side }
import ../session

pub view Stage() {
  // A drag only counts if it began on a wall.
  var is_dragging = false

  fn aim_at(event: PointerEvent) {
    if @is_dragging {
      session.set_aim(camera.aim_near(Pixel.under(event, camera.width)))
    }
  }

  fn begin_drag(event: PointerEvent) {
    is_on_wall = camera.is_on_wall(Pixel.under(event, camera.width))
    @is_dragging = event.button == 0 and is_on_wall
    aim_at(event)
  }

  task paint {
    restart on session.scene, session.forecast

    await next_draw()
    loop {
      gallery.draw(document.element("canvas#court"), session.scene, session.forecast)
      await Window.wait_for(["resize"])
    }
  }

  <section class="stage" aria-label="Court">
    <canvas
      id="court"
      role="img"
      aria-label="A squash court, seen from behind"
      class.aiming={session.your_turn is not none}
      on.pointerdown={begin_drag(event)}
      on.pointermove={aim_at(event)}
      on.pointerup={@is_dragging = false}
      on.pointercancel={@is_dragging = false}
    ></canvas>
    <Scoreboard/>
    <div class="call" role="status">
      if session.last_point is some(point) { <Call point={point}/> }
    </div>
  </section>
}

view Scoreboard() {
  <div class="scoreboard">
    <Tally side={:you} name="You"/>
    <p class="stakes">{commentary.stakes(session.game)}</p>
    <Tally side={:rival} name={session.rival.first_name}/>
  </div>
}

view Tally(side: Side, name: Str) {
  <div class="tally {side.name}">
    <div>
      <span class="name">{name}</span>
      <meter
        aria-label="Breath: {name}"
        min="0"
        max="100"
        value={session.game.breath(side)}
      ></meter>
    </div>
    <strong>"{session.game.score(side)}"</strong>
  </div>
}

view Call(point: Point) {
  live rival = session.rival.first_name

  <div class="verdict {point.winner.name}">
    <p class="eyebrow">{commentary.point_to(point.winner, @rival)}</p>
    <h2>{commentary.call(point)}</h2>
    <p class="reason">{commentary.reason(point, @rival)}</p>
    <div class="row">
      if session.game.winner() is none {
        <button class="primary" autofocus on.click={session.next_rally()}>"Next rally"</button>
      }
    </div>
  </div>
}
