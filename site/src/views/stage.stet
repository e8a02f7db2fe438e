// The court, with the score above it and a caption on top of it.
import ./picture { Picture }
import ../commentary
import ../playhead
import ../rules/stroke { Side }
import ../session

pub view Stage() {
  <section class="stage" aria-label="Court">
    <Picture viewpoint={:court}/>
    if not session.is_demo {
      <Scoreboard/>
      <Caption/>
    }
  </section>
}

view Scoreboard() {
  <div class="scoreboard">
    <Tally side={:you} name="You"/>
    <p class="stakes">{commentary.stakes(session.game)}</p>
    <Tally side={:rival} name={session.rival.first_name}/>
  </div>
}

view Tally(side: Side, name: Str) {
  <div class="tally {side.name}">
    <div>
      <span class="name">{name}</span>
      <meter
        aria-label="Breath: {name}"
        min="0"
        max="100"
        value={session.game.breath(side)}
      ></meter>
    </div>
    <strong>"{session.game.score(side)}"</strong>
  </div>
}

view Caption() {
  <div class="caption" role="status">
    if playhead.is_replaying {
      <p>"Replay"</p>
    } else if session.last_point is some(point) {
      winner = commentary.point_to(point.winner, session.rival.first_name)
      <p class={point.winner.name}>"{commentary.call(point)} · {winner}"</p>
    } else if session.your_turn is not none
        and session.game.points.is_empty()
        and not session.lined_up.has_aimed {
      <p>"Click or drag on a wall to aim"</p>
    }
  </div>
}
