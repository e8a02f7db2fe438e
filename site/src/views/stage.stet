// The court, with the score above it and the referee's call on top of it.
import ./picture { Picture }
import ../commentary
import ../rules/score { Point }
import ../rules/stroke { Side }
import ../session

pub view Stage() {
  <section class="stage" aria-label="Court">
    <Picture viewpoint={:court}/>
    if not session.is_demo {
      <Scoreboard/>
      <div class="call" role="status">
        if session.is_replaying {
          <button class="skip" autofocus on.click={session.end_replay()}>"Skip the replay"</button>
        } else if session.last_point is some(point) {
          <Call point={point}/>
        }
      </div>
    }
  </section>
}

view Scoreboard() {
  <div class="scoreboard">
    <Tally side={:you} name="You"/>
    <p class="stakes">{commentary.stakes(session.game)}</p>
    <Tally side={:rival} name={session.rival.first_name}/>
  </div>
}

view Tally(side: Side, name: Str) {
  <div class="tally {side.name}">
    <div>
      <span class="name">{name}</span>
      <meter
        aria-label="Breath: {name}"
        min="0"
        max="100"
        value={session.game.breath(side)}
      ></meter>
    </div>
    <strong>"{session.game.score(side)}"</strong>
  </div>
}

view Call(point: Point) {
  live rival = session.rival.first_name

  <div class="verdict {point.winner.name}">
    <p class="eyebrow">{commentary.point_to(point.winner, @rival)}</p>
    <h2>{commentary.call(point)}</h2>
    <p class="reason">{commentary.reason(point, @rival)}</p>
    if commentary.final_score(session.game, @rival) is some(words) { <p class="final">{words}</p> }
    // Space presses whichever of these has the focus.
    <div class="row" on.keydown.space={event.stop_propagation()}>
      if session.game.winner() is none {
        <button class="primary" autofocus on.click={session.next_rally()}>"Next rally"</button>
      } else {
        <button class="primary" on.click={session.start(session.rival, session.game.length)}>
          "Play again"
        </button>
        <button on.click={session.leave()}>"Choose a rival"</button>
      }
      <button on.click={session.replay()}>"Replay"</button>
    </div>
  </div>
}
