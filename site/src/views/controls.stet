// The panel beside the court, where a shot is chosen.
import ./drag { undoable_drag }
import ./picture { Picture }
import ../commentary
import ../her_reply
import ../rules/forecast { Forecast }
import ../rules/heat
import ../rules/repertoire { Kind }
import ../session

pub view Thermometer() {
  live ball_heat = session.game.heat()

  <div class="thermometer">
    <span>{commentary.warmth(@ball_heat)}</span>
    <div class="scale">
      <i style.left="{(@ball_heat - heat.cold) * 100 / (heat.hottest - heat.cold)}%"></i>
    </div>
    <span class="degrees">{commentary.degrees(@ball_heat)}</span>
  </div>
}

pub view Plan() {
  <figure class="plan">
    <div><Picture viewpoint={:plan}/></div>
    <figcaption>
      <span class="winner">"Out of her reach"</span>
      <span class="returned">"In her reach"</span>
      <span class="bounces">"Second bounce"</span>
    </figcaption>
  </figure>
}

pub view Controls() {
  live kinds = session.your_turn.map(repertoire.kinds_for) else repertoire.rally_kinds

  <fieldset class="controls" disabled={session.your_turn is none}>
    <h2>
      if session.is_rival_serving {
        "{session.rival.first_name}'s serve"
      } else {
        {session.your_turn.map(commentary.situation) else "The ball is in play"}
      }
    </h2>
    <p class="aim">"Aim: {commentary.aim_words(session.lined_up.shot.aim)}"</p>
    <p class="wait sr-only">
      "Wait: {session.lined_up.mark.map(commentary.mark_words) else "your usual place"}"
    </p>
    <div class="kinds">
      for kind in @kinds { <KindButton kind={kind}/> }
    </div>
    <label class="strength">
      <span>"Strength"</span>
      <Slider/>
      <span class="number">"{session.lined_up.shot.strength}"</span>
    </label>
    <div class="forecast">
      if session.forecast is some(forecast) { <Prospects forecast={forecast}/> }
    </div>
    <div class="next">
      <button disabled={session.lined_up.mark is none} on.click={session.line_up(:set_mark(none))}>
        "Clear mark"
      </button>
      <button class="primary hit" on.click={session.hit()}>"Hit"</button>
    </div>
  </fieldset>
}

// The browser moves a slider as soon as it's touched, and may go on doing so while that touch
// scrolls.
view Slider() {
  live drag = undoable_drag()
  var is_touched = false

  // A finger that's down with no drag is scrolling. Its drag was canceled, or it landed during a
  // scroll and never counted as a pointer at all.
  live is_scrolling = @is_touched and @drag.held is none

  // A slider that has been disabled may never hear the finger lift.
  task end_touch {
    restart on session.your_turn

    @is_touched = false
  }

  <input
    type="range"
    aria-label="Strength"
    min="1"
    max="100"
    value={session.lined_up.shot.strength}
    on.input={if not @is_scrolling { session.line_up(:set_strength(value)) }}
    on.keydown={if event.key.starts_with("Arrow") { event.stop_propagation() }}
    on.pointerdown={if not @is_touched { @drag.begin(event.id, :strength) }}
    on.pointerup={@drag.end()}
    on.pointercancel={@drag.undo()}
    on.touchstart={@is_touched = true}
    on.touchend={@is_touched = false}
    on.touchcancel={@is_touched = false}
  />
}

view KindButton(kind: Kind) {
  <button
    data-tip={kind.meaning}
    aria-pressed={session.lined_up.kind == kind}
    on.click={session.line_up(:choose(kind))}
  >
    {kind.label}
  </button>
}

view Prospects(forecast: Forecast) {
  live odds = forecast.odds()

  <div class="odds-bar">
    <i class="winner" style.width="{@odds.winner}%"></i>
    <i class="returned" style.width="{@odds.returned}%"></i>
    <i class="fault" style.width="{@odds.fault}%"></i>
  </div>
  <ul class="odds" aria-label="Odds">
    <li class="winner">"Winner {@odds.winner}%"</li>
    <li class="returned">"Returned {@odds.returned}%"</li>
    <li class="fault">"Fault {@odds.fault}%"</li>
  </ul>
  <p class="prospect" role="status">
    {commentary.prospect(forecast.true_hit(), session.rival.first_name)}
  </p>
  <p class="liveliness">{commentary.liveliness(forecast.true_hit())}</p>
  if commentary.expectation(forecast.true_hit().turn, session.rival.first_name) is some(words) {
    <p class="expectation" role="status">{words}</p>
  }
  <p class="threat" role="status">{her_reply.best.map(commentary.threat) else ""}</p>
}
