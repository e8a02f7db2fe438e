// The panel beside the court, where a shot is chosen.
import ./picture { Picture }
import ../commentary
import ../rules/forecast { Forecast }
import ../rules/heat
import ../rules/repertoire { Kind }
import ../session { Lineup }

pub view Thermometer() {
  live ball_heat = session.game.heat()

  <div class="thermometer">
    <span>{commentary.warmth(@ball_heat)}</span>
    <div class="scale">
      <i style.left="{(@ball_heat - heat.cold) * 100 / (heat.hottest - heat.cold)}%"></i>
    </div>
    <span class="degrees">{commentary.degrees(@ball_heat)}</span>
  </div>
}

pub view Plan() {
  <figure class="plan">
    <div><Picture viewpoint={:plan}/></div>
    <figcaption>
      <span class="winner">"Out of her reach"</span>
      <span class="returned">"In her reach"</span>
      <span class="bounces">"Second bounce"</span>
    </figcaption>
  </figure>
}

pub view Controls() {
  live kinds = session.your_turn.map(repertoire.kinds_for) else repertoire.rally_kinds

  <fieldset class="controls" disabled={session.your_turn is none}>
    <h2>
      if session.is_rival_serving {
        "{session.rival.first_name}'s serve"
      } else {
        {session.your_turn.map(commentary.situation) else "The ball is in play"}
      }
    </h2>
    <p class="aim">"Aim: {commentary.aim_words(session.draft.aim)}"</p>
    <p class="wait sr-only">
      "Wait: {session.draft_mark.map(commentary.mark_words) else "your usual place"}"
    </p>
    <div class="kinds">
      for kind in @kinds { <KindButton kind={kind}/> }
    </div>
    <label class="strength">
      <span>"Strength"</span>
      <Slider/>
      <span class="number">"{session.draft.strength}"</span>
    </label>
    <div class="forecast">
      if session.forecast is some(forecast) { <Prospects forecast={forecast}/> }
    </div>
    <div class="next">
      <button disabled={session.draft_mark is none} on.click={session.set_mark(none)}>
        "Clear mark"
      </button>
      <button class="primary hit" on.click={session.hit()}>"Hit"</button>
    </div>
  </fieldset>
}

// The browser moves a slider as soon as it's touched, and may go on doing so while that touch
// scrolls.
view Slider() {
  // The shot as it was before the pointer that's down, until the browser takes that one to scroll.
  var before: Lineup? = none
  var is_touched = false

  // A finger that lands during a scroll never counts as a pointer at all.
  live is_scrolling = @is_touched and @before is none

  // A slider that has been disabled may never hear the finger lift.
  task end_touch {
    restart on session.your_turn

    @before = none
    @is_touched = false
  }

  <input
    type="range"
    aria-label="Strength"
    min="1"
    max="100"
    value={session.draft.strength}
    on.input={if not @is_scrolling { session.set_strength(value) }}
    on.keydown={if event.key.starts_with("Arrow") { event.stop_propagation() }}
    on.pointerdown={if not @is_touched { @before = session.lineup() }}
    on.pointerup={@before = none}
    on.pointercancel={if @before.take() is some(earlier) { session.take_back_strength(earlier) }}
    on.touchstart={@is_touched = true}
    on.touchend={@is_touched = false}
    on.touchcancel={@is_touched = false}
  />
}

view KindButton(kind: Kind) {
  <button
    data-tip={kind.meaning}
    aria-pressed={session.draft_kind == kind}
    on.click={session.choose(kind)}
  >
    {kind.label}
  </button>
}

view Prospects(forecast: Forecast) {
  live odds = forecast.odds()

  <div class="odds-bar">
    <i class="winner" style.width="{@odds.winner}%"></i>
    <i class="returned" style.width="{@odds.returned}%"></i>
    <i class="fault" style.width="{@odds.fault}%"></i>
  </div>
  <ul class="odds" aria-label="Odds">
    <li class="winner">"Winner {@odds.winner}%"</li>
    <li class="returned">"Returned {@odds.returned}%"</li>
    <li class="fault">"Fault {@odds.fault}%"</li>
  </ul>
  <p class="prospect" role="status">
    {commentary.prospect(forecast.true_hit(), session.rival.first_name)}
  </p>
  <p class="liveliness">{commentary.liveliness(forecast.true_hit())}</p>
  if commentary.expectation(forecast.true_hit().turn, session.rival.first_name) is some(words) {
    <p class="expectation" role="status">{words}</p>
  }
  <p class="threat" role="status">{session.best_reply.map(commentary.threat) else ""}</p>
}
