// The first screen's panel, where a game is set up.
import ../rules/rivals { Rival }
import ../rules/score { GameLength }
import ../record
import ../session

// These outlast the view, so that the choices are still made after a game.
var opponent = Rival.mabel
var length = GameLength.short

pub view Lobby(on.help) {
  <div class="lobby">
    <p class="eyebrow">"Squash, one frozen moment at a time"</p>
    <h1>"Die in the Corner"</h1>
    <p>
      "Time stops whenever you reach the ball. Pick a spot on a wall and a strength, and make it "
      "bounce twice before she gets there."
    </p>
    <p class="muted">
      "Hard shots warm the rubber. The drop that dies early in a rally will sit up later."
    </p>
    <fieldset class="rivals">
      <legend>"Your rival"</legend>
      for rival in Rival.all { <RivalChoice rival={rival}/> }
    </fieldset>
    <div class="kinds" role="group" aria-label="Length of the game">
      for choice in GameLength.all {
        <button aria-pressed={@length == choice} on.click={@length = choice}>{choice.label}</button>
      }
    </div>
    <button class="primary hit" on.click={session.play(@opponent, @length)}>
      "Play {@opponent.first_name}"
    </button>
    <button class="ghost" on.click={on.help()}>"How to play"</button>
  </div>
}

view RivalChoice(rival: Rival) {
  live results = record.results_against(rival)

  <label class="choice">
    <input
      type="radio"
      name="rival"
      aria-label={rival.first_name}
      checked={@opponent == rival}
      on.change={@opponent = rival}
    />
    <span><strong>{rival.first_name}</strong>" · {rival.title}"</span>
    <small>{rival.style}</small>
    if @results != record.Results {} {
      <small class="results">"You've won {@results.won} and lost {@results.lost}."</small>
    }
  </label>
}
