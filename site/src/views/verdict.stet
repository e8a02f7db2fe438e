// The panel between rallies: the point that was just given, and all those before it.
import ../commentary
import ../playhead
import ../rules/score { Point, score_of }
import ../session
import ../space

pub view Verdict(point: Point) {
  live rival = session.rival.first_name

  <div class="verdict {point.winner.name}">
    <p class="eyebrow">{commentary.point_to(point.winner, @rival)}</p>
    <h2>{commentary.call(point)}</h2>
    <p>{commentary.reason(point, @rival)}</p>
    if commentary.final_score(session.game, @rival) is some(words) { <p class="final">{words}</p> }
  </div>
  <PointList/>
  <div class="interval">
    <p role="status">
      if session.game.new_ball == :fresh { "The ball has been changed." }
    </p>
    <WhatNext/>
  </div>
}

// The newest point comes first.
view PointList() {
  live points = session.game.points

  <ol class="points" aria-label="Points" tabindex="0">
    for i, point in reverse @points key i {
      so_far = @points[..=i]
      <li class={point.winner.name}>
        <strong>"{score_of(so_far, :you)}–{score_of(so_far, :rival)}"</strong>
        <span>{commentary.reason(point, session.rival.first_name)}</span>
        <small>{point.shots.with_noun("shot", "shots")}</small>
      </li>
    }
  </ol>
}

view WhatNext() {
  // New ball is disabled once it's used, so the keyboard mustn't be left on it.
  task focus_next_rally {
    run while session.game.new_ball == :fresh

    Window.focus(space.next_rally_id)
  }

  <div class="next">
    <button on.click={playhead.toggle_replay(session.game)}>
      if playhead.is_replaying { "Stop" } else { "Replay" }
    </button>
    if session.game.winner() is none {
      <button disabled={not session.game.can_change_ball()} on.click={session.call_for_new_ball()}>
        "New ball"
      </button>
      <button
        id={space.next_rally_id}
        class="primary hit"
        autofocus
        on.click={session.next_rally()}
      >
        "Next rally"
      </button>
    } else {
      <button on.click={session.leave()}>"Choose a rival"</button>
      <button class="primary hit" on.click={session.play(session.rival, session.game.length)}>
        "Play again"
      </button>
    }
  </div>
}
