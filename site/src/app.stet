// Squash, one frozen moment at a time. The rules are in rules/, the drawing is in picture/, and
// session.stet has the game that's being played.
import icons { Icon }
import widgets/dialog
import ./session
import ./views/controls { Controls, Plan, PointList, Thermometer }
import ./views/lobby { Lobby }
import ./views/stage { Stage }

action ask_to_leave() {
  skip if running

  if session.is_under_way {
    is_sure = await dialog.confirm(
      "Leave this game?",
      detail: "It won't count as a win or a loss.",
      accept: "Leave",
      decline: "Keep playing",
    )
    if not is_sure { return }
  }

  session.leave()
}

view Page() {
  <main class="game dark">
    <Stage/>
    <aside class="panel">
      if session.is_demo { <Lobby/> } else { <GamePanel/> }
    </aside>
    <dialog.ConfirmDialog/>
  </main>
}

view GamePanel() {
  <header>
    <h1>"Die in the Corner"</h1>
    <button
      class="ghost icon"
      aria-label="Leave the game"
      title="Leave the game"
      on.click={ask_to_leave()}
    >
      <Icon name={icons.log_out}/>
    </button>
  </header>
  <Thermometer/>
  if session.last_point is none {
    <Plan/>
    <Controls/>
  } else {
    <PointList/>
  }
}
