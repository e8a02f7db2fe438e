// Squash, one frozen moment at a time. The rules are in rules/, the drawing is in picture/, and
// session.stet has the game that's being played.
import icons { Icon }
import widgets/dialog
import widgets/tooltips
import ./clock
import ./kept_game
import ./keys
import ./retries  // This is here for its tasks.
import ./rules/game { Game }
import ./session
import ./sound
import ./space
import ./speaker { Speaker, WebAudio }
import ./views/controls { Controls, Plan, Thermometer }
import ./views/help { Help }
import ./views/lobby { Lobby }
import ./views/stage { Stage }
import ./views/verdict { Verdict }

with Speaker = WebAudio {}

// No handler plays a ball without drawing its luck, whichever is added later. A kept game's shots
// are only played again, with the luck that they had.
claim never uses Game.hit except [session.strike, Game.resume]
claim never uses Game.resume except [kept_game.take_over]
claim never uses session.strike except [session.hit, session.strike_for_computer]

// Nor does any change the ball without keeping the game.
claim never uses Game.change_ball except [session.call_for_new_ball]

// Nothing gets round the sound setting.
claim never uses Speaker.play except [sound.tone]

var shows_help = false

// Play waits behind a dialog, so that no point is given unseen, and no game ends while you're being
// asked about leaving it.
task play {
  run while clock.is_needed and not (@shows_help or ask_to_leave.running or kept_game.has_moved)
  restart on session.is_demo

  await clock.run()
}

task open { session.open() }

// A game that has moved can't be left from here.
task withdraw_question {
  run while kept_game.has_moved

  ask_to_leave.stop()
}

action ask_to_leave() {
  skip if running

  if session.is_under_way {
    is_sure = await dialog.confirm(
      "Leave this game?",
      detail: "It counts as a loss to {session.rival.first_name}.",
      accept: "Leave",
      decline: "Keep playing",
    )
    if not is_sure { return }
  }

  session.leave()
}

view Page() {
  <main id="game" class="game dark" on.keydown={keys.press(event)}>
    <Stage/>
    // The key gives each screen a panel of its own, which hasn't been scrolled.
    <aside class="panel" key={session.is_demo} on.mousedown={space.note_click(event)}>
      if session.is_demo {
        <Lobby on.help={@shows_help = true}/>
      } else if kept_game.has_moved {
        <Moved/>
      } else {
        <GamePanel/>
      }
    </aside>
    if @shows_help { <Help on.close={@shows_help = false}/> }
    <dialog.ConfirmDialog/>
    <tooltips.Tooltips/>
  </main>
}

view Moved() {
  <div class="moved" role="alert">
    <h1>"The game has moved"</h1>
    <p>"Another tab has taken it over, so it has stopped in this one."</p>
    <button class="primary hit" on.click={session.open()}>"Play here"</button>
  </div>
}

view GamePanel() {
  // On a phone, Play is some way down the page.
  task show_court { Window.scroll_to("game") }

  <header>
    <h1>"Die in the Corner"</h1>
    <Tool
      label={if sound.is_muted { "Turn sound on" } else { "Turn sound off" }}
      on.press={sound.toggle()}
    >
      <Icon name={if sound.is_muted { icons.volume_x } else { icons.volume_2 }}/>
    </Tool>
    <Tool label="How to play" on.press={@shows_help = true}>
      <Icon name={icons.circle_question_mark}/>
    </Tool>
    <Tool label="Leave the game" on.press={ask_to_leave()}><Icon name={icons.log_out}/></Tool>
  </header>
  <Thermometer/>
  if session.last_point is some(point) {
    <Verdict point={point}/>
  } else {
    <Plan/>
    <Controls/>
  }
}

view Tool(label: Str, on.press, children: view()) {
  <button
    class="ghost icon"
    aria-label={label}
    data-tip={label}
    on.click={on.press()}
    on.mousedown={space.ignore_click(event)}
  >
    children()
  </button>
}
