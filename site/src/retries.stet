// What's done when the browser has had no room for a result or for the game. Nothing calls these
// tasks, which start with the page.
import router
import ./kept_game
import ./record
import ./session

// A result is tried again as the page opens, and whenever the kept game changes. That matters
// because the next game takes the place of one whose result is still to be saved.
task retry_as_game_changes {
  run while record.is_waiting
  restart on kept_game.hold

  record.retry()
}

// A serve is a time to try even in a game that can't be kept, where `hold` stays the same.
task retry_at_serve {
  run while record.is_waiting and session.game.rally.size == 1 and session.game.phase is :flying(_)

  record.retry()
}

task retry_on_closing {
  loop {
    await Window.wait_for(["pagehide"])
    record.retry()
    if kept_game.has_failed { kept_game.keep(session.game) }

    // A game that still can't be kept has been left.
    if kept_game.has_failed { session.leave() }
  }
}

task ask_before_reload {
  run while kept_game.has_failed

  await router.ask_before_leaving("Leave this game?")
}
