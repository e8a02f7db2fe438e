// The whole game can be played from the keyboard.
import widgets/shortcuts { Command, Keys }
import ./kept_game
import ./lineup { Change }
import ./rules/repertoire { Kind }
import ./session
import ./sound
import ./space

type Order = hit | new_ball | line_up(Change) | nothing

var listener = shortcuts.Listener()

// The steps are in millimeters, and are finer up and down, where a few centimeters decide a drop.
const arrows: List<(Text, Int, Int)> = [
  ("left", -100, 0),
  ("right", 100, 0),
  ("up", 0, 30),
  ("down", 0, -30),
]

// These lie under the right hand as the arrows do.
const mark_keys: List<(Text, Int, Int)> = [
  ("j", -200, 0),
  ("l", 200, 0),
  ("i", 0, -200),
  ("k", 0, 200),
]

fn command(keys: Keys, id: Order, label: Str) -> Command<Order> { Command { id, label, keys } }

fn lining_up(keys: Keys, change: Change, label: Str) -> Command<Order> {
  command(keys, :line_up(change), label)
}

fn aiming_commands(kinds: [Kind]) -> List<Command<Order>> {
  var commands: List<Command<Order>> = [
    lining_up("w", :strengthen(3), "Harder"),
    lining_up("s", :strengthen(-3), "Softer"),
    lining_up("c", :set_mark(none), "Clear the mark"),
  ]
  for i, kind in kinds {
    commands.push(lining_up("{i + 1}", :choose(kind), kind.label))
  }

  for (key, clockwise, up) in arrows {
    commands.push(lining_up(key, :nudge_aim(clockwise, up), "Aim {key}"))
    commands.push(lining_up("shift+{key}", :nudge_aim(5 * clockwise, 5 * up), "Aim further {key}"))
  }

  for (key, right, back) in mark_keys {
    commands.push(lining_up(key, :nudge_mark(right, back), "Move the mark"))
    commands.push(
      lining_up("shift+{key}", :nudge_mark(5 * right, 5 * back), "Move the mark further")
    )
  }

  commands
}

fn commands_now() -> List<Command<Order>> {
  var commands: List<Command<Order>> = [command("space", :hit, "Hit, or start the next rally")]
  if session.your_turn is some(turn) { commands += aiming_commands(repertoire.kinds_for(turn)) }
  if session.game.can_change_ball() { commands.push(command("n", :new_ball, "New ball")) }
  commands
}

// A key that's held down mustn't play the next ball, or change it, before it has been seen. It's
// still taken from the browser, or Space would press whichever button has the focus by then.
fn when_held(take usual: Command<Order>) -> Command<Order> {
  if usual.id is :hit | :new_ball { Command { ..usual, id: :nothing } } else { usual }
}

pub fn press(event: KeyEvent) {
  if session.is_demo or kept_game.has_moved { return }
  space.note_key(event)
  var commands = commands_now()
  if event.repeat {
    commands = commands.map(when_held)
  } else if space.goes_to_button(event) {
    return
  }

  order = @listener.press(event, commands) else return
  sound.wake()
  match order {
    :hit => if session.last_point is none { session.hit() } else { session.next_rally() }
    :new_ball => session.call_for_new_ball()
    :line_up(change) => session.line_up(change)
    :nothing => {}
  }
}
