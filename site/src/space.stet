// Who gets Space. It's the game's key, to hit or start the next rally, unless you've reached a
// button by Tab, and then the browser presses that button. A click or a tap gives a button the
// focus too, so this file keeps track of how the focus got where it is.
import browser
import widgets/shortcuts

// Next rally has this id. It takes the focus by itself, so Space stays the game's while it's there.
pub const next_rally_id = "next-rally"

// The button that last took the focus from a click or a tap, until Tab is pressed.
var clicked: Element? = none

pub fn goes_to_button(event: KeyEvent) -> Bool {
  shortcuts.keys_of(event) == "space"
    and document.query_selector("button:focus:enabled:not(#{next_rally_id})") is some(button)
    and @clicked != button
}

// This hears every key that's pressed during a game.
pub fn note_key(event: KeyEvent) {
  if shortcuts.keys_of(event) is some("tab" | "shift+tab") { @clicked = none }
}

// This hears every mousedown in the panel. A dialog's buttons are outside it, since they give the
// focus back.
pub fn note_click(event: PointerEvent) {
  target = browser.event_of(event.handle)?.target?.as<Element>() else return
  if target.closest("button") is some(button) { @clicked = button }
}

// This is the mousedown of a button that shouldn't change who gets Space. It leaves the focus where
// it was, and keeps the press from `note_click`, which would forget how the focus got there.
pub fn ignore_click(event: PointerEvent) {
  event.prevent_default()
  event.stop_propagation()
}
