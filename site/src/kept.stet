// The one game that the browser keeps, from its first serve until it goes on the record. One tab
// plays it at a time.
import json { Json }
import page
import ./rules/game { Bookmark, Game }
import ./rules/rivals { Rival }
import ./rules/stroke { Side }
import ./saved

const storage_key = "game"

// `tab` is the id of the tab that's playing it.
data KeptGame { id: Text, tab: Text, bookmark: Bookmark }
KeptGame is Json { is_saved = true }

// What this tab has. A game is its own for as long as the browser holds just what it last wrote.
type Hold = nothing | unserved | kept(KeptGame) | moved

var hold = Hold.nothing
pub live has_moved = @hold is :moved

var this_tab = page.uuid()

// A game that has been counted is over, even if a tab that opened at that instant put it back.
fn stored() -> KeptGame? {
  found = try json.try_decode<KeptGame>(try Storage.get(:local, storage_key))
  if saved.has_just_counted(found.id) { none } else { found }
}

// A tab that's asleep misses the others' news, so this also comes before each write.
fn check_hold() {
  is_elsewhere = match @hold {
    :unserved => stored_game() is not none
    :kept(written) => stored() != written
    :nothing | :moved => false
  }

  if is_elsewhere { @hold = :moved }
}

task watch_other_tabs {
  loop {
    await Window.wait_for(["storage", "pageshow", "focus"])
    check_hold()
  }
}

// The game that's under way and its id, if there's one that can be read.
fn stored_game() -> (Text, Game)? {
  found = try stored()
  (found.id, try Game.resume(found.bookmark))
}

pub fn take_over() -> Game? {
  @hold = :nothing
  (id, game) = try stored_game()
  write(id, game)
  game
}

pub fn begin() { @hold = :unserved }

pub fn keep(game: Game) {
  check_hold()
  match copy @hold {
    :unserved => write(page.uuid(), game)
    :kept(written) => write(written.id, game)
    :nothing | :moved => {}
  }
}

fn write(id: Str, game: Game) {
  written = KeptGame { id, tab: @this_tab, bookmark: game.bookmark() }
  _ = Storage.set(:local, storage_key, json.encode(written))
  @hold = :kept(written)
}

// Puts this tab's game on the record, if it has one in which a serve was struck.
pub fn finish(rival: Rival, winner: Side) {
  check_hold()
  if @has_moved { return }
  if copy @hold is :kept(written) {
    saved.add_result(written.id, rival, winner)
    _ = Storage.set(:local, storage_key, none)
  }

  @hold = :nothing
}
