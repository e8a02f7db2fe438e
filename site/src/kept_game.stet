// The one game that the browser keeps, from its first serve until it goes on the record. One tab
// plays it at a time.
import json { Json }
import page
import ./rules/game { Bookmark, Game }
import ./rules/rivals { Rival }
import ./rules/stroke { Side }
import ./record { Ending }

const storage_key = "game"

// `tab` is the id of the tab that's playing it.
pub data KeptGame { id: Text, tab: Text, bookmark: Bookmark }
KeptGame is Json { is_saved = true }

// What this tab has. A game is its own for as long as the browser holds just what it last wrote. No
// other tab can take one that's unkept, which means that the browser wouldn't store it.
type Hold = nothing | unserved | kept(KeptGame) | unkept(id: Text) | moved

fn Hold.game_id(self) -> Text? {
  match self {
    :kept(written) => written.id
    :unkept(id) => id
    else => none
  }
}

var hold = Hold.nothing
pub live has_moved = @hold is :moved
pub live has_failed = @hold is :unkept(_)

var this_tab = page.uuid()

// The tab that a game was taken from may still have its result to save.
var was_taken_over = false

var serves = 0

// A game that has been counted is over, even if a tab that opened at that instant put it back.
fn stored() -> KeptGame? {
  found = try json.try_decode<KeptGame>(try Storage.get(:local, storage_key))
  if record.has_counted(found.id) { none } else { found }
}

// A tab that's asleep misses the others' news, so this also comes before each write.
fn check_hold() {
  is_elsewhere = match @hold {
    :unserved => stored() is not none
    :kept(written) => stored() != written
    :nothing | :unkept(_) | :moved => false
  }

  if is_elsewhere { @hold = :moved }
}

task watch_other_tabs {
  loop {
    await Window.wait_for(["storage", "pageshow", "focus"])
    check_hold()
  }
}

// Returns the game that's under way, if there's one that can be read.
pub fn take_over() -> Game? {
  @hold = :nothing
  found = try stored()
  @was_taken_over = true
  game = Game.resume(found.bookmark)
  if game is some(resumed) { write(found.id, resumed) } else { erase() }
  game
}

pub fn begin() {
  @hold = :unserved
  @was_taken_over = false
}

// Call this at each change to the game, so that nothing is seen which a reload would undo.
pub fn keep(game: Game) {
  if game.rally.size == 1 and game.phase is :flying(_) { @serves += 1 }
  check_hold()
  if @hold is :nothing | :moved { return }

  // Another tab may have begun a game while this one wasn't kept, and that one mustn't be lost.
  if @has_failed and stored() is not none { return }
  write(@hold.game_id() else page.uuid(), game)
}

fn write(id: Str, game: Game) {
  written = KeptGame { id, tab: @this_tab, bookmark: game.bookmark() }
  if Storage.set(:local, storage_key, json.encode(written)) {
    @hold = :kept(written)
  } else {
    // What's there is out of date, and would let a reload take back a shot.
    erase()
    @hold = :unkept(id)
  }
}

fn erase() { _ = Storage.set(:local, storage_key, none) }

// Puts this tab's game on the record, if it has one in which a serve was struck.
pub fn finish(rival: Rival, winner: Side) {
  check_hold()
  if @has_moved { return }
  if @hold.game_id() is some(id) {
    record.add_result(Ending { game_id: id, rival, winner, is_shared: @was_taken_over })
  }

  // If the result couldn't be saved, the game stays, so that a reload doesn't lose them both.
  if @hold is :kept(_) and not record.is_waiting { erase() }
  @hold = :nothing
}

// The next game takes the place of one whose result is still to be saved. A serve is a time to try
// even if its game can't be kept.
task save_result {
  run while record.is_waiting
  restart on @hold, @serves

  record.retry()
}
