// The one game that the browser keeps, from its first serve until it goes on the record. One tab
// plays it at a time.
import json { Json }
import page
import ./record { Ending }
import ./rules/game { Bookmark, Game }
import ./rules/rivals { Rival }
import ./rules/stroke { Side }

const storage_key = "game"

// `tab` is the id of the tab that's playing it.
pub data KeptGame { id: Text, tab: Text, bookmark: Bookmark }
KeptGame is Json { is_saved = true }

// A game that has been served. It's shared if it was opened from storage, by a takeover or a plain
// reload, since the page that had it before may still have a result to save for it.
pub data Served { id: Text, is_shared: Bool }

// What this tab has. A game is its own for as long as the browser holds just what it last wrote. No
// other tab can take one that's unkept, which means that the browser wouldn't store it.
pub type Hold =
  | nothing
  | unserved
  | kept(served: Served, written: KeptGame)
  | unkept(Served)
  | moved

fn Hold.served(self) -> Served? {
  match self {
    :kept(served, _) | :unkept(served) => served
    else => none
  }
}

pub var hold = Hold.nothing
pub live has_moved = @hold is :moved
pub live has_failed = @hold is :unkept(_)

var this_tab = page.uuid()

// A game that has been counted is over, even if a tab that opened at that instant put it back.
fn stored() -> KeptGame? {
  found = try json.try_decode<KeptGame>(try Storage.get(:local, storage_key))
  if record.has_counted(found.id) { none } else { found }
}

// A tab that's asleep misses the others' news, so this also comes before each write.
fn check_hold() {
  is_elsewhere = match @hold {
    :unserved => stored() is not none
    :kept(_, written) => stored() != written
    :nothing | :unkept(_) | :moved => false
  }

  if is_elsewhere { @hold = :moved }
}

task watch_other_tabs {
  loop {
    await Window.wait_for(["storage", "pageshow", "focus"])
    check_hold()
  }
}

// Returns the game that's under way, if there's one that can be read.
pub fn take_over() -> Game? {
  @hold = :nothing
  found = try stored()
  game = Game.resume(found.bookmark)
  if game is some(resumed) {
    write(Served { id: found.id, is_shared: true }, resumed)
  } else {
    erase()
  }

  game
}

pub fn begin() { @hold = :unserved }

// Call this at each change to the game, so that nothing is seen which a reload would undo.
pub fn keep(game: Game) {
  check_hold()
  if @hold is :nothing | :moved { return }

  // Another tab may have begun a game while this one wasn't kept, and that one mustn't be lost.
  if @has_failed and stored() is not none { return }
  write(@hold.served() else Served { id: page.uuid(), is_shared: false }, game)
}

fn write(served: Served, game: Game) {
  written = KeptGame { id: served.id, tab: @this_tab, bookmark: game.bookmark() }
  if Storage.set(:local, storage_key, json.encode(written)) {
    @hold = :kept(served, written)
  } else {
    // What's there is out of date, and would let a reload take back a shot.
    erase()
    @hold = :unkept(served)
  }
}

fn erase() { _ = Storage.set(:local, storage_key, none) }

// Puts this tab's game on the record, if it has one in which a serve was struck.
pub fn finish(rival: Rival, winner: Side) {
  check_hold()
  if @has_moved { return }
  if @hold.served() is some(served) {
    record.add_result(Ending { game_id: served.id, rival, winner, is_shared: served.is_shared })
  }

  // If the result couldn't be saved, the game stays, so that a reload doesn't lose them both.
  if @hold is :kept(_, _) and not record.is_waiting { erase() }
  @hold = :nothing
}
