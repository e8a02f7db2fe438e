// Your wins and losses. A result takes this way to get here:
// 1. session.stet ends a game, and `kept_game.finish` hands its result to `add_result`.
// 2. That adds it to the newest record in local storage, or has it wait if there's no room.
// 3. retries.stet says when a result that's waiting is tried again.
import json { Json }
import storage
import ./rules/rivals { Rival }
import ./rules/stroke { Side }

pub data Results { won: Size = 0, lost: Size = 0 }
Results is Json

fn Results.add(edit self, winner: Side) {
  // The counts come from the browser's storage, so they may be any that can be read.
  claim never panics

  claim @won == min(old @won + (if winner == :you { 1 } else { 0 }), 72057594037927936)
  claim @lost == min(old @lost + (if winner == :rival { 1 } else { 0 }), 72057594037927936)

  if winner == :you { @won.increment_capped() } else { @lost.increment_capped() }
}

// How a game ended. It's shared if another tab may have the same game to count.
pub data Ending { game_id: Text, rival: Rival, winner: Side, is_shared: Bool }
Ending is Json

// The keys are the rivals' names. `latest_game` is the id of the game that was counted last. Only a
// shared game's is remembered for good, so that most results need no more room.
data Record {
  results: Map<Text, Results> = Map(),
  latest_game: Text? = none,
  shared_games: List<Text> = [],
}

Record is Json { omits_defaults = true }

fn Record.against(self, name: Str) -> Results { @results.get(name) else Results {} }

fn Record.has_counted(self, game_id: Str) -> Bool {
  @latest_game == game_id or @shared_games.has(game_id)
}

fn Record.add(edit self, ending: Ending) {
  claim if old @latest_game == ending.game_id or (old @shared_games).has(ending.game_id) {
    identical(self, old self)
  } else {
    (was, now) = (old @against(ending.rival.name), @against(ending.rival.name))
    now.won == min(was.won + (if ending.winner == :you { 1 } else { 0 }), Size.largest())
      and now.lost == min(was.lost + (if ending.winner == :rival { 1 } else { 0 }), Size.largest())
      and @latest_game == ending.game_id
      and @shared_games.has(ending.game_id) == ending.is_shared
  }

  claim every name: Text {
    name == ending.rival.name or @results.get(name) == (old @results).get(name)
  }

  // However many games come between, a shared one is never counted again, or another in its place.
  claim every id: Text {
    id == ending.game_id or @shared_games.has(id) == (old @shared_games).has(id)
  }

  if @has_counted(ending.game_id) { return }
  @latest_game = ending.game_id
  if ending.is_shared { @shared_games.push(ending.game_id) }
  @results.get_or_insert(ending.rival.name, Results {}).add(ending.winner)
}

fn Record.plus(self, endings: [Ending]) -> Record {
  var sum = self
  for ending in endings { sum.add(ending) }
  sum
}

// A slot stops following other tabs once it has failed to save. So one only reads the record, and
// the other only replaces it.
live reader = storage.slot("record", Record {})
live writer = storage.slot("record", Record {})

// The results that there was no room for. A tab's own storage has other room, and outlasts a
// reload.
live waiting = storage.slot("waiting", List<Ending>(), area: :session, shows_notice: false)
pub live is_waiting = not @waiting.value.is_empty()

live record = @reader.value.plus(@waiting.value)

pub fn results_against(rival: Rival) -> Results { @record.against(rival.name) }

pub fn has_counted(game_id: Str) -> Bool { @record.has_counted(game_id) }

pub fn add_result(ending: Ending) { save(@waiting.value + [ending]) }

pub fn retry() {
  if @is_waiting { save(@waiting.value) }
}

fn save(endings: [Ending]) {
  @reader.read_again()
  @writer.set(@reader.value.plus(endings))
  @reader.read_again()

  // While a result waits, another tab can take over its game, or be opened as a copy of this one.
  @waiting.set(
    if @writer.has_failed { endings.map(it => Ending { ..it, is_shared: true }) } else { [] }
  )
}
