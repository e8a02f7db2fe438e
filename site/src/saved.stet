// What the browser remembers between visits.
import json { Json }
import storage
import ./rules/rivals { Rival }
import ./rules/stroke { Side }

pub data Results { won: Size = 0, lost: Size = 0 }
Results is Json

fn Results.add(edit self, winner: Side) {
  // The counts come from the browser's storage, so they may be any that can be read.
  claim never panics

  claim @won == min(old @won + (if winner == :you { 1 } else { 0 }), 72057594037927936)
  claim @lost == min(old @lost + (if winner == :rival { 1 } else { 0 }), 72057594037927936)

  if winner == :you { @won.increment_capped() } else { @lost.increment_capped() }
}

// The keys are the rivals' names. `latest_game` is the id of the game that was counted last.
data Record { results: Map<Text, Results> = Map(), latest_game: Text? = none }
Record is Json

fn Record.against(self, name: Str) -> Results { @results.get(name) else Results {} }

fn Record.add(edit self, game_id: Str, rival: Rival, winner: Side) {
  claim @latest_game == game_id
  claim if old @latest_game == game_id {
    identical(self, old self)
  } else {
    (was, now) = (old @against(rival.name), @against(rival.name))
    now.won == min(was.won + (if winner == :you { 1 } else { 0 }), Size.largest())
      and now.lost == min(was.lost + (if winner == :rival { 1 } else { 0 }), Size.largest())
  }

  claim every name: Text {
    name == rival.name or @results.get(name) == (old @results).get(name)
  }

  if @latest_game == game_id { return }
  @latest_game = game_id
  @results.get_or_insert(rival.name, Results {}).add(winner)
}

live record = storage.slot("record", Record {})
pub live has_failed = @record.has_failed

pub fn results_against(rival: Rival) -> Results { @record.value.against(rival.name) }

pub fn has_just_counted(game_id: Str) -> Bool { @record.value.latest_game == game_id }

pub fn add_result(game_id: Str, rival: Rival, winner: Side) {
  @record.change(it => it.add(game_id, rival, winner))
}

// Tries again to save a result that the browser had no room for.
pub fn retry() {
  if @has_failed {
    @record.change(_ => {})
  }
}
