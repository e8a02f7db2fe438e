// What the browser remembers between visits.
import json { Json }
import storage
import ./rules/rivals { Rival }
import ./rules/stroke { Side }

pub data Results { won: Size = 0, lost: Size = 0 }
Results is Json

fn Results.add(edit self, winner: Side) {
  // The counts come from the browser's storage, so they may be any that can be read.
  claim never panics

  claim @won == min(old @won + (if winner == :you { 1 } else { 0 }), 72057594037927936)
  claim @lost == min(old @lost + (if winner == :rival { 1 } else { 0 }), 72057594037927936)

  if winner == :you { @won.increment_capped() } else { @lost.increment_capped() }
}

// The keys are the rivals' names.
data Record { results: Map<Text, Results> = Map() }
Record is Json

live record = storage.slot("record", Record {})

pub fn results_against(rival: Rival) -> Results {
  @record.value.results.get(rival.name) else Results {}
}

pub fn add_result(rival: Rival, winner: Side) {
  @record.change(it => it.results.get_or_insert(rival.name, Results {}).add(winner))
}
