// What the browser remembers between visits.
import json { Json }
import storage
import ./rules/rivals { Rival }
import ./rules/stroke { Side }

pub data Results { won: Size = 0, lost: Size = 0 }
Results is Json

// The keys are the rivals' names.
data Record { results: Map<Text, Results> = Map() }
Record is Json

live record = storage.slot("record", Record {})

pub fn results_against(rival: Rival) -> Results {
  @record.value.results.get(rival.name) else Results {}
}

pub fn add_result(rival: Rival, winner: Side) {
  @record.change(it => {
    edit results = it.results.get_or_insert(rival.name, Results {})
    if winner == :you { results.won += 1 } else { results.lost += 1 }
  })
}
