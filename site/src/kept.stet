// The one game that the browser keeps, from its first serve until it goes on the record.
import json { Json }
import ./rules/game { Bookmark, Game }
import ./rules/rivals { Rival }
import ./rules/stroke { Side }
import ./saved

const storage_key = "game"

data KeptGame { bookmark: Bookmark }
KeptGame is Json { is_saved = true }

fn stored() -> KeptGame? {
  json.try_decode<KeptGame>(try Storage.get(:local, storage_key))
}

// Returns the game that's under way, if there's one that can be read.
pub fn take_over() -> Game? { Game.resume((try stored()).bookmark) }

pub fn keep(game: Game) {
  _ = Storage.set(:local, storage_key, json.encode(KeptGame { bookmark: game.bookmark() }))
}

pub fn finish(rival: Rival, winner: Side) {
  saved.add_result(rival, winner)
  _ = Storage.set(:local, storage_key, none)
}
