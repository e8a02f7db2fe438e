// What a shot leaves open: the odds of a winner with each of the named shots that could answer it.
import ./forecast { Forecast }
import ./repertoire { Kind, rally_kinds }
import ./stroke { Turn }

// `chance` is the percentage of its ways that are winners.
pub data Reply { kind: Kind, chance: Int }

spec fn winner_odds(turn: Turn, kind: Kind) -> Int {
  5 * Forecast(turn, repertoire.find(kind, turn)).strokes.count(it => it.outcome == :winner)
}

// Finding a named shot is slow, so they're weighed one at a time, in the order of their buttons.
pub type Replies { turn: Turn, chances: List<Int> }
  claim @chances.size <= rally_kinds.size
  claim every i in 0..@chances.size { @chances[i] == winner_odds(@turn, rally_kinds[i]) }

pub fn Replies.new(turn: Turn) -> Replies { Replies { turn, chances: [] } }

pub fn Replies.is_weighed(self) -> Bool { @chances.size == rally_kinds.size }

pub fn Replies.weigh_next(edit self) {
  kind = rally_kinds.get(@chances.size) else return
  @chances.push(Forecast(@turn, repertoire.find(kind, @turn)).odds().winner)
}

// The reply with the highest odds of a winner, once they've all been weighed for this very turn.
pub fn Replies.best_from(self, turn: Turn) -> Reply? {
  claim (result is not none) == (@is_weighed() and @turn == turn)
  claim if result is some(best) { is_best(best, turn) }

  if not @is_weighed() or @turn != turn { return none }
  var best = 0
  for i, chance in @chances {
    if chance > @chances[best] { best = i }
  }

  Reply { kind: rally_kinds[best], chance: @chances[best] }
}

// The reply has just those odds, no named shot has better, and none with an earlier button has the
// same.
spec fn is_best(reply: Reply, turn: Turn) -> Bool {
  buttons: List<Kind> = [:drive, :cross, :lob, :drop, :boast, :kill]
  reply.chance == winner_odds(turn, reply.kind)
    and (every kind in buttons { winner_odds(turn, kind) <= reply.chance })
    and (any at in 0..6 {
      buttons[at] == reply.kind
        and (every i in 0..at { winner_odds(turn, buttons[i]) < reply.chance })
    })
}
