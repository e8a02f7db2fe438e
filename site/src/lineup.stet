// The shot that you're lining up, and each way to change it. It knows nothing of the game but the
// turn, so lining up can't change anything that she goes by.
import ./rules/footwork
import ./rules/heat { Strength }
import ./rules/mark { Mark }
import ./rules/repertoire { Kind }
import ./rules/shot { Aim, Shot }
import ./rules/stroke { Turn }

pub data Lineup {
  shot: Shot = Shot { aim: Aim { wall: :front, along: 3200, height: 2300 }, strength: 75 },

  // The shot's name, until you change it.
  kind: Kind? = none,

  // Where you mean to wait after it. None is your usual place.
  mark: Mark? = none,

  // Whether you've ever aimed by hand. Until then, the court says how to.
  has_aimed: Bool = false,
}

// What a drag can move.
pub type Part = aim | strength | mark

pub type Change =
  | choose(Kind)
  | set_aim(Aim)
  | nudge_aim(clockwise: Int, up: Int)
  | set_strength(Strength)
  | strengthen(Int)
  | set_mark(Mark?)
  | nudge_mark(right: Int, back: Int)
  | take_back(part: Part, earlier: Lineup)

pub fn Lineup.after(self, change: Change, turn: Turn) -> Lineup {
  // Changing the mark leaves the shot alone, and changing the shot leaves the mark alone.
  claim if change is :set_mark(_) | :nudge_mark(_, _) | :take_back(:mark, _) {
    result.shot == @shot and result.kind == @kind
  } else {
    result.mark == @mark
  }

  match change {
    :choose(kind) => Lineup { ..self, shot: repertoire.find(kind, turn), kind }
    :set_aim(aim) => @with_aim(aim)
    :nudge_aim(clockwise, up) => @with_aim(@shot.aim.nudged(clockwise, up))
    :set_strength(strength) => @with_strength(strength)
    :strengthen(amount) => @with_strength((@shot.strength + amount).clamp(1, 100))
    :set_mark(mark) => Lineup { ..self, mark }
    :nudge_mark(right, back) => {
      from = @mark?.place() else footwork.tee
      Lineup { ..self, mark: Mark.near(from.across + right, from.depth + back) }
    }
    :take_back(part, earlier) => @taken_back(part, earlier)
  }
}

fn Lineup.with_aim(self, aim: Aim) -> Lineup {
  Lineup { ..@with_shot(Shot { ..@shot, aim }), has_aimed: true }
}

fn Lineup.with_strength(self, strength: Strength) -> Lineup {
  @with_shot(Shot { ..@shot, strength })
}

fn Lineup.with_shot(self, changed: Shot) -> Lineup {
  if changed == @shot { self } else { Lineup { ..self, shot: changed, kind: none } }
}

// Puts one part back as it was before a drag. Whatever else was done during the drag stands, and
// that includes picking a named shot or clearing the mark.
fn Lineup.taken_back(self, part: Part, earlier: Lineup) -> Lineup {
  match part {
    :aim => Lineup {
      ..@restored(Shot { ..@shot, aim: earlier.shot.aim }, earlier),
      has_aimed: earlier.has_aimed,
    }
    :strength => @restored(Shot { ..@shot, strength: earlier.shot.strength }, earlier)
    :mark => if @mark is none { self } else { Lineup { ..self, mark: earlier.mark } }
  }
}

// A shot that's wholly as it was earlier gets its name back too.
fn Lineup.restored(self, shot: Shot, earlier: Lineup) -> Lineup {
  if @kind is not none { return self }
  Lineup { ..self, shot, kind: if shot == earlier.shot { earlier.kind } else { none } }
}
