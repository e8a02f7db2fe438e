// A shot's path as the preview shows it, cut into stretches by what the receiver can do there.
import ../rules/court { Sample }
import ../rules/stroke { Stroke }
import ../rules/vector { Vector }

pub type Tone = outbound | safe | reachable | faulty

pub data Stretch { tone: Tone, points: List<Vector> }

// `bounces` has the first two at most. A fault's route stops where it's called.
pub data Route { stretches: List<Stretch>, bounces: List<Sample> }

pub fn Route.of_stroke(stroke: Stroke) -> Route {
  ruling = stroke.turn.judge(stroke.flight)
  last = match ruling {
    :good(_, dead) => dead
    :fault(_, at) => at
  }

  receiver = stroke.turn.receiver.runner()

  var stretches = List<Stretch>()
  for at in 1..=last {
    tone: Tone = match ruling {
      :fault(_, _) => :faulty
      :good(front, _) if at <= front => :outbound
      :good(_, dead) if at < dead and receiver.can_reach(stroke.flight[at]) => :reachable
      else => :safe
    }

    if stretches.last()?.tone != tone {
      stretches.push(Stretch { tone, points: [Vector.at(stroke.flight[at - 1].spot)] })
    }

    stretches[stretches.size - 1].points.push(Vector.at(stroke.flight[at].spot))
  }

  Route { stretches, bounces: stroke.flight[..=last].filter(sample => sample.is_bounce()) }
}
