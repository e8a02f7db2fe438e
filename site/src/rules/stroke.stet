// One stroke of a rally, from the frozen moment in which it's chosen to whatever comes of it.
import ./chase { Runner, Strain }
import ./court { Half, Place, Sample, Spot }
import ./flight { clear_of_walls, fly }
import ./footwork { Run }
import ./ground { is_within, toward }
import ./habit { Memory, Pattern }
import ./heat { Heat }
import ./mark { Mark }
import ./player { Player }
import ./referee { Fault, Ruling, has_bounced_twice, is_good_return, reaches_front_wall }
import ./shot { Luck, Shot }

pub type Side = you | rival

pub fn Side.other(self) -> Side {
  if self == :you { :rival } else { :you }
}

// The moment at which a player has reached the ball, and has a shot to choose.
pub data Turn {
  side: Side,
  striker: Player,
  receiver: Player,
  ball: Spot,
  heat: Heat,
  strain: Strain = 0,
  service_box: Half? = none,

  // What the rival remembers of your shots before this one. It's none if she isn't reading you.
  memory: Memory? = none,
}

// The pattern that the rival has moved to meet. She receives serve in the same place regardless.
pub fn Turn.prepared_for(self) -> Pattern? {
  if @side == :you and @service_box is none { @memory?.expected() } else { none }
}

pub type Outcome = returned | winner | fault(Fault)

// `at` is the position in the flight where the outcome is settled.
pub type Stroke {
  pub readonly turn: Turn,
  pub readonly shot: Shot,
  pub readonly luck: Luck,
  pub readonly mark: Mark?,
  pub readonly flight: List<Sample>,
  pub readonly outcome: Outcome,
  pub readonly at: Int,
}
  claim 0 <= @at < @flight.size
  claim @flight.count(sample => sample.is_bounce()) >= 2

  // Play goes on, or the striker wins, only if the return was good. Only a serve can be a fault
  // even so.
  claim if @outcome is not :fault(_) { is_good_return(@flight) }
  claim if @outcome is :fault(_) and @turn.service_box is none { not is_good_return(@flight) }
  claim if @turn.service_box is some(box) {
    (@outcome is not :fault(_)) == referee.is_good_serve(@flight, box)
  }

  claim if @outcome is :fault(fault) { @turn.judge(@flight) == :fault(fault, @at) }

  // A ball is returned only if it can be reached after the front wall and before its second bounce.
  claim if @outcome == :returned { is_playable(@flight, @at, @turn.receiver.runner()) }

  // Nor does anyone let a ball go that she could have reached.
  claim if @outcome == :winner {
    every at in 0..@flight.size { not is_playable(@flight, at, @turn.receiver.runner()) }
  }

  // A winner ends at its second bounce, and not at a later one.
  claim if @outcome == :winner { @flight[@at].is_bounce() and has_bounced_twice(@flight, @at) }
  claim if @outcome == :winner { not has_bounced_twice(@flight, @at - 1) }

spec fn is_playable(flight: [Sample], at: Int, receiver: Runner) -> Bool {
  0 <= at < flight.size
    and (any front in 0..at { reaches_front_wall(flight, front) })
    and not has_bounced_twice(flight, at)
    and receiver.can_reach(flight[at])
}

pub fn Turn.spread(self, shot: Shot) -> F64 {
  shot.spread(@ball, @strain, @striker.athlete.wildness)
}

pub fn Turn.flight(self, chosen: Shot, luck: Luck, touches_only: Bool = false) -> List<Sample> {
  from = clear_of_walls(@ball)
  velocity = shot.launch(from, chosen.target(@spread(chosen), luck), chosen.speed())
  fly(from, velocity, @heat, touches_only: touches_only)
}

pub fn Turn.judge(self, flight: [Sample]) -> Ruling {
  claim if @service_box is some(box) {
    result == referee.judge_serve(flight, box)
  } else {
    result == referee.judge_return(flight)
  }

  box = @service_box else return referee.judge_return(flight)
  referee.judge_serve(flight, box)
}

pub fn Turn.play(self, shot: Shot, luck: Luck, mark: Mark? = none) -> Stroke {
  claim result.turn == self and result.shot == shot and result.flight == @flight(shot, luck)
  claim result.luck == luck and result.mark == mark

  flight = @flight(shot, luck)
  (outcome, at) = match @judge(flight) {
    :fault(fault, at) => (Outcome.fault(fault), at)
    :good(front, dead) => match @receiver.runner().meet(flight, front, dead) {
      some(at) => (Outcome.returned, at)
      none => (Outcome.winner, dead)
    }
  }

  if not (0 <= at < flight.size) { panic("every flight goes on past its second bounce") }
  Stroke { turn: self, shot, luck, mark, flight, outcome, at }
}

// The ball where it's returned, dies or is called a fault.
pub fn Stroke.end(self) -> Sample { @flight[@at] }

// Each good shot of yours has a pattern, except a serve. It makes no difference if she volleys it.
pub fn Stroke.pattern(self) -> Pattern? {
  claim (result is not none)
    == (@turn.side == :you and @turn.service_box is none and is_good_return(@flight))
  claim if result is some(pattern) {
    every at in 1..@flight.size {
      if has_bounced_twice(@flight, at) and not has_bounced_twice(@flight, at - 1) {
        pattern == Pattern.between(@turn.ball.place(), @flight[at].spot.place())
      }
    }
  }

  if @turn.side != :you or @turn.service_box is not none or @outcome is :fault(_) { return none }
  Pattern.between(@turn.ball.place(), @flight[referee.second_bounce(@flight)].spot.place())
}

// What the rival remembers once she has seen this stroke.
pub fn Stroke.memory_after(self) -> Memory? {
  claim if @turn.memory is some(was) and @pattern() is some(latest) {
    result is some(now) and now.patterns == was.patterns[max(was.patterns.size - 3, 0)..] + [latest]
  } else {
    result == @turn.memory
  }

  memory = try @turn.memory
  if @pattern() is some(pattern) { memory.adding(pattern) } else { memory }
}

// The receiver runs for any good ball, even a winner, and leaves a fault alone.
pub fn Stroke.receiver_run(self) -> Run {
  runner = @turn.receiver.runner()
  if @outcome is :fault(_) {
    return Run { from: runner.place, to: runner.place, start: 0, end: 0 }
  }

  footwork.run_to_ball(runner, @end())
}

// Where the striker means to wait. You go by your mark, and she goes by what she expects of you.
fn Stroke.waiting_place(self) -> Place {
  spec unmoved = footwork.usual_place(@turn.striker.place, @receiver_run().to)
  claim if @turn.side == :you { result == (@mark?.place() else unmoved) }
  claim if @turn.side == :rival { is_within(unmoved, result, @turn.striker.athlete.lean) }
  claim if @turn.side == :rival and @turn.memory?.expected() is none { result == unmoved }

  usual = footwork.usual_place(@turn.striker.place, @receiver_run().to)
  if @turn.side == :you { return @mark?.place() else usual }
  pattern = @turn.memory?.expected() else return usual
  toward(usual, pattern.corner(@end().spot.place()), @turn.striker.athlete.lean)
}

pub fn Stroke.striker_run(self) -> Run {
  // Nobody outruns her legs, wherever she waits.
  spec range = @turn.striker.runner().legs.speed * max(@end().time, 0) / 1000
  claim result.from == @turn.striker.place and is_within(result.from, result.to, range)

  footwork.recover(@turn.striker.runner(), @waiting_place(), @receiver_run().to, @end().time)
}

// The receiver's turn, if she gets to the ball.
pub fn Stroke.reply(self) -> Turn? {
  claim (result is not none) == (@outcome == :returned)
  claim if result is some(next) { leads_to(self, next) }

  // Both players stand at the ends of the runs that the pictures are given.
  claim if result is some(next) {
    next.striker.place == @receiver_run().to and next.receiver.place == @striker_run().to
  }

  claim if result is some(next) { next.memory == @memory_after() }

  if @outcome != :returned { return none }
  Turn {
    side: @turn.side.other(),
    striker: @turn.receiver.after(@receiver_run()),
    receiver: @turn.striker.after(@striker_run()),
    ball: @end().spot,
    heat: heat.after_shot(@turn.heat, @shot.strength),
    strain: @turn.receiver.runner().strain(@end()),
    memory: @memory_after(),
  }
}

// The other side plays the ball from where she reached it, and it's warmer. Both players got to
// their places in the time that it was in the air, and the receiver only set off once she'd
// reacted.
pub spec fn leads_to(stroke: Stroke, next: Turn) -> Bool {
  Turn { striker, receiver, .. } = stroke.turn
  ball = stroke.flight[stroke.at]
  stroke.outcome == :returned
    and next.side != stroke.turn.side
    and next.ball == ball.spot
    and next.service_box is none
    and next.heat == heat.after_shot(stroke.turn.heat, stroke.shot.strength)
    and has_run(striker, next.receiver, ball.time)
    and has_run(receiver, next.striker, ball.time - receiver.athlete.legs.reaction)
    and is_within(next.striker.place, ball.spot.place(), 1302)
}

spec fn has_run(was: Player, now: Player, time: Int) -> Bool {
  now.athlete == was.athlete
    and now.breath <= was.breath
    and is_within(was.place, now.place, was.runner().legs.speed * max(time, 0) / 1000)
}

// A player would feel cheated by a rival who hit from one corner, and turned up in another sooner
// than she could have at her freshest.
pub proof fn nobody_outruns_her_legs(hers: Stroke, reply: Stroke) {
  require leads_to(hers, reply.turn) and reply.outcome == :returned

  spec player = hers.turn.striker
  spec time = max(hers.end().time, 0) + max(reply.end().time - player.athlete.legs.reaction, 0)
  claim is_within(
    player.place,
    reply.end().spot.place(),
    1300 + player.athlete.legs.speed * time / 1000,
  )

  spec recovered = player.runner().legs.speed * max(hers.end().time, 0) / 1000
  spec reach = 1300 + reply.turn.receiver.runner().legs.range(reply.end().time)
  ground.runs_add_up(
    player.place,
    reply.turn.receiver.place,
    reply.end().spot.place(),
    recovered,
    reach,
  )
}

// A player would feel cheated if marking a place gave away her plan. It changes nothing about the
// shot, the rival's run to it, or what the rival remembers.
pub proof fn a_mark_tells_her_nothing(turn: Turn, shot: Shot, luck: Luck, mark: Mark) {
  spec usual = turn.play(shot, luck, none)
  spec marked = turn.play(shot, luck, mark)
  claim marked.flight == usual.flight and marked.outcome == usual.outcome and marked.at == usual.at
  claim marked.receiver_run() == usual.receiver_run()
  claim marked.memory_after() == usual.memory_after()
}

// Nor may she get a head start on the shot that's coming. Whichever it is, and however it's drawn,
// she sets off from where she already stood, and only once she has reacted.
pub proof fn she_gets_no_head_start(turn: Turn, shot: Shot, luck: Luck, mark: Mark?) {
  spec stroke = turn.play(shot, luck, mark)
  spec run = stroke.receiver_run()
  claim run.from == turn.receiver.place
  claim run.start >= min(turn.receiver.athlete.legs.reaction, run.end)
}
