// What the page says about shots and points.
import ./rules/chase { Strain }
import ./rules/court { Place }
import ./rules/flight { bounce_height }
import ./rules/game { Game }
import ./rules/heat { Heat }
import ./rules/mark { Mark }
import ./rules/referee { Fault }
import ./rules/replies { Reply }
import ./rules/score { Point, has_game_ball }
import ./rules/shot { Aim }
import ./rules/stroke { Side, Stroke, Turn }
import ./rules/vector

pub fn degrees(ball_heat: Heat) -> Text { "{ball_heat / 10}.{ball_heat % 10} °C" }

pub table warmth(ball_heat: Heat) -> Str {
  200..=249 => "Cold ball"
  250..=319 => "Warm ball"
  320..=399 => "Lively ball"
  else      => "Hot ball"
}

pub table difficulty(strain: Strain) -> Str {
  0..=24  => "an easy ball"
  25..=59 => "an awkward ball"
  else    => "a desperate ball"
}

pub fn situation(turn: Turn) -> Text {
  if turn.service_box is not none { "Your serve" } else { "You have {difficulty(turn.strain)}" }
}

pub fn expectation(turn: Turn, rival: Str) -> Text? {
  pattern = try turn.prepared_for()
  "{rival} expects it {pattern.direction.name} and {pattern.length.name}."
}

table what_went_wrong(fault: Fault) -> Str {
  :down                => "touched the floor before the front wall"
  :tin                 => "hit the tin"
  :out                 => "went out"
  :serve_off_side_wall => "didn't hit the front wall first"
  :serve_too_low       => "didn't clear the service line"
  :serve_misplaced     => "missed the far back quarter"
}

pub fn aim_words(aim: Aim) -> Text {
  from = if aim.wall is :front | :back { "left" } else { "front" }
  "{aim.wall.name} wall, {in_meters(aim.height)} up, {in_meters(aim.along)} from the {from}"
}

pub fn mark_words(mark: Mark) -> Text {
  "{in_meters(mark.across)} from the left, {in_meters(mark.depth)} from the front"
}

fn in_meters(millimeters: Int) -> Text { "{vector.meters(millimeters).to_fixed(1)} m" }

// What comes of a shot that hits its spot exactly.
pub fn prospect(stroke: Stroke, rival: Str) -> Text {
  if stroke.reply() is some(reply) {
    return "A true hit gives {rival} {difficulty(reply.strain)}."
  }

  :fault(fault) = stroke.outcome else return "A true hit dies before {rival} can reach it."
  "Even a true hit {what_goes_wrong(fault)}."
}

pub fn threat(best: Reply) -> Text {
  if best.chance == 0 { return "None of her replies wins." }
  "Her best reply: {best.kind.label}, {best.chance}% winner."
}

table what_goes_wrong(fault: Fault) -> Str {
  :down                => "falls short of the front wall"
  :tin                 => "finds the tin"
  :out                 => "goes out"
  :serve_off_side_wall => "misses the front wall"
  :serve_too_low       => "is under the service line"
  :serve_misplaced     => "misses the far back quarter"
}

// How high a good shot bounces, and how high it would have with a cold ball.
pub fn liveliness(stroke: Stroke) -> Text {
  if stroke.outcome is :fault(_) { return "" }
  now = bounce_height(stroke.flight) / 10
  if stroke.turn.heat == heat.cold { return "It bounces {now} cm high." }
  cold_turn = Turn { ..stroke.turn, heat: heat.cold }
  "It bounces {now} cm high, or {bounce_height(cold_turn.flight(stroke.shot, 0)) / 10} cm when cold."
}

// A corner is anywhere within 2 m of a side wall and 2.5 m of the front or back wall.
fn corner_name(place: Place) -> Text? {
  spec is_left = place.across <= 2000
  spec is_right = place.across >= 4400
  spec is_front = place.depth <= 2500
  spec is_back = place.depth >= 7250
  claim (result is not none) == ((is_left or is_right) and (is_front or is_back))
  claim if is_front and is_left { result == "front left" }
  claim if is_front and is_right { result == "front right" }
  claim if is_back and is_left { result == "back left" }
  claim if is_back and is_right { result == "back right" }

  if 2000 < place.across < court.width - 2000 { return none }
  if place.depth <= 2500 { return "front {place.half().name}" }
  if place.depth >= court.length - 2500 { return "back {place.half().name}" }
  none
}

// The call is a word or two, as a referee would give it.
pub fn call(point: Point) -> Str {
  claim (result == "Died in the corner")
    == (point.reason == :bounced_twice and corner_name(point.spot.place()) is not none)

  match point.reason {
    :bounced_twice if corner_name(point.spot.place()) is not none => "Died in the corner"
    :bounced_twice => "Two bounces"
    :fault(:down) => "Down"
    :fault(:tin) => "Tin"
    :fault(:out) => "Out"
    :fault(_) => "Service fault"
  }
}

pub fn reason(point: Point, rival: Str) -> Text {
  spec beaten = if point.winner == :you { rival } else { "you" }
  claim if point.reason == :bounced_twice {
    if corner_name(point.spot.place()) is some(name) {
      result == "It bounced twice in the {name} corner before {beaten} could reach it."
    } else {
      result == "It bounced twice before {beaten} could reach it."
    }
  }

  loser = point.winner.other()
  if point.reason is :fault(fault) {
    whose = if loser == :you { "Your" } else { "{rival}'s" }
    return "{whose} {if point.shots == 1 { "serve" } else { "shot" }} {what_went_wrong(fault)}."
  }

  place = corner_name(point.spot.place()).map(name => " in the {name} corner") else ""
  "It bounced twice{place} before {if loser == :you { "you" } else { rival }} could reach it."
}

pub fn point_to(side: Side, rival: Str) -> Text {
  if side == :you { "Your point" } else { "{rival}'s point" }
}

pub fn final_score(game: Game, rival: Str) -> Text? {
  winner = try game.winner()
  who = if winner == :you { "You win" } else { "{rival} wins" }
  "{who} the game, {game.score(winner)}–{game.score(winner.other())}"
}

pub fn stakes(game: Game) -> Text {
  if game.winner() is not none { return "Game over" }
  if Side.all.any(side => has_game_ball(game.points, game.length, side)) { return "Game ball" }
  if game.score(:you) >= game.length.target - 1 { return "Win by two" }
  game.length.label
}
