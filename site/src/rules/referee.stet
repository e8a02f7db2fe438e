// The referee looks at the whole of a flight, and says whether the shot was good.
import ./court { Half, Sample, Spot }

pub type Fault = down | tin | out | serve_off_side_wall | serve_too_low | serve_misplaced

// The numbers are positions in the flight. A good ball may be played after `front`, where it meets
// the front wall, and before `dead`, where it bounces for the second time.
pub type Ruling = good(front: Int, dead: Int) | fault(fault: Fault, at: Int)

// The ball meets the front wall between the tin and the out line, and hasn't touched the floor.
pub spec fn reaches_front_wall(flight: [Sample], at: Int) -> Bool {
  0 <= at < flight.size
    and flight[at].touch is some(:wall(:front))
    and 480 < flight[at].spot.height < 4570
    and (every i in 0..at { flight[i].touch is not some(:floor | :wall(:front)) })
}

pub spec fn has_bounced_twice(flight: [Sample], at: Int) -> Bool {
  any second in 0..min(at + 1, flight.size) {
    flight[second].touch is some(:floor)
      and (any first in 0..second { flight[first].touch is some(:floor) })
  }
}

// For as long as it's alive, the ball keeps off the ceiling and under the out line.
pub spec fn stays_in(flight: [Sample]) -> Bool {
  every i in 0..flight.size { has_bounced_twice(flight, i) or not is_out(flight[i]) }
}

pub spec fn is_good_return(flight: [Sample]) -> Bool {
  stays_in(flight) and (any at in 0..flight.size { reaches_front_wall(flight, at) })
}

pub spec fn is_first_bounce(flight: [Sample], at: Int) -> Bool {
  0 <= at < flight.size
    and flight[at].touch is some(:floor)
    and (every i in 0..at { flight[i].touch is not some(:floor) })
}

// The spot is behind the short line and across the half-court line from the box, and on neither.
pub spec fn is_in_far_quarter(spot: Spot, box: Half) -> Bool {
  spot.depth > 5440 and (if box == :left { spot.across > 3200 } else { spot.across < 3200 })
}

// A serve has to be a good return, and more. It goes straight to the front wall, above the service
// line, and first bounces in the back quarter across from the server's box.
pub spec fn is_good_serve(flight: [Sample], box: Half) -> Bool {
  is_good_return(flight)
    and (every front in 0..flight.size {
      if reaches_front_wall(flight, front) {
        flight[front].spot.height > 1780 and (every i in 0..front { flight[i].touch is none })
      }
    })
    and (every at in 0..flight.size {
      if is_first_bounce(flight, at) { is_in_far_quarter(flight[at].spot, box) }
    })
}

// In squash, a ball that touches the line is out.
pub fn is_out(sample: Sample) -> Bool {
  spec line = if sample.is_on_front_wall() { 4570 } else { 4570 - 2440 * sample.spot.depth / 9750 }
  spec is_high_on_wall = sample.touch is some(:wall(_)) and sample.spot.height >= line
  claim result == (is_high_on_wall or sample.touch is some(:ceiling))

  match sample.touch {
    some(:ceiling) => true
    some(:wall(:front)) => sample.spot.height >= court.front_out_line
    some(:wall(_)) => sample.spot.height >= court.out_line(sample.spot.depth)
    else => false
  }
}

// Returns the flight's size if the ball never bounces twice.
pub fn second_bounce(flight: [Sample]) -> Int {
  claim 0 <= result <= flight.size
  claim every i in 0..flight.size { has_bounced_twice(flight, i) == (i >= result) }

  first = flight.find_where(sample => sample.is_bounce()) else return flight.size
  for at in first + 1..flight.size {
    if flight[at].is_bounce() { return at }
  }

  flight.size
}

pub fn judge_return(flight: [Sample]) -> Ruling {
  claim (result is :good(_, _)) == is_good_return(flight)
  claim if result is :good(front, dead) {
    reaches_front_wall(flight, front) and front < dead and dead == second_bounce(flight)
  }

  // The reason that's given for a fault is true of the ball at that point.
  claim if result is :fault(fault, _) { fault is :down | :tin | :out }
  claim if result is :fault(:out, at) { is_out(flight[at]) and not has_bounced_twice(flight, at) }
  claim if result is :fault(:tin, at) {
    flight[at].is_on_front_wall() and flight[at].spot.height <= 480
  }

  claim if result is :fault(:down, at) { at == flight.size or flight[at].is_bounce() }
  claim if result is :fault(:down | :tin, at) {
    every i in 0..at { flight[i].touch is not some(:floor | :wall(:front)) }
  }

  // Nor had the ball gone out before that.
  claim if result is :fault(_, at) {
    every i in 0..at { not is_out(flight[i]) }
  }

  dead = second_bounce(flight)
  arrival = flight.find_where(it => it.is_on_front_wall() or it.is_bounce()) else flight.size
  out = flight[..dead].find_where(is_out)

  if out is some(at) and at <= arrival { return :fault(:out, at) }
  if arrival == flight.size or flight[arrival].is_bounce() { return :fault(:down, arrival) }
  if flight[arrival].spot.height <= court.tin { return :fault(:tin, arrival) }
  if out is some(at) { return :fault(:out, at) }
  :good(arrival, dead)
}

pub fn judge_serve(flight: [Sample], box: Half) -> Ruling {
  claim (result is :good(_, _)) == is_good_serve(flight, box)
  claim if result is :good(_, _) { result == judge_return(flight) }
  claim if result is :good(front, _) { flight[front].spot.height > 1780 }

  // A serve that isn't even a good return is called as any other shot would be.
  claim if not is_good_return(flight) { result == judge_return(flight) }
  claim if result is :fault(:down | :tin | :out, _) { result == judge_return(flight) }

  // The reason that's given for a service fault is true of the ball at that point.
  claim if result is :fault(:serve_off_side_wall, at) {
    flight[at].touch is some(:wall(_)) and (every i in 0..=at { not flight[i].is_on_front_wall() })
  }

  claim if result is :fault(:serve_too_low, at) {
    reaches_front_wall(flight, at) and flight[at].spot.height <= 1780
  }

  claim if result is :fault(:serve_misplaced, at) {
    is_first_bounce(flight, at) and not is_in_far_quarter(flight[at].spot, box)
  }

  ruling = judge_return(flight)
  :good(front, _) = ruling else return ruling
  if flight[..front].find_where(sample => sample.touch is not none) is some(at) {
    return :fault(:serve_off_side_wall, at)
  }

  if flight[front].spot.height <= court.service_line { return :fault(:serve_too_low, front) }
  bounce = flight.find_where(sample => sample.is_bounce()) else return ruling
  landing = flight[bounce].spot.place()
  is_on_half_court_line = landing.across == court.width / 2
  if landing.depth <= court.short_line or landing.half() == box or is_on_half_court_line {
    return :fault(:serve_misplaced, bounce)
  }

  ruling
}
