// Every shot kneads the rubber, and warm rubber is bouncier.

// A ball's temperature is in tenths of a degree Celsius.
pub const cold = 200
pub const hottest = 450

pub type Heat = Int where cold <= it <= hottest
pub type Strength = Int where 1 <= it <= 100

pub fn after_shot(heat: Heat, strength: Strength) -> Heat {
  claim heat <= result <= 450
  claim if heat < 450 { result > heat }

  min(heat + 3 + strength * strength / 400, hottest)
}

// Between rallies, the ball loses two thirds of the warmth that it has gained.
pub fn after_rest(heat: Heat) -> Heat {
  claim result <= heat
  claim result == 200 + (heat - 200) / 3

  cold + (heat - cold) / 3
}

// How many thousandths of its speed the ball keeps when it meets the floor square on.
pub fn floor_bounce(heat: Heat) -> Int {
  claim 0 < result < 1000

  380 + (heat - cold)
}

// The same for a wall, which is harder than the sprung floor.
pub fn wall_bounce(heat: Heat) -> Int {
  claim 0 < result < 1000

  400 + (heat - cold) * 4 / 5
}

pub proof fn harder_shots_warm_it_more(heat: Heat, soft: Strength, hard: Strength) {
  claim if soft <= hard { after_shot(heat, soft) <= after_shot(heat, hard) }

  // Strength does matter: short of the limit, a kill warms the ball by 2 °C more than a drop.
  claim if soft <= 10 and hard >= 95 and heat <= 420 {
    after_shot(heat, soft) + 20 <= after_shot(heat, hard)
  }
}

pub proof fn a_warmer_ball_is_bouncier(cooler: Heat, warmer: Heat) {
  claim if cooler < warmer { floor_bounce(cooler) < floor_bounce(warmer) }
  claim if cooler < warmer { wall_bounce(cooler) <= wall_bounce(warmer) }
}

expect after_shot(cold, 100) == 228
expect after_shot(cold, 10) == 203
expect after_shot(440, 100) == hottest
expect after_rest(410) == 270
