// The arithmetic of an even stop, which is only for proofs. Speeds here are never negative.
import ./motion { Deceleration, Speed, travel }

// How far an even stop has yet to go with `ticks_left`, added up a tick at a time.
pub spec fn even_travel(speed: Int, ticks: Int, ticks_left: Int) -> Int {
  claim if speed >= 0 { result >= 0 }

  if ticks <= 0 or ticks_left <= 1 { return 0 }
  speed * (ticks_left - 1) / ticks + even_travel(speed, ticks, ticks_left - 1)
}

// Each step is no larger than the one before it, and smaller by no more than the limit.
pub proof fn steps_shrink_gently(speed: Int, ticks: Int, ticks_left: Int, deceleration: Int) {
  require 0 <= speed <= ticks * deceleration, 1 <= ticks_left <= ticks
  claim 0 <= speed * (ticks_left - 1) / ticks <= speed * ticks_left / ticks <= speed
  claim speed * ticks_left / ticks - speed * (ticks_left - 1) / ticks <= deceleration
}

pub proof fn faster_goes_further(slow: Int, fast: Int, deceleration: Deceleration) {
  require slow <= fast
  claim travel(slow, deceleration) <= travel(fast, deceleration)

  if slow > deceleration {
    faster_goes_further(slow - deceleration, fast - deceleration, deceleration)
  }
}

// From any point of an even stop, braking at the limit would take no more room.
pub proof fn limit_is_shorter_than_even(
  speed: Int,
  ticks: Int,
  ticks_left: Int,
  limit: Deceleration,
) {
  require 0 <= speed <= ticks * limit, 0 <= ticks_left <= ticks, ticks >= 1
  claim travel(speed * ticks_left / ticks, limit) <= even_travel(speed, ticks, ticks_left)

  if ticks_left >= 1 {
    limit_is_shorter_than_even(speed, ticks, ticks_left - 1, limit)
    faster_goes_further(speed * ticks_left / ticks - limit, speed * (ticks_left - 1) / ticks, limit)
  }
}

pub proof fn harder_is_shorter(speed: Int, soft: Deceleration, hard: Deceleration) {
  require soft <= hard
  claim travel(speed, hard) <= travel(speed, soft)

  if speed > hard {
    harder_is_shorter(speed - soft, soft, hard)
    faster_goes_further(speed - hard, speed - soft, hard)
  }
}

spec fn euclid(a: Int, b: Int) -> Int {
  decreases b

  if b <= 0 { a } else { euclid(b, a % b) }
}

proof fn euclid_divides(a: Int, b: Int) {
  require a >= 1, b >= 0
  claim euclid(a, b) >= 1 and a % euclid(a, b) == 0 and b % euclid(a, b) == 0
  decreases b

  if b > 0 { euclid_divides(b, a % b) }
}

proof fn multiples_add(a: Int, b: Int, times: Int, n: Int) {
  require n >= 1, a % n == 0, b % n == 0
  claim (times * a + b) % n == 0
}

proof fn euclid_keeps_multiples(a: Int, b: Int, k: Int, n: Int) {
  require a >= 0, b >= 0, n >= 1, (a * k) % n == 0, (b * k) % n == 0
  claim (euclid(a, b) * k) % n == 0
  decreases b

  if b > 0 { euclid_keeps_multiples(b, a % b, k, n) }
}

// A step needs no rounding just on every ticks / gcd ticks.
proof fn whole_steps_recur(speed: Speed, ticks: Speed, k: Int) {
  require speed >= 0, ticks >= 1, k >= 0
  claim ticks / speed.gcd(ticks) >= 1
  claim ((speed * k) % ticks == 0) == (k % (ticks / speed.gcd(ticks)) == 0)

  gcd = speed.gcd(ticks)
  period = ticks / gcd
  if (speed * k) % ticks == 0 {
    common = euclid(ticks, speed)
    euclid_divides(ticks, speed)
    euclid_keeps_multiples(ticks, speed, k, ticks)
    multiples_add(common * k, 0, gcd / common, ticks)
    prove k == (gcd * k / ticks) * period
  }
}

proof fn steps_pair_up(speed: Int, ticks: Int, k: Int) {
  require speed >= 0, 1 <= k < ticks
  claim speed * k / ticks + speed * (ticks - k) / ticks
    == speed - if (speed * k) % ticks == 0 { 0 } else { 1 }
}

// The sum of the first and the last `pairs` steps, leaving out the zero at the end.
proof fn pairs_add_up(speed: Speed, ticks: Speed, period: Int, pairs: Int) {
  require speed >= 0, 0 <= pairs < ticks, period >= 1, period == ticks / speed.gcd(ticks)
  claim even_travel(speed, ticks, pairs + 1)
      + even_travel(speed, ticks, ticks)
      - even_travel(speed, ticks, ticks - pairs)
    == pairs * (speed - 1) + pairs / period

  if pairs > 0 {
    pairs_add_up(speed, ticks, period, pairs - 1)
    steps_pair_up(speed, ticks, pairs)
    whole_steps_recur(speed, ticks, pairs)
  }
}

pub proof fn travel_has_a_formula(speed: Speed, ticks: Speed) {
  require speed >= 0, ticks >= 1
  claim 2 * even_travel(speed, ticks, ticks) == (speed - 1) * (ticks - 1) + speed.gcd(ticks) - 1

  period = ticks / speed.gcd(ticks)
  pairs_add_up(speed, ticks, period, ticks - 1)
}

pub proof fn longer_goes_further(speed: Speed, short: Speed, long: Speed) {
  require speed >= 0, 1 <= short <= long
  claim even_travel(speed, short, short) <= even_travel(speed, long, long)

  // Each further tick adds speed - 1 to the formula, and its gcd can't fall by more than that.
  travel_has_a_formula(speed, short)
  travel_has_a_formula(speed, long)
  prove if speed > 0 { speed.gcd(short) <= speed }
}
