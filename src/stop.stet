// How the axes slow when a cue says how long its stop takes. Units are as in src/motion.stet.
import ./motion { Deceleration, Motion, Speed, stopping_distance }
import ./profile { Ticks }

// The fastest axis, at the lowest deceleration, would need this many.
type StopTicks = Int where 1 <= it <= 2_000_000_000_000

// An axis slows evenly over some ticks, or else sheds the same speed on each until none is left.
pub type Pace = even(StopTicks) | steady(Deceleration)

// One axis's stop. `tick` is its last tick of the cue, on which it moved by `speed`.
pub data Stop { pace: Pace, tick: Size, speed: Speed }

// How far the axis moves on this tick, having moved by `previous` on the one before.
pub fn Stop.step(self, tick: Size, previous: Speed) -> Speed {
  match @pace {
    :even(ticks) => @speed.mul_div(ticks - (tick - @tick), ticks, :down)
      else panic("a part of the speed is no larger than all of it")
    :steady(deceleration) => previous - previous.clamp(-deceleration, deceleration)
  }
}

// How far an even stop goes. A stop may have millions of ticks, and there's no time to add them up.
// The k-th step from the start and the k-th from the end add up to `speed`, less the nanometer that
// rounding takes, which it does from all but gcd - 1 of those pairs.
fn even_distance(speed: Speed, ticks: StopTicks) -> i128 {
  require speed >= 0

  (i128(speed - 1) * i128(ticks - 1) + i128(speed.gcd(ticks) - 1)) / 2
}

fn have_room(motions: [Motion], ticks: StopTicks) -> Bool {
  motions.all(motion => even_distance(motion.speed.abs(), ticks) <= motion.room())
}

// The shortest even stop that keeps every deceleration limit.
fn fewest_ticks(motions: [Motion]) -> StopTicks {
  var ticks: StopTicks = 1
  for motion in motions {
    ticks = max(ticks, motion.speed.abs().ceil_div(motion.limits.deceleration))
  }

  ticks
}

// The even stop that's nearest to the wanted one, of those that keep every axis's limits.
fn nearest_safe_ticks(motions: [Motion], wanted: Ticks) -> StopTicks? {
  var low = fewest_ticks(motions), high = max(low, wanted)
  if not have_room(motions, low) { return none }

  // A longer stop never takes less room.
  while low < high {
    middle = (low + high + 1) / 2
    if have_room(motions, middle) { low = middle } else { high = middle - 1 }
  }

  low
}

// With no safe even stop, axes that have the same speed still stay together, by all braking at the
// lowest of their limits. Returns none if this one has no room for that.
fn shared_pace(motion: Motion, motions: [Motion]) -> Pace? {
  speed = motion.speed.abs()
  var lowest = motion.limits.deceleration
  for other in motions {
    if other.speed.abs() == speed { lowest = min(lowest, other.limits.deceleration) }
  }

  if stopping_distance(speed, lowest) > motion.room() { return none }
  :steady(lowest)
}

// Returns each surviving axis's pace, or none if it has to brake at its own limit.
pub fn paces(survivors: [Motion?], wanted: Ticks) -> List<Pace?> {
  motions = survivors.filter_map(motion => motion)
  even = nearest_safe_ticks(motions, wanted)
  survivors.map(survivor => {
    motion = try survivor
    if even is some(ticks) { Pace.even(ticks) } else { shared_pace(motion, motions) }
  })
}
