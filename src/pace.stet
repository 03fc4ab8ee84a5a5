// Chooses how the surviving axes slow when a cue says how long its stop takes. src/stop.stet then
// takes the steps. Units are as in src/motion.stet.
import ./even_sums { even_travel, longer_goes_further, travel_has_a_formula }
import ./motion { Deceleration, Motion, Speed, stopping_distance, travel }
import ./profile { Ticks }

// The fastest axis, at the lowest deceleration, would need this many.
pub type StopTicks = Int where 1 <= it <= 2_000_000_000_000

// An axis slows evenly over `ticks`, and has a trim if a soft limit won't let it go all the way.
pub data Pace { ticks: StopTicks, trim: Trim? = none }

// The axis goes only `distance`. It takes the even stop's steps for as long as it could still stop
// within that at `deceleration`, and from then on the longest steps after which it could.
pub data Trim { distance: Int, deceleration: Deceleration }

// Returns each surviving axis's pace, in the same order.
pub fn paces(survivors: [Motion], wanted: Ticks) -> List<Pace> {
  claim are_safe(result, survivors)
  claim are_nearest(result, survivors, wanted)
  claim follow_one_stop(result, survivors)
  claim keep_together(result, survivors)

  ticks = even_ticks(survivors, wanted)
  is_safe = have_room(survivors, ticks)
  survivors.map(motion => {
    if is_safe { return Pace { ticks } }
    trim = shared_trim(motion, survivors)
    is_needed = trim.distance < even_distance(motion.speed.abs(), ticks)
    Pace { ticks, trim: if is_needed { trim } else { none } }
  })
}

// The even stop that's nearest to the wanted one, of those that keep every axis's limits. If none
// does, it's the shortest that keeps their deceleration limits.
fn even_ticks(motions: [Motion], wanted: Ticks) -> StopTicks {
  claim every motion in motions { is_gentle(motion, result) }
  claim suits_all(motions, result)
    or result == 1
    or any motion in motions { not is_gentle(motion, result - 1) }

  claim every other: StopTicks {
    if suits_all(motions, other) {
      suits_all(motions, result) and (result - wanted).abs() <= (other - wanted).abs()
    }
  }

  // If it isn't the wanted one, there's an axis to name for that.
  claim result == wanted or any motion in motions { is_in_the_way(motion, result, wanted) }

  var low = fewest_ticks(motions), high = max(low, wanted)
  if not have_room(motions, low) { return low }

  // A longer stop never takes less room.
  while low < high {
    middle = (low + high + 1) / 2
    if have_room(motions, middle) { low = middle } else { high = middle - 1 }
  }

  low
}

// The shortest even stop that keeps every deceleration limit.
fn fewest_ticks(motions: [Motion]) -> StopTicks {
  claim every motion in motions { is_gentle(motion, result) }
  claim result == 1 or any motion in motions { not is_gentle(motion, result - 1) }

  var ticks: StopTicks = 1
  for motion in motions {
    ticks = max(ticks, motion.speed.abs().ceil_div(motion.limits.deceleration))
  }

  ticks
}

fn have_room(motions: [Motion], ticks: StopTicks) -> Bool {
  claim result == every motion in motions { has_room(motion, ticks) }

  motions.all(motion => even_distance(motion.speed.abs(), ticks) <= motion.room())
}

// How far an even stop goes. A stop may have millions of ticks, and there's no time to add them up.
// The k-th step from the start and the k-th from the end add up to `speed`, less the nanometer that
// rounding takes, which it does from all but gcd - 1 of those pairs.
pub fn even_distance(speed: Speed, ticks: StopTicks) -> i128 {
  require speed >= 0
  claim result == even_travel(speed, ticks, ticks)

  proof travel_has_a_formula(speed, ticks)
  (i128(speed - 1) * i128(ticks - 1) + i128(speed.gcd(ticks) - 1)) / 2
}

// Axes of the same speed stay together by sharing the lowest of their deceleration limits and the
// least of their room. Any that have no room to brake so gently do the same among themselves.
fn shared_trim(motion: Motion, motions: [Motion]) -> Trim {
  proved require motions.has(motion)
  claim is_shared_trim(result, motion, motions)
  claim if can_join(motion, motions) { is_trim_for_all(result, motion, motions) }

  speed = motion.speed.abs()
  var deceleration = motion.limits.deceleration
  for other in motions {
    if other.speed.abs() == speed { deceleration = min(deceleration, other.limits.deceleration) }
  }

  needed = stopping_distance(speed, deceleration)
  if motion.room() < needed {
    return shared_trim(motion, motions.filter(other => other.room() < needed))
  }

  var distance = motion.room()
  for other in motions {
    if other.speed.abs() == speed and other.room() >= needed {
      distance = min(distance, other.room())
    }
  }

  Trim { distance, deceleration }
}

// Whether an axis's limits rule out a stop from `motion` that's one tick nearer to the wanted one.
pub fn rules_out_nearer(motion: Motion, ticks: StopTicks, wanted: Ticks) -> Bool {
  claim result == is_in_the_way(motion, ticks, wanted)

  if ticks > wanted { return fewest_ticks([motion]) >= ticks }
  ticks < wanted and not have_room([motion], ticks + 1)
}

// The rest is for proofs.

spec fn is_gentle(motion: Motion, ticks: Int) -> Bool {
  motion.speed.abs() <= ticks * motion.limits.deceleration
}

spec fn can_go(motion: Motion, distance: Int) -> Bool {
  end = if motion.speed > 0 { motion.position + distance } else { motion.position - distance }
  motion.limits.low <= end <= motion.limits.high
}

spec fn has_room(motion: Motion, ticks: Int) -> Bool {
  can_go(motion, even_travel(motion.speed.abs(), ticks, ticks))
}

spec fn suits_all(motions: [Motion], ticks: Int) -> Bool {
  every motion in motions { is_gentle(motion, ticks) and has_room(motion, ticks) }
}

spec fn is_in_the_way(motion: Motion, ticks: Int, wanted: Int) -> Bool {
  (ticks > wanted and not is_gentle(motion, ticks - 1))
    or (ticks < wanted and not has_room(motion, ticks + 1))
}

proof fn room_runs_out(motion: Motion, short: Int, long: Int) {
  about has_room(motion, short), has_room(motion, long)

  require 1 <= short <= long <= 2_000_000_000_000, has_room(motion, long)

  claim has_room(motion, short)

  longer_goes_further(motion.speed.abs(), short, long)
}

proof fn longer_is_gentler(motion: Motion, short: Int, long: Int) {
  about is_gentle(motion, short), is_gentle(motion, long)

  require short <= long, is_gentle(motion, short)

  claim is_gentle(motion, long)
}

pub spec fn has_same_speed(one: Motion, other: Motion) -> Bool {
  one.speed.abs() == other.speed.abs()
}

spec fn can_brake_at(motion: Motion, deceleration: Deceleration) -> Bool {
  distance = travel(motion.speed.abs(), deceleration)
  if motion.speed > 0 {
    motion.position + distance <= motion.limits.high
  } else {
    motion.position - distance >= motion.limits.low
  }
}

// Whether the axis has room to brake as gently as any other of its speed has to.
spec fn can_join(motion: Motion, motions: [Motion]) -> Bool {
  every other in motions {
    if has_same_speed(motion, other) { can_brake_at(motion, other.limits.deceleration) }
  }
}

spec fn is_safe_trim(trim: Trim, motion: Motion) -> Bool {
  trim.deceleration <= motion.limits.deceleration
    and travel(motion.speed.abs(), trim.deceleration) <= trim.distance <= motion.room()
}

// Whether the trim is safe, and each of its figures is that of some axis with the same speed.
spec fn is_shared_trim(trim: Trim, motion: Motion, motions: [Motion]) -> Bool {
  is_safe_trim(trim, motion)
    and (any other in motions {
      has_same_speed(motion, other) and trim.deceleration == other.limits.deceleration
    })
    and any other in motions {
      has_same_speed(motion, other) and trim.distance == other.room()
    }
}

// Whether the trim is safe for each axis of this speed that has room to brake so gently.
spec fn is_trim_for_all(trim: Trim, motion: Motion, motions: [Motion]) -> Bool {
  every other in motions {
    if has_same_speed(motion, other) {
      trim.deceleration <= other.limits.deceleration
        and if can_brake_at(other, trim.deceleration) { trim.distance <= other.room() }
    }
  }
}

// Whether a stop that began now, at this pace, would keep the axis's limits.
pub spec fn is_safe_pace(pace: Pace, motion: Motion) -> Bool {
  opaque

  speed = motion.speed.abs()
  trim = pace.trim else return is_gentle(motion, pace.ticks) and has_room(motion, pace.ticks)
  is_safe_trim(trim, motion)
    and speed <= pace.ticks * trim.deceleration
    and trim.distance < even_travel(speed, pace.ticks, pace.ticks)
}

pub spec fn are_safe(paces: [Pace], survivors: [Motion]) -> Bool {
  paces.size == survivors.size and every i, pace in paces { is_safe_pace(pace, survivors[i]) }
}

// Whether they all share one even stop, if any is safe for them all, and none that's safe is nearer
// to `wanted`. So it's `wanted` itself whenever that's safe.
pub spec fn are_nearest(paces: [Pace], survivors: [Motion], wanted: Int) -> Bool {
  opaque

  paces.size == survivors.size and every other: StopTicks {
    if suits_all(survivors, other) {
      every pace in paces {
        pace.trim is none
          and (pace.ticks - wanted).abs() <= (other - wanted).abs()
          and every another in paces { another == pace }
      }
    }
  }
}

// Whether every survivor follows the same even stop, safe or not. If any is trimmed, that stop is
// the shortest that their deceleration limits allow, and the trim takes the axis just as far as it,
// or another of its speed, has room to go.
pub spec fn follow_one_stop(paces: [Pace], survivors: [Motion]) -> Bool {
  opaque

  paces.size == survivors.size and every i, pace in paces {
    (every other in paces { other.ticks == pace.ticks })
      and if pace.trim is some(trim) {
        (any other in survivors { not is_gentle(other, pace.ticks - 1) })
          and any other in survivors {
            has_same_speed(survivors[i], other) and trim.distance == other.room()
          }
      }
  }
}

// Whether axes that have the same speed have the same pace, if both can join the others of that
// speed. stop.same_pace_means_same_steps shows that they then move together.
pub spec fn keep_together(paces: [Pace], survivors: [Motion]) -> Bool {
  opaque

  paces.size == survivors.size and every i, one in survivors {
    every j, other in survivors {
      if has_same_speed(one, other) and can_join(one, survivors) and can_join(other, survivors) {
        paces[i] == paces[j]
      }
    }
  }
}
