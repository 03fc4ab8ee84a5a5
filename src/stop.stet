// How the axes slow when a cue says how long its stop takes. Units are as in src/motion.stet.
import ./even_sums {
  even_travel, harder_is_shorter, limit_is_shorter_than_even, longer_goes_further,
  steps_shrink_gently, travel_has_a_formula,
}
import ./motion { Deceleration, Motion, Speed, braked, is_safe_move, stopping_distance, travel }
import ./profile { Ticks }

// The fastest axis, at the lowest deceleration, would need this many.
type StopTicks = Int where 1 <= it <= 2_000_000_000_000

// An axis slows evenly over some ticks, or else sheds the same speed on each until none is left.
pub type Pace = even(StopTicks) | steady(Deceleration)

// One axis's stop. `tick` is its last tick of the cue, on which it moved by `speed`.
pub data Stop { pace: Pace, tick: Size, speed: Speed }

// How far the axis moves on this tick, having moved by `previous` on the one before.
fn Stop.step(self, tick: Size, previous: Speed) -> Speed {
  claim result == wanted_step(self, tick, previous)

  match @pace {
    :even(ticks) => @speed.mul_div(ticks - (tick - @tick), ticks, :down)
      else panic("a part of the speed is no larger than all of it")
    :steady(deceleration) => previous - previous.clamp(-deceleration, deceleration)
  }
}

// Takes one tick of the stop.
pub fn Stop.slow(self, edit motion: Motion, tick: Size) {
  proved require can_finish(self, motion, tick - 1) and (tick == @tick + 1 or motion.speed != 0)

  // The panic below can't happen. It would end the runner, and so halt every axis abruptly.
  claim Motion.move_to never failed
  claim can_finish(self, motion, tick) and motion.limits == old motion.limits
  claim motion.speed == wanted_step(self, tick, old motion.speed)
  claim motion.position == old motion.position + motion.speed

  // The axis isn't jolted, and doesn't speed up or turn back.
  claim (motion.speed - old motion.speed).abs() <= motion.limits.deceleration
  claim min(old motion.speed, 0) <= motion.speed <= max(old motion.speed, 0)

  proof next_step_is_safe(self, motion, tick)
  motion.move_to(motion.position + @step(tick, motion.speed)) catch _ {
    panic("the whole stop was known to be safe when it began")
  }
}

// How far an even stop goes. A stop may have millions of ticks, and there's no time to add them up.
// The k-th step from the start and the k-th from the end add up to `speed`, less the nanometer that
// rounding takes, which it does from all but gcd - 1 of those pairs.
fn even_distance(speed: Speed, ticks: StopTicks) -> i128 {
  require speed >= 0
  claim result == even_travel(speed, ticks, ticks)

  proof travel_has_a_formula(speed, ticks)
  (i128(speed - 1) * i128(ticks - 1) + i128(speed.gcd(ticks) - 1)) / 2
}

fn have_room(motions: [Motion], ticks: StopTicks) -> Bool {
  claim result == every motion in motions { has_room(motion, ticks) }

  motions.all(motion => even_distance(motion.speed.abs(), ticks) <= motion.room())
}

// The shortest even stop that keeps every deceleration limit.
fn fewest_ticks(motions: [Motion]) -> StopTicks {
  claim every motion in motions { is_gentle(motion, result) }
  claim result == 1 or any motion in motions { not is_gentle(motion, result - 1) }

  var ticks: StopTicks = 1
  for motion in motions {
    ticks = max(ticks, motion.speed.abs().ceil_div(motion.limits.deceleration))
  }

  ticks
}

// The even stop that's nearest to the wanted one, of those that keep every axis's limits.
fn nearest_safe_ticks(motions: [Motion], wanted: Ticks) -> StopTicks? {
  claim if result is some(ticks) { suits_all(motions, ticks) }
  claim every other: StopTicks {
    if suits_all(motions, other) {
      result is some(ticks) and (ticks - wanted).abs() <= (other - wanted).abs()
    }
  }

  var low = fewest_ticks(motions), high = max(low, wanted)
  if not have_room(motions, low) { return none }

  // A longer stop never takes less room.
  while low < high {
    middle = (low + high + 1) / 2
    if have_room(motions, middle) { low = middle } else { high = middle - 1 }
  }

  low
}

// With no safe even stop, axes that have the same speed still stay together, by all braking at the
// lowest of their limits. Returns none if this one has no room for that.
fn shared_pace(motion: Motion, motions: [Motion]) -> Pace? {
  proved require motions.has(motion)
  claim is_shared_pace(result, motion, motions)

  speed = motion.speed.abs()
  var lowest = motion.limits.deceleration
  for other in motions {
    if other.speed.abs() == speed { lowest = min(lowest, other.limits.deceleration) }
  }

  if stopping_distance(speed, lowest) > motion.room() { return none }
  :steady(lowest)
}

// Returns each surviving axis's pace, or none if it has to brake at its own limit.
pub fn paces(survivors: [Motion?], wanted: Ticks) -> List<Pace?> {
  claim are_safe(result, survivors)
  claim are_nearest(result, survivors, wanted)
  claim keep_together(result, survivors)

  motions = survivors.filter_map(motion => motion)
  even = nearest_safe_ticks(motions, wanted)
  survivors.map(survivor => {
    motion = try survivor
    if even is some(ticks) { Pace.even(ticks) } else { shared_pace(motion, motions) }
  })
}

// The rest is for proofs.

// On the k-th tick of N, an even stop moves (N - k) / N as far as the last cue tick did, rounded
// toward zero.
pub spec fn wanted_step(stop: Stop, tick: Int, previous: Int) -> Int {
  opaque

  match stop.pace {
    :even(ticks) => stop.speed * (ticks - (tick - stop.tick)) / ticks
    :steady(deceleration) => braked(previous, deceleration)
  }
}

spec fn is_gentle(motion: Motion, ticks: Int) -> Bool {
  motion.speed.abs() <= ticks * motion.limits.deceleration
}

spec fn can_go(motion: Motion, distance: Int) -> Bool {
  end = if motion.speed > 0 { motion.position + distance } else { motion.position - distance }
  motion.limits.low <= end <= motion.limits.high
}

spec fn has_room(motion: Motion, ticks: Int) -> Bool {
  can_go(motion, even_travel(motion.speed.abs(), ticks, ticks))
}

spec fn suits_all(motions: [Motion], ticks: Int) -> Bool {
  every motion in motions { is_gentle(motion, ticks) and has_room(motion, ticks) }
}

proof fn room_runs_out(motion: Motion, short: Int, long: Int) {
  about has_room(motion, short), has_room(motion, long)

  require 1 <= short <= long <= 2_000_000_000_000, has_room(motion, long)

  claim has_room(motion, short)

  longer_goes_further(motion.speed.abs(), short, long)
}

proof fn longer_is_gentler(motion: Motion, short: Int, long: Int) {
  about is_gentle(motion, short), is_gentle(motion, long)

  require short <= long, is_gentle(motion, short)

  claim is_gentle(motion, long)
}

spec fn has_same_speed(one: Motion, other: Motion) -> Bool { one.speed.abs() == other.speed.abs() }

spec fn can_brake_at(motion: Motion, deceleration: Deceleration) -> Bool {
  can_go(motion, travel(motion.speed.abs(), deceleration))
}

spec fn is_shared_pace(pace: Pace?, motion: Motion, motions: [Motion]) -> Bool {
  match pace {
    some(:steady(lowest)) => can_brake_at(motion, lowest)
      and (every other in motions {
        if has_same_speed(motion, other) { lowest <= other.limits.deceleration }
      })
      and any other in motions {
        has_same_speed(motion, other) and lowest == other.limits.deceleration
      }
    some(:even(_)) => false
    none => any other in motions {
      has_same_speed(motion, other) and not can_brake_at(motion, other.limits.deceleration)
    }
  }
}

// Whether a stop that began now, at this pace, would keep the axis's limits.
pub spec fn is_safe_pace(pace: Pace, motion: Motion) -> Bool {
  opaque

  match pace {
    :even(ticks) => is_gentle(motion, ticks) and has_room(motion, ticks)
    :steady(deceleration) =>
      deceleration <= motion.limits.deceleration and can_brake_at(motion, deceleration)
  }
}

pub spec fn are_safe(paces: [Pace?], survivors: [Motion?]) -> Bool {
  paces.size == survivors.size and every i, chosen in paces {
    if chosen is some(pace) { survivors[i] is some(motion) and is_safe_pace(pace, motion) }
  }
}

// Whether they all share one even stop, if any is safe for them all, and none that's safe is nearer
// to `wanted`. So it's `wanted` itself whenever that's safe.
pub spec fn are_nearest(paces: [Pace?], survivors: [Motion?], wanted: Int) -> Bool {
  opaque

  paces.size == survivors.size and every other: StopTicks {
    is_safe = every survivor in survivors {
      if survivor is some(motion) { is_gentle(motion, other) and has_room(motion, other) }
    }

    if is_safe {
      every i, survivor in survivors {
        if survivor is not none {
          paces[i] is some(:even(ticks))
            and (ticks - wanted).abs() <= (other - wanted).abs()
            and every j, another in survivors { another is none or paces[j] == paces[i] }
        }
      }
    }
  }
}

// Whether axes that have the same speed have the same pace. One is only left without if it couldn't
// stop within its soft limits at the deceleration limit of another that has its speed.
pub spec fn keep_together(paces: [Pace?], survivors: [Motion?]) -> Bool {
  opaque

  paces.size == survivors.size and every i, survivor in survivors {
    if survivor is some(motion) {
      if paces[i] is none {
        any another in survivors {
          another is some(other)
            and has_same_speed(motion, other)
            and not can_brake_at(motion, other.limits.deceleration)
        }
      } else {
        every j, another in survivors {
          if another is some(other) and has_same_speed(motion, other) {
            paces[j] is none or paces[j] == paces[i]
          }
        }
      }
    }
  }
}

// So they move the same distance on every tick, even if they're going opposite ways.
pub proof fn same_pace_means_same_steps(one: Stop, other: Stop, tick: Size, a: Speed, b: Speed) {
  require one.pace == other.pace, one.tick == other.tick, one.speed.abs() == other.speed.abs()
  require a.abs() == b.abs()
  claim wanted_step(one, tick, a).abs() == wanted_step(other, tick, b).abs()
}

// Whether the rest of the stop keeps the axis's limits, from where it is after `tick`.
pub spec fn can_finish(stop: Stop, motion: Motion, tick: Int) -> Bool {
  opaque

  match stop.pace {
    :even(ticks) => {
      (speed, left) = (stop.speed.abs(), ticks - (tick - stop.tick))
      room = if stop.speed > 0 {
        motion.limits.high - motion.position
      } else {
        motion.position - motion.limits.low
      }

      0 <= left <= ticks
        and speed <= ticks * motion.limits.deceleration
        and motion.speed
          == (if stop.speed > 0 { speed * left / ticks } else { -(speed * left / ticks) })
        and even_travel(speed, ticks, left) <= room
    }
    :steady(deceleration) =>
      deceleration <= motion.limits.deceleration and can_brake_at(motion, deceleration)
  }
}

pub proof fn a_safe_pace_can_finish(stop: Stop, motion: Motion) {
  require is_safe_pace(stop.pace, motion), stop.speed == motion.speed
  claim can_finish(stop, motion, stop.tick)
}

proof fn next_step_is_safe(stop: Stop, motion: Motion, tick: Int) {
  require can_finish(stop, motion, tick - 1), tick == stop.tick + 1 or motion.speed != 0

  spec step = wanted_step(stop, tick, motion.speed)
  claim is_safe_move(motion.limits, motion.position, motion.speed, motion.position + step)
  claim min(motion.speed, 0) <= step <= max(motion.speed, 0)
  claim if stop.pace is :even(ticks) {
    left = ticks - (tick - stop.tick)
    left >= 0
      and step
        == if stop.speed > 0 {
          stop.speed.abs() * left / ticks
        } else {
          -(stop.speed.abs() * left / ticks)
        }
  }

  limit = motion.limits.deceleration
  match stop.pace {
    :even(ticks) => {
      left = ticks - (tick - stop.tick)
      steps_shrink_gently(stop.speed.abs(), ticks, left + 1, limit)
      limit_is_shorter_than_even(stop.speed.abs(), ticks, left, limit)
    }
    :steady(deceleration) => harder_is_shorter(step.abs(), deceleration, limit)
  }
}
