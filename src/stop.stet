// Takes one axis through a stop, at the pace that src/pace.stet chose for it. Units are as in
// src/motion.stet.
import ./even_sums {
  even_travel, faster_goes_further, harder_is_shorter, limit_is_shorter_than_even,
  steps_shrink_gently,
}
import ./motion { Deceleration, Motion, Position, Speed, is_safe_move, stopping_distance, travel }
import ./pace { Pace, StopTicks, has_same_speed, is_safe_pace }

// One axis's stop. `tick` is its last tick of the cue, and `from` is how that left it.
pub data Stop { pace: Pace, tick: Size, from: Motion }

// Takes one tick of the stop.
pub fn Stop.slow(self, edit motion: Motion, tick: Size) {
  proved require can_finish(self, motion, tick - 1) and (tick == @tick + 1 or motion.speed != 0)

  // The panic below can't happen. It would end the runner, and so halt every axis abruptly.
  claim Motion.move_to never failed
  claim can_finish(self, motion, tick) and motion.limits == old motion.limits
  claim motion.speed == wanted_step(self, tick, old motion.position)
  claim motion.position == old motion.position + motion.speed

  // The axis isn't jolted, and doesn't speed up or turn back.
  claim (motion.speed - old motion.speed).abs() <= motion.limits.deceleration
  claim min(old motion.speed, 0) <= motion.speed <= max(old motion.speed, 0)

  // A trim costs it no more of its travel than it has to.
  claim if motion.speed == 0 and @pace.trim is some(trim) {
    (motion.position - @from.position).abs() == trim.distance
  }

  proof next_step_is_safe(self, motion, tick)
  motion.move_to(motion.position + @step(tick, motion.position)) catch _ {
    panic("the whole stop was known to be safe when it began")
  }
}

// How far the axis moves on this tick, from `position`.
fn Stop.step(self, tick: Size, position: Position) -> Speed {
  claim result == wanted_step(self, tick, position)

  even = even_step(@from.speed, @pace.ticks, tick - @tick)
  trim = @pace.trim else return even
  distance_left = trim.distance - (position - @from.position).abs()
  step = longest_step(even.abs(), distance_left, trim.deceleration)
  if even > 0 { step } else { -step }
}

// The k-th step of an even stop. `:down` rounds toward zero, unlike `:floor`, so an axis moves just
// as far whichever way it's going.
fn even_step(speed: Speed, ticks: StopTicks, k: Int) -> Speed {
  speed.mul_div(ticks - k, ticks, :down)
    else panic("a part of the speed is no larger than all of it")
}

// The longest step, up to `most`, that leaves room to stop.
fn longest_step(most: Speed, room: Int, deceleration: Deceleration) -> Speed {
  require most >= 0
  claim result == fitting_step(most, room, deceleration)

  var low = 0, high = most
  while low < high {
    invariant 0 <= low <= fitting_step(most, room, deceleration) <= high <= most

    middle = (low + high + 1) / 2
    proof steps_fit_up_to(most, room, deceleration, middle)
    fits = middle + stopping_distance(middle, deceleration) <= room
    if fits { low = middle } else { high = middle - 1 }
  }

  low
}

// The rest is for proofs.

// On the k-th tick of N, an even stop moves (N - k) / N as far as the last cue tick did, rounded
// toward zero. With a trim, it moves as much of that as leaves room to stop.
pub spec fn wanted_step(stop: Stop, tick: Int, position: Int) -> Int {
  opaque

  even = stop.from.speed * (stop.pace.ticks - (tick - stop.tick)) / stop.pace.ticks
  trim = stop.pace.trim else return even
  distance_left = trim.distance - (position - stop.from.position).abs()
  step = fitting_step(even.abs(), distance_left, trim.deceleration)
  if even > 0 { step } else { -step }
}

// README.md promises that axes of the same speed move the same distance on every tick, even if
// they're going opposite ways. pace.keep_together gives them the same pace, and this is the other
// half. It's proved without being called, so keep it although nothing uses it.
pub proof fn same_pace_means_same_steps(one: Stop, other: Stop, tick: Size, a: Int, b: Int) {
  require one.pace == other.pace, one.tick == other.tick, has_same_speed(one.from, other.from)
  require (a - one.from.position).abs() == (b - other.from.position).abs()
  claim wanted_step(one, tick, a).abs() == wanted_step(other, tick, b).abs()
}

spec fn fitting_step(most: Int, room: Int, deceleration: Deceleration) -> Int {
  claim 0 <= result <= max(most, 0)
  claim result == 0 or result + travel(result, deceleration) <= room
  claim result >= most or result + 1 + travel(result + 1, deceleration) > room

  if most <= 0 { return 0 }
  if most + travel(most, deceleration) <= room { return most }
  fitting_step(most - 1, room, deceleration)
}

proof fn steps_fit_up_to(most: Int, room: Int, deceleration: Deceleration, step: Int) {
  require 1 <= step <= most

  spec longest = fitting_step(most, room, deceleration)
  claim (step + travel(step, deceleration) <= room) == (step <= longest)

  // Shorter steps than one that fits also fit, and longer ones than one that doesn't also don't.
  if step <= longest {
    faster_goes_further(step, longest, deceleration)
  } else {
    faster_goes_further(longest + 1, step, deceleration)
  }
}

// A speed or a distance, counted in the direction that the stop is going.
spec fn onward(stop: Stop, amount: Int) -> Int {
  if stop.from.speed > 0 { amount } else { -amount }
}

// Whether the rest of the stop keeps the axis's limits, from where it is after `tick`.
pub spec fn can_finish(stop: Stop, motion: Motion, tick: Int) -> Bool {
  opaque

  (speed, ticks) = (stop.from.speed.abs(), stop.pace.ticks)
  ticks_left = ticks - (tick - stop.tick)
  (step, even) = (onward(stop, motion.speed), speed * ticks_left / ticks)
  end = if stop.from.speed > 0 { motion.limits.high } else { motion.limits.low }
  room = onward(stop, end - motion.position)
  0 <= ticks_left <= ticks and match stop.pace.trim {
    none => speed <= ticks * motion.limits.deceleration
      and step == even
      and even_travel(speed, ticks, ticks_left) <= room
    some(trim) => {
      distance_left = trim.distance - onward(stop, motion.position - stop.from.position)
      trim.deceleration <= motion.limits.deceleration
        and speed <= ticks * trim.deceleration
        and distance_left <= min(room, trim.distance)
        and is_on_trim(speed, ticks, ticks_left, step, distance_left, trim.deceleration)
    }
  }
}

// Whether a trimmed axis, which last moved by `step` and has `distance_left` to go, can stop there
// and will get there. If it has fallen behind the even stop, that's because it couldn't have gone
// any faster.
spec fn is_on_trim(
  speed: Int,
  ticks: Int,
  ticks_left: Int,
  step: Int,
  distance_left: Int,
  limit: Deceleration,
) -> Bool {
  0 <= step <= speed * ticks_left / ticks
    and travel(step, limit) <= distance_left <= even_travel(speed, ticks, ticks_left)
    and (step == speed * ticks_left / ticks or distance_left <= travel(step + 1, limit))
}

proof fn trim_is_kept(
  speed: Int,
  ticks: Int,
  ticks_left: Int,
  step: Int,
  distance_left: Int,
  limit: Deceleration,
) {
  require 0 <= speed <= ticks * limit, 1 <= ticks_left <= ticks
  require is_on_trim(speed, ticks, ticks_left, step, distance_left, limit)

  spec even = speed * (ticks_left - 1) / ticks
  spec next = fitting_step(even, distance_left, limit)
  claim step - limit <= next <= step
  claim is_on_trim(speed, ticks, ticks_left - 1, next, distance_left - next, limit)
  claim if next == 0 { distance_left == 0 }

  if step > limit { steps_fit_up_to(even, distance_left, limit, step - limit) }
  if step < even { steps_fit_up_to(even, distance_left, limit, step + 1) }
  if next < even { faster_goes_further(next + 1, even, limit) }
  limit_is_shorter_than_even(speed, ticks, ticks_left - 1, limit)
}

pub proof fn a_safe_pace_can_finish(stop: Stop) {
  require is_safe_pace(stop.pace, stop.from)
  claim can_finish(stop, stop.from, stop.tick)
}

proof fn next_step_is_safe(stop: Stop, motion: Motion, tick: Int) {
  require can_finish(stop, motion, tick - 1), tick == stop.tick + 1 or motion.speed != 0

  spec step = wanted_step(stop, tick, motion.position)
  spec speed = stop.from.speed.abs()
  spec ticks = stop.pace.ticks
  spec ticks_left = ticks - (tick - stop.tick)
  spec gone = onward(stop, motion.position - stop.from.position)
  claim is_safe_move(motion.limits, motion.position, motion.speed, motion.position + step)
  claim min(motion.speed, 0) <= step <= max(motion.speed, 0)
  claim ticks_left >= 0 and match stop.pace.trim {
    none => onward(stop, step) == speed * ticks_left / ticks
    some(trim) => {
      distance_left = trim.distance - gone - onward(stop, step)
      is_on_trim(speed, ticks, ticks_left, onward(stop, step), distance_left, trim.deceleration)
        and (step != 0 or distance_left == 0)
    }
  }

  limit = motion.limits.deceleration
  prove stop.from.speed * ticks_left / ticks == onward(stop, speed * ticks_left / ticks)
  match stop.pace.trim {
    none => {
      steps_shrink_gently(speed, ticks, ticks_left + 1, limit)
      limit_is_shorter_than_even(speed, ticks, ticks_left, limit)
    }
    some(trim) => {
      distance_left = trim.distance - gone
      trim_is_kept(
        speed,
        ticks,
        ticks_left + 1,
        onward(stop, motion.speed),
        distance_left,
        trim.deceleration,
      )
      harder_is_shorter(step.abs(), trim.deceleration, limit)
    }
  }
}
