import ./motion { Deceleration, Limits }

// An axis that's moving at `speed`, with `room` left before its soft limit. Returns none if it
// couldn't stop there even at its own limit.
fn moving(speed: Int, deceleration: Deceleration, room: Int) -> Motion? {
  var steps = List<Int>(), step = 0
  while step != speed {
    step += (speed - step).clamp(-deceleration, deceleration)
    steps.push(step)
  }

  (low, high) = if speed > 0 { (-1_000_000, room) } else { (-room, 1_000_000) }
  var motion = Motion.at_rest(Limits { low, high, deceleration }, -steps.sum())
  for next in steps {
    motion.move_to(motion.position + next) catch _ { return none }
  }

  motion
}

fn even_steps(speed: Speed, ticks: Ticks) -> List<Speed> {
  stop = Stop { pace: :even(ticks), tick: 5, speed }
  var steps = List<Speed>()
  for k in 1..=ticks { steps.push(stop.step(5 + k, steps.last() else speed)) }
  steps
}

test "each step of an even stop is rounded toward zero" {
  expect even_steps(20, 4) == [15, 10, 5, 0] and even_steps(20, 1) == [0]
  expect even_steps(40, 3) == [26, 13, 0] and even_steps(-40, 3) == [-26, -13, 0]
}

test "an even stop's distance is the sum of its steps" {
  for speed in 0..=40 {
    for ticks in 1..=40 {
      expect even_distance(speed, ticks) == even_steps(speed, ticks).sum()
    }
  }
}

test "the highest speed and the longest stop don't overflow" {
  stop = Stop { pace: :even(86_400_000), tick: 0, speed: -2_000_000_000_000 }
  expect stop.step(1, stop.speed) == -1_999_999_976_851
  expect even_distance(2_000_000_000_000, 86_400_000) > Int.max_value()
}

test "an even stop may use all of an axis's deceleration, and all of its room" {
  sign = each(1, -1)
  expect paces([moving(sign * 40, 10, 60)], 4) == [:even(4)]
  expect paces([moving(sign * 40, 20, 39)], 3) == [:even(3)]
}

test "a stop that's too short for one axis is lengthened for them all" {
  sign = each(1, -1)
  expect paces([moving(sign * 41, 10, 999), none, moving(5, 10, 999)], each(1, 4))
    == [:even(5), none, :even(5)]
}

test "a stop that's too long for one axis's room is shortened for them all" {
  sign = each(1, -1)
  expect paces([moving(sign * 40, 20, 38), moving(5, 10, 999)], each(3, 86_400_000))
    == [:even(2), :even(2)]
}

test "with no safe even stop, axes of the same speed share their lowest limit, if they have room" {
  // An even stop needs three ticks, and so 21 of room.
  axes = [moving(21, 10, 12), moving(-21, 20, 12), moving(20, 15, 999), moving(21, 20, 11)]
  expect paces(axes, 4) == [:steady(10), :steady(10), :steady(15), none]
}

// Whether an even stop keeps the axis's limits, found by taking each of its steps.
fn is_safe_by_steps(motion: Motion, ticks: Int) -> Bool {
  var position: Int = motion.position, speed: Int = motion.speed
  for k in 1..=ticks {
    step = motion.speed * (ticks - k) / ticks
    position += step
    if (step - speed).abs() > motion.limits.deceleration { return false }
    if position < motion.limits.low or position > motion.limits.high { return false }
    speed = step
  }

  true
}

type SmallSpeed = Int where -12 <= it <= 12
type SmallDeceleration = Int where 1 <= it <= 6
type Room = Int where 0 <= it <= 70
type FewTicks = Int where 1 <= it <= 15

test "the stop is the nearest even one that's safe for every axis" (
  drawn: [(SmallSpeed, SmallDeceleration, Room); 3],
  wanted: FewTicks,
) {
  motions = drawn.filter_map(((speed, deceleration, room)) => moving(speed, deceleration, room))
  safe = List
    .filled_by(30, i => i + 1)
    .filter(ticks => motions.all(motion => is_safe_by_steps(motion, ticks)))
  expect nearest_safe_ticks(motions, wanted) == safe.min_by(ticks => (ticks - wanted).abs())
}
