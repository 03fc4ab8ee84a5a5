import ./samples { moving }

fn even(ticks: Ticks) -> Pace { Pace { ticks } }

test "an even stop may use all of an axis's deceleration, and all of its room" {
  sign = each(1, -1)
  expect paces([moving(sign * 40, 10, 60)], 4) == [even(4)]
  expect paces([moving(sign * 40, 20, 39)], 3) == [even(3)]
}

test "a stop that's too short for one axis is lengthened for them all" {
  sign = each(1, -1)
  expect paces([moving(sign * 41, 10, 999), moving(5, 10, 999)], each(1, 4)) == [even(5), even(5)]
}

test "a stop that's too long for one axis's room is shortened for them all" {
  sign = each(1, -1)
  expect paces([moving(sign * 40, 20, 38), moving(5, 10, 999)], each(3, 86_400_000))
    == [even(2), even(2)]
}

// Whether an even stop keeps the axis's limits, found by taking each of its steps.
fn is_safe_by_steps(motion: Motion, ticks: Int) -> Bool {
  var position: Int = motion.position, speed: Int = motion.speed
  for k in 1..=ticks {
    step = motion.speed * (ticks - k) / ticks
    position += step
    if (step - speed).abs() > motion.limits.deceleration { return false }
    if position < motion.limits.low or position > motion.limits.high { return false }
    speed = step
  }

  true
}

type SmallSpeed = Int where -12 <= it <= 12
type SmallDeceleration = Int where 1 <= it <= 6
type Room = Int where 0 <= it <= 70
type FewTicks = Int where 1 <= it <= 15

test "the stop is the nearest even one that's safe for every axis" (
  drawn: [(SmallSpeed, SmallDeceleration, Room); 3],
  wanted: FewTicks,
) {
  motions = drawn.filter_map(((speed, deceleration, room)) => {
    some(moving(speed, deceleration, room)) catch _ { none }
  })

  safe = List
    .filled_by(30, i => i + 1)
    .filter(ticks => motions.all(motion => is_safe_by_steps(motion, ticks)))
  ticks = even_ticks(motions, wanted)
  is_safe = have_room(motions, ticks)
  expect safe.min_by(other => (other - wanted).abs()) == if is_safe { ticks } else { none }
}
