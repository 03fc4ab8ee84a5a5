import ./motion { Deceleration, Limits }

// An axis that's moving at `speed`, with `room` left before its soft limit. Returns none if it
// couldn't stop there even at its own limit.
fn moving(speed: Int, deceleration: Deceleration, room: Int) -> Motion? {
  var steps = List<Int>(), step = 0
  while step != speed {
    step += (speed - step).clamp(-deceleration, deceleration)
    steps.push(step)
  }

  (low, high) = if speed > 0 { (-1_000_000, room) } else { (-room, 1_000_000) }
  var motion = Motion.at_rest(Limits { low, high, deceleration }, -steps.sum())
  for next in steps {
    motion.move_to(motion.position + next) catch _ { return none }
  }

  motion
}

fn even_steps(speed: Speed, ticks: Ticks) -> List<Speed> {
  List.filled_by(ticks, i => even_step(speed, ticks, i + 1))
}

// Each surviving axis's steps, down to zero speed.
fn steps_of(motions: [Motion?], wanted: Ticks) -> List<List<Speed>> {
  var all = List<List<Speed>>()
  for index, pace in paces(motions, wanted) {
    var motion = motions[index] else continue
    stop = Stop { pace: pace else panic("a survivor has a pace"), tick: 5, from: motion }
    var steps = List<Speed>()
    while steps.last() != 0 {
      stop.slow(edit motion, 6 + steps.size)
      steps.push(motion.speed)
    }

    all.push(steps)
  }

  all
}

fn even(ticks: Ticks) -> Pace? { Pace { ticks } }

test "each step of an even stop is rounded toward zero" {
  expect even_steps(20, 4) == [15, 10, 5, 0] and even_steps(20, 1) == [0]
  expect even_steps(40, 3) == [26, 13, 0] and even_steps(-40, 3) == [-26, -13, 0]
}

test "an even stop's distance is the sum of its steps" {
  for speed in 0..=40 {
    for ticks in 1..=40 {
      expect even_distance(speed, ticks) == even_steps(speed, ticks).sum()
    }
  }
}

test "the highest speed and the longest stop don't overflow" {
  expect even_step(-2_000_000_000_000, 86_400_000, 1) == -1_999_999_976_851
  expect even_distance(2_000_000_000_000, 86_400_000) > Int.max_value()
}

test "an even stop may use all of an axis's deceleration, and all of its room" {
  sign = each(1, -1)
  expect paces([moving(sign * 40, 10, 60)], 4) == [even(4)]
  expect paces([moving(sign * 40, 20, 39)], 3) == [even(3)]
}

test "a stop that's too short for one axis is lengthened for them all" {
  sign = each(1, -1)
  expect paces([moving(sign * 41, 10, 999), none, moving(5, 10, 999)], each(1, 4))
    == [even(5), none, even(5)]
}

test "a stop that's too long for one axis's room is shortened for them all" {
  sign = each(1, -1)
  expect paces([moving(sign * 40, 20, 38), moving(5, 10, 999)], each(3, 86_400_000))
    == [even(2), even(2)]
}

test "with no safe even stop, an axis leaves it as late as its own deceleration limit allows" {
  // The first needs four ticks, which would take the next two 57 and 56.
  axes = [moving(40, 10, 60), moving(-39, 20, 55), moving(38, 10, 54), moving(36, 10, 999)]
  expect steps_of(axes, each(1, 4, 9))
    == [[30, 20, 10, 0], [-29, -19, -7, 0], [28, 18, 8, 0], [27, 18, 9, 0]]
}

test "with no safe even stop, axes of the same speed share their lowest limit, if they have room" {
  // An even stop needs three ticks, and so 21 of room.
  axes = [moving(21, 10, 999), moving(-21, 20, 12), moving(20, 15, 999), moving(21, 20, 11)]
  expect steps_of(axes, 4) == [[11, 1, 0], [-11, -1, 0], [13, 6, 0], [11, 0]]
}

test "those that have no such room still stay with each other" {
  axes = [moving(21, 10, 12), moving(21, 12, 11), moving(-21, 20, 10)]
  expect steps_of(axes, 4) == [[11, 1, 0], [10, 0], [-10, 0]]
}

// Whether an even stop keeps the axis's limits, found by taking each of its steps.
fn is_safe_by_steps(motion: Motion, ticks: Int) -> Bool {
  var position: Int = motion.position, speed: Int = motion.speed
  for k in 1..=ticks {
    step = motion.speed * (ticks - k) / ticks
    position += step
    if (step - speed).abs() > motion.limits.deceleration { return false }
    if position < motion.limits.low or position > motion.limits.high { return false }
    speed = step
  }

  true
}

type SmallSpeed = Int where -12 <= it <= 12
type SmallDeceleration = Int where 1 <= it <= 6
type Room = Int where 0 <= it <= 70
type FewTicks = Int where 1 <= it <= 15

test "the stop is the nearest even one that's safe for every axis" (
  drawn: [(SmallSpeed, SmallDeceleration, Room); 3],
  wanted: FewTicks,
) {
  motions = drawn.filter_map(((speed, deceleration, room)) => moving(speed, deceleration, room))
  safe = List
    .filled_by(30, i => i + 1)
    .filter(ticks => motions.all(motion => is_safe_by_steps(motion, ticks)))
  ticks = even_ticks(motions, wanted)
  is_safe = have_room(motions, ticks)
  expect safe.min_by(other => (other - wanted).abs()) == if is_safe { ticks } else { none }
}
