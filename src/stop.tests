import ./pace { even_distance, paces }
import ./profile { Ticks }
import ./samples { moving }

fn even_steps(speed: Speed, ticks: Ticks) -> List<Speed> {
  List.filled_by(ticks, i => even_step(speed, ticks, i + 1))
}

// Each axis's steps, down to zero speed.
fn steps_of(motions: [Motion], wanted: Ticks) -> List<List<Speed>> {
  var all = List<List<Speed>>()
  for index, pace in paces(motions, wanted) {
    var motion = motions[index]
    stop = Stop { pace, tick: 5, from: motion }
    var steps = List<Speed>()
    while steps.last() != 0 {
      stop.slow(edit motion, 6 + steps.size)
      steps.push(motion.speed)
    }

    all.push(steps)
  }

  all
}

test "each step of an even stop is rounded toward zero" {
  expect even_steps(20, 4) == [15, 10, 5, 0] and even_steps(20, 1) == [0]
  expect even_steps(40, 3) == [26, 13, 0] and even_steps(-40, 3) == [-26, -13, 0]
}

test "an even stop's distance is the sum of its steps" {
  for speed in 0..=40 {
    for ticks in 1..=40 {
      expect even_distance(speed, ticks) == even_steps(speed, ticks).sum()
    }
  }
}

test "the highest speed and the longest stop don't overflow" {
  expect even_step(-2_000_000_000_000, 86_400_000, 1) == -1_999_999_976_851
  expect even_distance(2_000_000_000_000, 86_400_000) > Int.max_value()
}

test "with no safe even stop, an axis leaves it as late as its own deceleration limit allows" {
  // The first needs four ticks, which would take the next two 57 and 56.
  axes = [moving(40, 10, 60), moving(-39, 20, 55), moving(38, 10, 54), moving(36, 10, 999)]
  expect steps_of(axes, each(1, 4, 9))
    == [[30, 20, 10, 0], [-29, -19, -7, 0], [28, 18, 8, 0], [27, 18, 9, 0]]
}

test "with no safe even stop, axes of the same speed share their lowest limit, if they have room" {
  // An even stop needs three ticks, and so 21 of room.
  axes = [moving(21, 10, 999), moving(-21, 20, 12), moving(20, 15, 999), moving(21, 20, 11)]
  expect steps_of(axes, 4) == [[11, 1, 0], [-11, -1, 0], [13, 6, 0], [11, 0]]
}

test "those that have no such room still stay with each other" {
  axes = [moving(21, 10, 12), moving(21, 12, 11), moving(-21, 20, 10)]
  expect steps_of(axes, 4) == [[11, 1, 0], [10, 0], [-10, 0]]
}
