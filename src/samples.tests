// A cue for the tests to share. Its three axes cruise at 1000, -500 and 250 mm/s from tick 10 to
// tick 30. A stop from there takes 10 ticks for left, 2 for middle and 4 for right.
import ./cue { Cue }
import ./drafts { AxisDraft, CueDraft }
import ./motion { Deceleration, Limits, Motion }

pub const left = AxisDraft {
  name: "left",
  from_mm: 0,
  to_mm: 3000,
  min_mm: 0,
  max_mm: 3000,
  deceleration_mm_s2: 1000,
  silence_ms: 250,
  program: "winch",
  arguments: ["0"],
}

pub const middle = AxisDraft {
  name: "middle",
  from_mm: 2000,
  to_mm: 500,
  min_mm: 500,
  max_mm: 9000,
  deceleration_mm_s2: 2500,
  silence_ms: 450,
  program: "winch",
  arguments: ["1"],
}

pub const right = AxisDraft {
  name: "right",
  from_mm: 0,
  to_mm: 750,
  min_mm: -10,
  max_mm: 750,
  deceleration_mm_s2: 700,
  silence_ms: 50,
  program: "winch",
  arguments: ["2"],
}

pub const sample = CueDraft {
  tick_ms: 100,
  duration_ms: 4000,
  ramp_ms: 1000,
  startup_ms: 2000,
  axes: [left, middle, right],
}

pub fn sample_cue() -> Cue { sample.read() }

// An axis that's moving at `speed`, with `room` left before its soft limit. Fails if it
// couldn't stop there even at its own limit.
pub fn moving(speed: Int, deceleration: Deceleration, room: Int) -> Motion {
  var steps = List<Int>(), step = 0
  while step != speed {
    step += (speed - step).clamp(-deceleration, deceleration)
    steps.push(step)
  }

  (low, high) = if speed > 0 { (-1_000_000, room) } else { (-room, 1_000_000) }
  var motion = Motion.at_rest(Limits { low, high, deceleration }, -steps.sum())
  for next in steps { motion.move_to(motion.position + next) }

  motion
}
