// A cue for the tests to share. Its three axes cruise at 1000, -500 and 250 mm/s from tick 10 to
// tick 30. A stop from there takes 10 ticks for left, 2 for middle and 4 for right.
import net
import ./cue { Cue }
import ./motion { Deceleration, Limits, Motion }

pub const cue_text = """
  \{"tick_ms": 100, "duration_ms": 4000, "ramp_ms": 1000, "startup_ms": 2000, "axes": [
    \{"name": "left", "from_mm": 0, "to_mm": 3000, "min_mm": 0, "max_mm": 3000,
     "deceleration_mm_s2": 1000, "silence_ms": 250, "program": "winch", "arguments": ["0"]},
    \{"name": "middle", "from_mm": 2000, "to_mm": 500, "min_mm": 500, "max_mm": 9000,
     "deceleration_mm_s2": 2500, "silence_ms": 450, "program": "winch", "arguments": ["1"]},
    \{"name": "right", "from_mm": 0, "to_mm": 750, "min_mm": -10, "max_mm": 750,
     "deceleration_mm_s2": 700, "silence_ms": 50, "program": "winch", "arguments": ["2"]}]}
  """

pub fn sample_cue() -> Cue { cue.read(cue_text) }

pub fn with_stop_ms(text: Str, stop_ms: Str) -> Text {
  text.replace(`"tick_ms"`, "\"stop_ms\": {stop_ms}, \"tick_ms\"")
}

// An axis for `short_cue`, on the built-in simulator. It cruises at 200 mm/s, and is sent to 10,
// 30, 50, 70 and 90 mm on the first five ticks.
pub fn short_axis(name: Str, fields: Str = `"arguments": []`, deceleration: Int = 1000) -> Text {
  """
    \{"name": "{name}", "from_mm": 0, "to_mm": 160, "min_mm": 0, "max_mm": 160,
     "deceleration_mm_s2": {deceleration}, "silence_ms": 1050, {fields}}
    """
}

// `axes` are names with spaces between them.
pub fn piece(name: Str, axes: Str, tolerance: Str = "5") -> Text {
  names = axes.words().map(axis => "\"{axis}\"").join(", ")
  "\{\"name\": \"{name}\", \"axes\": [{names}], \"tolerance_mm\": {tolerance}}"
}

pub fn short_cue(axes: [Text], pieces: [Text] = []) -> Text {
  """
    \{"tick_ms": 100, "duration_ms": 1000, "ramp_ms": 200,
     "axes": [{axes.join(", ")}], "pieces": [{pieces.join(", ")}]}
    """
}

// A pipe for each of the sample cue's axes to log to.
pub fn sample_logs() -> List<net.Conn> {
  List.filled_by(3, _ => {
    :ok(_, log) = Exec.pipe() else panic("a fake pipe can be made")
    log
  })
}

// An axis that's moving at `speed`, with `room` left before its soft limit. Fails if it
// couldn't stop there even at its own limit.
pub fn moving(speed: Int, deceleration: Deceleration, room: Int) -> Motion {
  var steps = List<Int>(), step = 0
  while step != speed {
    step += (speed - step).clamp(-deceleration, deceleration)
    steps.push(step)
  }

  (low, high) = if speed > 0 { (-1_000_000, room) } else { (-room, 1_000_000) }
  var motion = Motion.at_rest(Limits { low, high, deceleration }, -steps.sum())
  for next in steps { motion.move_to(motion.position + next) }

  motion
}
