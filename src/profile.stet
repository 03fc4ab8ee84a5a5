// The shape of a cue: speed up evenly, cruise, and slow down evenly. Every axis follows the same
// shape, so on each tick they've all covered the same share of their own distances.
import ./motion { Position }

// A day of the shortest ticks.
pub type Ticks = Int where 1 <= it <= 86_400_000

pub data Profile { ticks: Ticks, ramp_ticks: Ticks } where 2 * ramp_ticks <= ticks

// The sum of the speeds on the first n ticks of a ramp, which are 1, 2, 3 and so on.
fn ramp_progress(n: Int) -> Int { n * (n + 1) / 2 }

fn Profile.whole_progress(self) -> Int { @ramp_ticks * (@ticks - @ramp_ticks) }

fn Profile.progress(self, tick: Int) -> Int {
  require 0 <= tick <= @ticks
  claim 0 <= result <= @whole_progress()
  claim if tick >= @ticks - 1 { result == @whole_progress() }

  if tick <= @ramp_ticks {
    ramp_progress(tick)
  } else if tick < @ticks - @ramp_ticks {
    ramp_progress(@ramp_ticks) + @ramp_ticks * (tick - @ramp_ticks)
  } else {
    @whole_progress() - ramp_progress(@ticks - tick - 1)
  }
}

// The last tick repeats the position before it, so that the cue ends at zero speed.
pub fn Profile.position(self, from: Position, to: Position, tick: Int) -> Position {
  require 0 <= tick <= @ticks
  claim never panics
  claim min(from, to) <= result <= max(from, to)
  claim if tick == 0 { result == from }
  claim if tick >= @ticks - 1 { result == to }

  covered = (to - from).mul_div(@progress(tick), @whole_progress(), :half_up)
    else panic("a part of the distance is no larger than all of it")
  from + covered
}
