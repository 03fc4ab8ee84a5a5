// How the axes slow when a cue says how long its stop takes. Units are as in src/motion.stet.
import ./motion { Motion, Speed }
import ./profile { Ticks }

// Over how many ticks an axis slows evenly.
pub type Pace = even(Ticks)

// One axis's stop. `tick` is its last tick of the cue, on which it moved by `speed`.
pub data Stop { pace: Pace, tick: Size, speed: Speed }

// How far the axis moves on this tick.
pub fn Stop.step(self, tick: Size) -> Speed {
  match @pace {
    :even(ticks) => @speed.mul_div(ticks - (tick - @tick), ticks, :down)
      else panic("a part of the speed is no larger than all of it")
  }
}

// How far an even stop goes. A stop may have millions of ticks, and there's no time to add them up.
// The k-th step from the start and the k-th from the end add up to `speed`, less the nanometer that
// rounding takes, which it does from all but gcd - 1 of those pairs.
fn even_distance(speed: Speed, ticks: Ticks) -> i128 {
  require speed >= 0

  (i128(speed - 1) * i128(ticks - 1) + i128(speed.gcd(ticks) - 1)) / 2
}

fn can_stop_evenly(motion: Motion, ticks: Ticks) -> Bool {
  speed = motion.speed.abs()
  speed.ceil_div(motion.limits.deceleration) <= ticks
    and even_distance(speed, ticks) <= motion.room()
}

// Returns each surviving axis's pace, or none if it has to brake at its own limit.
pub fn paces(survivors: [Motion?], wanted: Ticks) -> List<Pace?> {
  motions = survivors.filter_map(motion => motion)
  fits = motions.all(motion => can_stop_evenly(motion, wanted))
  survivors.map(motion => if fits and motion is not none { Pace.even(wanted) } else { none })
}
