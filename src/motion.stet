// How one axis may move. Lengths are in nanometers and times are in ticks, so that a deceleration
// in mm/s² and a tick in milliseconds convert exactly, and no rounding can exceed a limit.

// These ranges keep the arithmetic from overflowing. They allow a kilometer in each direction.
pub type Position = Int where -1_000_000_000_000 <= it <= 1_000_000_000_000
pub type Deviation = Int where 0 <= it <= 4_000_000_000_000
pub type Speed = Int where -2_000_000_000_000 <= it <= 2_000_000_000_000
pub type Deceleration = Int where 1 <= it <= 1_000_000_000_000

pub data Limits { low: Position, high: Position, deceleration: Deceleration }

pub type Refusal = past_limit | too_abrupt | no_room_to_stop

// The position that an axis was last given, and how far that was from the one before it.
pub type Motion {
  pub readonly limits: Limits,
  pub readonly position: Position,
  pub readonly speed: Speed,
}
  // The axis is within its soft limits, and would still be after a stop that began now.
  claim @limits.low <= @position <= @limits.high
  claim @limits.low <= resting_place(@position, @speed, @limits.deceleration) <= @limits.high

// The speed after one tick of a stop.
pub spec fn braked(speed: Int, deceleration: Int) -> Int {
  if speed > 0 { max(speed - deceleration, 0) } else { min(speed + deceleration, 0) }
}

// How far a stop goes, added up a tick at a time.
pub spec fn travel(speed: Int, deceleration: Deceleration) -> Int {
  claim result >= 0

  if speed <= deceleration { return 0 }
  speed - deceleration + travel(speed - deceleration, deceleration)
}

spec fn resting_place(position: Int, speed: Int, deceleration: Deceleration) -> Int {
  if speed > 0 {
    position + travel(speed, deceleration)
  } else {
    position - travel(-speed, deceleration)
  }
}

// Whether an axis at `from`, moving at `speed`, may go to `to` on the next tick.
pub spec fn is_safe_move(limits: Limits, from: Int, speed: Int, to: Int) -> Bool {
  limits.low <= to <= limits.high
    and (to - from - speed).abs() <= limits.deceleration
    and limits.low <= resting_place(to, to - from, limits.deceleration) <= limits.high
}

proof fn travel_is_a_series(speed: Int, deceleration: Deceleration, ticks: Int) {
  require ticks >= 0, ticks * deceleration <= speed < (ticks + 1) * deceleration
  claim 2 * travel(speed, deceleration) == ticks * (2 * speed - deceleration * (ticks + 1))

  if ticks > 0 {
    travel_is_a_series(speed - deceleration, deceleration, ticks - 1)
  }
}

pub fn stopping_distance(speed: Speed, deceleration: Deceleration) -> i128 {
  require speed >= 0
  claim result == travel(speed, deceleration)

  ticks = speed / deceleration
  proof travel_is_a_series(speed, deceleration, ticks)
  i128(ticks) * i128(2 * speed - deceleration * (ticks + 1)) / 2
}

pub fn Motion.at_rest(limits: Limits, position: Position) -> Motion {
  claim fails == (position < limits.low or position > limits.high)
  claim if succeeds {
    result.limits == limits and result.position == position and result.speed == 0
  }

  if position < limits.low or position > limits.high { fail Refusal.past_limit }
  Motion { limits, position, speed: 0 }
}

// How far it is to the soft limit that's ahead.
pub fn Motion.room(self) -> Int {
  if @speed > 0 { @limits.high - @position } else { @position - @limits.low }
}

// Moves to the next position, unless that would be unsafe.
pub fn Motion.move_to(edit self, position: Position) {
  claim @limits == old @limits
  claim if fails { self == old self }
  claim if succeeds { @position == position and @speed == position - old @position }
  claim (@speed - old @speed).abs() <= @limits.deceleration

  // It refuses nothing that's safe.
  claim succeeds == is_safe_move(@limits, old @position, old @speed, position)

  if position < @limits.low or position > @limits.high { fail Refusal.past_limit }
  speed = position - @position
  if (speed - @speed).abs() > @limits.deceleration { fail Refusal.too_abrupt }
  room = if speed > 0 { @limits.high - position } else { position - @limits.low }
  if stopping_distance(speed.abs(), @limits.deceleration) > room { fail Refusal.no_room_to_stop }
  @position = position
  @speed = speed
}

// Takes one tick of a stop at the axis's own limit. There's always room for it.
pub fn Motion.brake(edit self) {
  claim never panics
  claim @limits == old @limits
  claim @speed == braked(old @speed, @limits.deceleration)
  claim @position == old @position + @speed

  // The axis isn't jolted, doesn't turn back, and gets closer to zero speed until it's there.
  claim (@speed - old @speed).abs() <= @limits.deceleration
  claim if old @speed >= 0 { @speed >= 0 }
  claim if old @speed <= 0 { @speed <= 0 }
  claim @speed == 0 or @speed.abs() < (old @speed).abs()

  @speed -= @speed.clamp(-@limits.deceleration, @limits.deceleration)
  @position += @speed
}
