// People and simulators use millimeters and seconds, and src/motion.stet nanometers and ticks.
import ./motion { Deceleration, Position }

// Its smallest unit is a nanometer.
pub type Millimeters = Decimal(6)

pub type TickMs = Int where 1 <= it <= 1000
pub type MmPerSecondSquared = Int where 1 <= it <= 1_000_000

pub fn deceleration_per_tick(limit: MmPerSecondSquared, tick_ms: TickMs) -> Deceleration {
  // One mm/s² is exactly one nm/ms².
  limit * tick_ms * tick_ms
}

pub fn millimeters(position: Position) -> Text {
  Millimeters.units(position).text().without_trailing_zeros()
}

// At 1 m/s², an axis loses 20 mm/s in a 20 ms tick, and so moves 0.4 mm less in the next.
expect deceleration_per_tick(1000, 20) == 400_000
expect millimeters(-1_500_000) == "-1.5" and millimeters(8_000_000_000) == "8000"
