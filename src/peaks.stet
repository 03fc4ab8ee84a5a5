// The figures that end the report: the furthest that each axis and piece was from where it
// belonged.
import ./axis { Axis }
import ./cue { Rigging }
import ./motion { Deviation }

pub data Peak { deviation: Deviation, tick: Size }

// How far an axis ever was from its commands. Returns none if it never answered.
pub fn of_axis(axis: Axis) -> Peak? {
  highest(List.filled_by(axis.answers.size, tick => axis.following_error(tick).abs()))
}

// How far out of line a piece ever was, in the cue or in a stop.
pub fn of_piece(rigging: Rigging, axes: [Axis]) -> Peak {
  ticks = rigging.axes.map(index => axes[index].sent.size).max() else panic("a piece has axes")
  var lows = List.filled(ticks, Int.max_value()), highs = List.filled(ticks, Int.min_value())
  for index in rigging.axes {
    for tick, offset in presumed_offsets(axes[index], ticks) {
      lows[tick] = min(lows[tick], offset)
      highs[tick] = max(highs[tick], offset)
    }
  }

  highest(List.filled_by(ticks, tick => highs[tick] - lows[tick]))
    else panic("every axis was sent its start")
}

// An axis's offset at each tick. With no answer, it's taken to be where it last reported, and in a
// stop, it's measured from its last cue position.
fn presumed_offsets(axis: Axis, ticks: Size) -> List<Int> {
  var offsets = List<Int>()
  var reported = axis.plan.start.position, cue_position = axis.plan.start.position
  for tick in 0..ticks {
    if axis.answers.get(tick) is some(answer) { reported = answer }
    if axis.sent.get(tick) is some(sent) and sent.command.kind is :move {
      cue_position = sent.command.position
    }

    offsets.push(reported - cue_position)
  }

  offsets
}

// Of ticks that tie, this takes the earliest.
fn highest(deviations: [Int]) -> Peak? {
  tick = try deviations.find_max_by(deviation => deviation)
  Peak { deviation: deviations[tick], tick }
}
