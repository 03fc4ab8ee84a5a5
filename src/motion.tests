fn resting_at(position: Position) -> Motion {
  Motion.at_rest(Limits { low: 0, high: 100, deceleration: 10 }, position)
}

fn after_moves(from: Position, positions: [Position]) -> Motion {
  var motion = resting_at(from)
  for position in positions { motion.move_to(position) }
  motion
}

fn stop_positions(moving: Motion) -> List<Int> {
  var motion = copy moving, positions = List<Int>()
  while motion.speed != 0 {
    motion.brake()
    positions.push(motion.position)
  }

  positions
}

test "a stop sheds the whole limit on each tick, in either direction" {
  expect stop_positions(after_moves(0, [10, 30, 55])) == [70, 75, 75]
  expect stop_positions(after_moves(100, [90, 70, 45])) == [30, 25, 25]
}

test "a stop may end exactly on a soft limit" {
  expect stop_positions(after_moves(10, [20, 40, 70])) == [90, 100, 100]
}

test "an unsafe move is refused" {
  expect resting_at(101) fails :past_limit
  expect after_moves(0, [-1]) fails :past_limit
  expect after_moves(0, [11]) fails :too_abrupt
  expect after_moves(0, [10, 30, 39]) fails :too_abrupt
  expect after_moves(11, [21, 41, 71]) fails :no_room_to_stop
  expect after_moves(89, [79, 59, 29]) fails :no_room_to_stop
}

type Push = Int where -10 <= it <= 10

test "a stop after any accepted moves stays within the limits" (pushes: List<Push>) {
  var motion = resting_at(50)
  for push in pushes {
    motion.move_to(motion.position + motion.speed + push) catch _ { break }
  }

  expect stop_positions(motion).all(position => 0 <= position <= 100)
}
