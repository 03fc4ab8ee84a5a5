fn positions(profile: Profile, from: Position, to: Position) -> List<Int> {
  List.filled_by(profile.ticks + 1, tick => Int(profile.position(from, to, tick)))
}

test "a cue ramps up, cruises and ramps down to zero speed" {
  profile = Profile { ticks: 7, ramp_ticks: 2 }
  expect positions(profile, 0, 100) == [0, 10, 30, 50, 70, 90, 100, 100]
  expect positions(profile, 5, -5) == [5, 4, 2, 0, -2, -4, -5, -5]
}

test "the shortest cue has one step" {
  expect positions(Profile { ticks: 2, ramp_ticks: 1 }, 0, 7) == [0, 7, 7]
}

test "the longest cue doesn't overflow" {
  profile = Profile { ticks: 86_400_000, ramp_ticks: 43_200_000 }
  far = 1_000_000_000_000
  expect profile.position(-far, far, 43_200_000) == 23_148
  expect profile.position(-far, far, 86_400_000) == far
}

type Few = Int where 0 <= it <= 12

test "every axis is at the same share of its distance, to the nanometer" (
  ramp: Few,
  cruise: Few,
  from: Position,
  to: Position,
) {
  profile = Profile { ticks: 2 * (ramp + 1) + cruise, ramp_ticks: ramp + 1 }
  speeds = List.filled_by(profile.ticks + 1, tick => min(min(tick, ramp + 1), profile.ticks - tick))
  whole = speeds.sum()
  for tick, position in positions(profile, from, to) {
    error = (position - from) * whole - (to - from) * speeds[..tick + 1].sum()
    expect 2 * error.abs() <= whole
  }
}
