import ./samples { piece, short_axis, short_cue, with_stop_ms }

// A meter in 2 s, with ramps of 1 s, needs exactly 1000 mm/s².
const sample = """
  \{"tick_ms": 20, "duration_ms": 2000, "ramp_ms": 1000, "axes": [
    \{"name": "left", "from_mm": 0, "to_mm": 1000, "min_mm": 0, "max_mm": 1000,
     "deceleration_mm_s2": 1000, "silence_ms": 100}]}
  """

fn refusal_after(old_text: Str, new_text: Str) -> Text {
  _ = read(sample.replace(old_text, new_text)) catch e { return e.message }
  "accepted"
}

test "a cue may use all of an axis's travel and all of its deceleration" {
  cue = read(sample)
  expect cue.profile == Profile { ticks: 100, ramp_ticks: 50 } and cue.startup_window == 5s
  left = cue.axes[0]
  expect left.start.limits == Limits { low: 0, high: 1_000_000_000, deceleration: 400_000 }
  expect left.target == 1_000_000_000 and left.silence_window == 100ms and left.program is none
}

test "a cue that starts or ends outside the soft limits is refused" {
  outside = "left: from_mm and to_mm must be between min_mm and max_mm"
  expect refusal_after(`"to_mm": 1000`, `"to_mm": 1000.000001`) == outside
  expect refusal_after(`"from_mm": 0`, `"from_mm": -0.000001`) == outside
  expect refusal_after(`"min_mm": 0`, `"min_mm": 2000`) == outside
}

test "a cue that's too steep is refused" {
  expect refusal_after(`s2": 1000`, `s2": 999`)
    == "left: the cue is too steep for 999 mm/s2, so lengthen ramp_ms or duration_ms"
}

test "the times have to fit together" {
  expect refusal_after("2000", "2010") == "duration_ms and ramp_ms must be multiples of tick_ms"
  expect refusal_after(`"ramp_ms": 1000`, `"ramp_ms": 10`).ends_with("multiples of tick_ms")
  expect refusal_after("2000", "1980") == "ramp_ms can be at most half of duration_ms"
}

test "stop_ms is optional, and runs from one tick to a day" {
  expect read(sample).stop_ticks is none
  expect read(with_stop_ms(sample, "20")).stop_ticks == 1
  expect read(with_stop_ms(sample, "86400000")).stop_ticks == 4_320_000
}

test "any other stop_ms is refused by name" {
  stop_ms = each("0", "-20", "10", "450", "20.5", "86400020", "1e99", `"400"`, "null", "true")
  expect refusal_after(sample, with_stop_ms(sample, stop_ms)).contains("stop_ms")
}

test "a cue needs axes, with names of their own" {
  axis = sample.cut('[').1 else ""
  expect refusal_after(axis, "]}") == "there are no axes"
  expect refusal_after("]}", ",{axis}") == "two axes are named left"
  expect refusal_after("left", " ").contains("can't be blank")
}

test "a misspelled field or a number out of range is refused" {
  expect refusal_after(`"axes"`, `"startup": 1, "axes"`).contains("startup")
  expect refusal_after(`"tick_ms": 20`, `"tick_ms": 0`).contains("tick_ms")
  expect refusal_after(`"max_mm": 1000`, `"max_mm": 1000001`).contains("max_mm")
  expect refusal_after(`s2": 1000`, `s2": 0`).contains("deceleration_mm_s2")
}

fn read_pieces(pieces: [Text]) -> List<PiecePlan> {
  read(short_cue(["a", "b", "c", "d"].map(name => short_axis(name)), pieces)).pieces
}

fn refusal_of(pieces: [Text]) -> Text {
  _ = read_pieces(pieces) catch e { return e.message }
  "accepted"
}

test "pieces keep the file's order" {
  expect read_pieces([piece("wall", "d b", "0.5"), piece("truss", "a c", "0")]) == [
    PiecePlan { name: "wall", axes: [3, 1], tolerance: 500_000 },
    PiecePlan { name: "truss", axes: [0, 2], tolerance: 0 },
  ]
}

test "a piece needs a name of its own" {
  expect refusal_of([piece(" ", "a b")]) == `"pieces[0].name": can't be blank`
  expect refusal_of([piece("d", "a b")]) == "d: an axis or another piece has that name"
  expect refusal_of([piece("truss", "a b"), piece("truss", "c d")])
    == "truss: an axis or another piece has that name"
}

test "a piece needs two or more of the cue's axes, which no piece has listed already" {
  expect refusal_of([piece("truss", each("", "a"))]) == "truss: a piece needs two or more axes"
  expect refusal_of([piece("truss", "a e")]) == "truss: no axis is named e"
  expect refusal_of([piece("truss", "a b a")]) == "truss: a is already listed in a piece"
  expect refusal_of([piece("truss", "a b"), piece("wall", "c b")])
    == "wall: b is already listed in a piece"
  expect refusal_of([piece("truss", "a b"), piece("wall", "c truss")])
    == "wall: no axis is named truss"
}

test "a tolerance runs from 0 to 1,000,000, with six places at most" {
  (tolerance, is_valid) = each(
    ("0", true),
    ("0.000001", true),
    ("1000000", true),
    ("-0.000001", false),
    ("0.0000001", false),
    ("1000000.000001", false),
  )

  outcome = refusal_after(`"name"`, "\"tolerance_mm\": {tolerance}, \"name\"")
  expect if is_valid { outcome == "accepted" } else { outcome.contains("axes[0].tolerance_mm") }
  for_piece = refusal_of([piece("truss", "a b", tolerance)])
  expect if is_valid {
    for_piece == "accepted"
  } else {
    for_piece.contains("pieces[0].tolerance_mm")
  }
}

type Tenths = Int where 1 <= it <= 20
type Distance = Int where -3000 <= it <= 3000

test "a cue that ends on a soft limit is accepted just when it's gentle enough" (
  ramp: Tenths,
  cruise: Tenths,
  distance: Distance,
) {
  entry = AxisEntry {
    name: "left",
    from_mm: 0,
    to_mm: Millimeters.units(distance * 1_000_000),
    min_mm: Millimeters.units(min(distance, 0) * 1_000_000),
    max_mm: Millimeters.units(max(distance, 0) * 1_000_000),
    deceleration_mm_s2: 700,
    silence_ms: 100,
  }

  file = CueFile {
    tick_ms: 50,
    duration_ms: (2 * ramp + cruise) * 100,
    ramp_ms: ramp * 100,
    axes: [entry],
  }

  // The top speed is distance / (ramp + cruise), and it's reached in one ramp.
  is_gentle = distance.abs() * 100 <= 700 * ramp * (ramp + cruise)
  is_accepted = (read(json.encode(file)).axes.size == 1) catch _ { false }
  expect is_accepted == is_gentle
}
