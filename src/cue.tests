import ./drafts { AxisDraft, CueDraft, PieceDraft, piece }

// A meter in 2 s, with ramps of 1 s, needs exactly 1000 mm/s².
const left = AxisDraft {
  name: "left",
  to_mm: 1000,
  max_mm: 1000,
  deceleration_mm_s2: 1000,
  silence_ms: 100,
}

const meter = CueDraft { tick_ms: 20, duration_ms: 2000, ramp_ms: 1000, axes: [left] }

fn verdict_on_text(text: Str) -> Text {
  _ = read(text) catch e { return e.message }
  "accepted"
}

fn verdict_on(draft: CueDraft) -> Text { verdict_on_text(draft.text()) }
fn verdict_on_axis(axis: AxisDraft) -> Text { verdict_on(CueDraft { ..meter, axes: [axis] }) }
fn verdict_on_pieces(pieces: [PieceDraft]) -> Text { verdict_on(on_four_axes(pieces)) }

fn on_four_axes(pieces: [PieceDraft]) -> CueDraft {
  CueDraft { axes: ["a", "b", "c", "d"].map(name => AxisDraft { name }), pieces }
}

test "a cue may use all of an axis's travel and all of its deceleration" {
  cue = meter.read()
  expect cue.profile == Profile { ticks: 100, ramp_ticks: 50 } and cue.startup_window == 5s
  axis = cue.axes[0]
  expect axis.start.limits == Limits { low: 0, high: 1_000_000_000, deceleration: 400_000 }
  expect axis.target == 1_000_000_000 and axis.silence_window == 100ms and axis.program is none
}

test "a cue that starts or ends outside the soft limits is refused" {
  outside = "left: from_mm and to_mm must be between min_mm and max_mm"
  expect verdict_on_axis(AxisDraft { ..left, to_mm: 1000.000001 }) == outside
  expect verdict_on_axis(AxisDraft { ..left, from_mm: -0.000001 }) == outside
  expect verdict_on_axis(AxisDraft { ..left, min_mm: 2000 }) == outside
}

test "a cue that's too steep is refused" {
  expect verdict_on_axis(AxisDraft { ..left, deceleration_mm_s2: 999 })
    == "left: the cue is too steep for 999 mm/s2, so lengthen ramp_ms or duration_ms"
}

test "the times have to fit together" {
  uneven = "duration_ms and ramp_ms must be multiples of tick_ms"
  expect verdict_on(CueDraft { ..meter, duration_ms: 2010 }) == uneven
  expect verdict_on(CueDraft { ..meter, ramp_ms: 10 }) == uneven
  expect verdict_on(CueDraft { ..meter, duration_ms: 1980 })
    == "ramp_ms can be at most half of duration_ms"
}

test "stop_ms is optional, and runs from one tick to a day" {
  expect meter.read().stop_ticks is none
  expect CueDraft { ..meter, stop_ms: 20 }.read().stop_ticks == 1
  expect CueDraft { ..meter, stop_ms: 86_400_000 }.read().stop_ticks == 4_320_000
}

test "any other stop_ms is refused by name" {
  stop_ms = each("0", "-20", "10", "450", "20.5", "86400020", "1e99", `"400"`, "null", "true")
  text = """
    \{"stop_ms": {stop_ms}, "tick_ms": 20, "duration_ms": 2000, "ramp_ms": 1000,
     "axes": [{json.encode(left)}]}
    """

  expect verdict_on_text(text).contains("stop_ms")
}

test "a cue needs axes, with names of their own" {
  expect verdict_on(CueDraft { ..meter, axes: [] }) == "there are no axes"
  expect verdict_on(CueDraft { ..meter, axes: [left, left] }) == "two axes are named left"
  expect verdict_on_axis(AxisDraft { ..left, name: " " }).contains("can't be blank")
}

test "a misspelled field or a number out of range is refused" {
  misspelled = """
    \{"tick_ms": 20, "duration_ms": 2000, "ramp_ms": 1000, "startup": 1,
     "axes": [{json.encode(left)}]}
    """

  expect verdict_on_text(misspelled).contains("startup")
  expect verdict_on(CueDraft { ..meter, tick_ms: 0 }).contains("tick_ms")
  expect verdict_on_axis(AxisDraft { ..left, max_mm: 1_000_001 }).contains("max_mm")
  expect verdict_on_axis(AxisDraft { ..left, deceleration_mm_s2: 0 }).contains("deceleration_mm_s2")
}

test "pieces keep the file's order" {
  pieces = [piece("wall", "d b", tolerance_mm: 0.5), piece("truss", "a c", tolerance_mm: 0)]
  expect on_four_axes(pieces).read().pieces == [
    Rigging { name: "wall", axes: [3, 1], tolerance: 500_000 },
    Rigging { name: "truss", axes: [0, 2], tolerance: 0 },
  ]
}

test "a piece needs a name of its own" {
  expect verdict_on_pieces([piece(" ", "a b")]) == `"pieces[0].name": can't be blank`
  expect verdict_on_pieces([piece("d", "a b")]) == "d: an axis or another piece has that name"
  expect verdict_on_pieces([piece("truss", "a b"), piece("truss", "c d")])
    == "truss: an axis or another piece has that name"
}

test "a piece needs two or more of the cue's axes, which no piece has listed already" {
  expect verdict_on_pieces([piece("truss", each("", "a"))])
    == "truss: a piece needs two or more axes"
  expect verdict_on_pieces([piece("truss", "a e")]) == "truss: no axis is named e"
  expect verdict_on_pieces([piece("truss", "a b a")]) == "truss: a is already listed in a piece"
  expect verdict_on_pieces([piece("truss", "a b"), piece("wall", "c b")])
    == "wall: b is already listed in a piece"
  expect verdict_on_pieces([piece("truss", "a b"), piece("wall", "c truss")])
    == "wall: no axis is named truss"
}

// The tolerances are text, so that each is spelled just as it's given.
fn verdict_on_tolerances(of_axis: Str, of_piece: Str) -> Text {
  verdict_on_text("""
    \{"tick_ms": 20, "duration_ms": 2000, "ramp_ms": 1000,
     "axes": [
       \{"name": "right", "from_mm": 0, "to_mm": 1000, "min_mm": 0, "max_mm": 1000,
        "deceleration_mm_s2": 1000, "silence_ms": 100, "tolerance_mm": {of_axis}},
       {json.encode(left)}],
     "pieces": [\{"name": "truss", "axes": ["left", "right"], "tolerance_mm": {of_piece}}]}
    """)
}

test "a tolerance runs from 0 to 1,000,000, with six places at most" {
  (tolerance, is_valid) = each(
    ("0", true),
    ("0.000001", true),
    ("1000000", true),
    ("-0.000001", false),
    ("0.0000001", false),
    ("1000000.000001", false),
  )

  for (field, verdict) in [
    ("axes[0].tolerance_mm", verdict_on_tolerances(of_axis: tolerance, of_piece: "5")),
    ("pieces[0].tolerance_mm", verdict_on_tolerances(of_axis: "5", of_piece: tolerance)),
  ] {
    expect if is_valid { verdict == "accepted" } else { verdict.contains(field) }
  }
}

type Tenths = Int where 1 <= it <= 20
type Distance = Int where -3000 <= it <= 3000

test "a cue that ends on a soft limit is accepted just when it's gentle enough" (
  ramp: Tenths,
  cruise: Tenths,
  distance: Distance,
) {
  entry = AxisEntry {
    name: "left",
    from_mm: 0,
    to_mm: Millimeters.units(distance * 1_000_000),
    min_mm: Millimeters.units(min(distance, 0) * 1_000_000),
    max_mm: Millimeters.units(max(distance, 0) * 1_000_000),
    deceleration_mm_s2: 700,
    silence_ms: 100,
  }

  file = CueFile {
    tick_ms: 50,
    duration_ms: (2 * ramp + cruise) * 100,
    ramp_ms: ramp * 100,
    axes: [entry],
  }

  // The top speed is distance / (ramp + cruise), and it's reached in one ramp.
  is_gentle = distance.abs() * 100 <= 700 * ramp * (ramp + cruise)
  is_accepted = (read(json.encode(file)).axes.size == 1) catch _ { false }
  expect is_accepted == is_gentle
}
