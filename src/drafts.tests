// Cue files as values, so that a test can say what its cue is. Unlike the runner's own types, these
// can hold numbers and names that it would refuse.
//
// With the defaults, a cue has ten ticks, and an axis runs on the built-in simulator. It's sent to
// 10, 30, 50, 70, 90, 110, 130, 150, 160 and 160 mm, and may brake by 10 mm on each tick.
import json { Json }
import ./cue { Cue }

pub data CueDraft is Json {
  tick_ms: Int = 100,
  duration_ms: Int = 1000,
  ramp_ms: Int = 200,
  startup_ms: Int? = none,
  stop_ms: Int? = none,
  axes: List<AxisDraft>,
  pieces: List<PieceDraft> = [],
}

pub data AxisDraft is Json {
  name: Text,
  from_mm: F64 = 0,
  to_mm: F64 = 160,
  min_mm: F64 = 0,
  max_mm: F64 = 160,
  deceleration_mm_s2: Int = 1000,
  silence_ms: Int = 1050,
  tolerance_mm: F64? = none,
  program: Text? = none,
  arguments: List<Text> = [],
}

pub data PieceDraft is Json { name: Text, axes: List<Text>, tolerance_mm: F64 }

pub fn CueDraft.text(self) -> Text { json.encode(self) }
pub fn CueDraft.read(self) -> Cue { cue.read(@text()) }

pub fn faulting_axis(name: Str, tick: Int) -> AxisDraft {
  AxisDraft { name, arguments: ["--fault-at", "{tick}"] }
}

// `axes` are names with spaces between them.
pub fn piece(name: Str, axes: Str, tolerance_mm: F64 = 5) -> PieceDraft {
  PieceDraft { name, axes: axes.words().map(axis => "{axis}"), tolerance_mm }
}
