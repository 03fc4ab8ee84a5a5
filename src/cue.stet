// Reads a cue file, and refuses a cue that any of its axes couldn't follow safely.
import json { Json }
import ./motion { Deviation, Limits, Motion, Position, Refusal, is_safe_move }
import ./profile { Profile, Ticks }
import ./units { Millimeters, MmPerSecondSquared, TickMs }

type Milliseconds = Int where 1 <= it <= 86_400_000
type Place = Millimeters where -1_000_000 <= it <= 1_000_000
type Tolerance = Millimeters where 0 <= it <= 1_000_000
type Name = Text where not it.is_blank(), "can't be blank"

data CueFile {
  tick_ms: TickMs,
  duration_ms: Milliseconds,
  ramp_ms: Milliseconds,
  startup_ms: Milliseconds = 5000,
  stop_ms: Milliseconds? = none,
  axes: List<AxisEntry>,
  pieces: List<PieceEntry> = [],
}

CueFile is Json { null_is_none = false }

data AxisEntry is Json {
  name: Name,
  from_mm: Place,
  to_mm: Place,
  min_mm: Place,
  max_mm: Place,
  deceleration_mm_s2: MmPerSecondSquared,
  silence_ms: Milliseconds,
  tolerance_mm: Tolerance? = none,
  program: Name? = none,
  arguments: List<Text> = [],
}

data PieceEntry is Json { name: Name, axes: List<Text>, tolerance_mm: Tolerance }

pub data Invalid { message: Text }

// One axis's part in the cue. `program` is none for the built-in simulator.
pub data AxisPlan {
  name: Text,
  start: Motion,
  target: Position,
  silence_window: Duration,
  tolerance: Deviation?,
  program: Text?,
  arguments: List<Text>,
} where start.speed == 0

// How a piece of scenery is hung. Its axes are given by their indexes in the cue.
pub data Rigging { name: Text, axes: List<Size>, tolerance: Deviation }

// Only `read` makes a Cue, so every axis is known to be able to follow it.
pub type Cue {
  pub readonly tick_ms: TickMs,
  pub readonly profile: Profile,
  pub readonly startup_window: Duration,
  pub readonly stop_ticks: Ticks?,
  pub readonly axes: List<AxisPlan>,
  pub readonly pieces: List<Rigging>,
}
  claim every plan in @axes { can_follow(plan, @profile) }
  claim every piece in @pieces {
    every index in piece.axes { index < @axes.size }
  }

spec fn planned_speed(plan: AxisPlan, shape: Profile, tick: Int) -> Int {
  if tick == 0 { 0 } else { plan.position(shape, tick) - plan.position(shape, tick - 1) }
}

// Whether `motion` is where the cue has an axis after this many ticks.
pub spec fn is_on_cue(motion: Motion, plan: AxisPlan, shape: Profile, tick: Int) -> Bool {
  0 <= tick <= shape.ticks
    and motion.position == plan.position(shape, tick)
    and motion.speed == planned_speed(plan, shape, tick)
}

spec fn is_safe_after(plan: AxisPlan, shape: Profile, tick: Int) -> Bool {
  is_safe_move(
    plan.start.limits,
    plan.position(shape, tick),
    planned_speed(plan, shape, tick),
    plan.position(shape, tick + 1),
  )
}

pub spec fn can_follow(plan: AxisPlan, shape: Profile) -> Bool {
  every tick in 0..shape.ticks { is_safe_after(plan, shape, tick) }
}

pub fn AxisPlan.position(self, shape: Profile, tick: Int) -> Position {
  shape.position(@start.position, @target, tick)
}

pub fn read(text: [u8]) -> Cue {
  check(json.decode_strict<CueFile>(text) catch e { fail Invalid { message: "{e}" } })
}

// Whether a plan has the entry's own numbers. A millimeter's units are nanometers, and one mm/s² is
// one nm/ms².
spec fn is_plan_for(plan: AxisPlan, entry: AxisEntry, tick_ms: Int) -> Bool {
  limits = plan.start.limits
  limits.low == entry.min_mm.units
    and limits.high == entry.max_mm.units
    and limits.deceleration == entry.deceleration_mm_s2 * tick_ms * tick_ms
    and plan.start.position == entry.from_mm.units
    and plan.target == entry.to_mm.units
    and plan.silence_window == 1ms * entry.silence_ms
    and plan.tolerance == entry.tolerance_mm?.units
    and plan.name == entry.name
    and plan.program == entry.program
    and plan.arguments == entry.arguments
}

// Whether a rigging has the entry's own name and tolerance, and the axes that it names.
spec fn is_rigging_for(rigging: Rigging, entry: PieceEntry, axes: [AxisEntry]) -> Bool {
  rigging.name == entry.name
    and rigging.tolerance == entry.tolerance_mm.units
    and rigging.axes.size == entry.axes.size
    and every i, index in rigging.axes { index < axes.size and axes[index].name == entry.axes[i] }
}

spec fn are_riggings_for(riggings: [Rigging], file: CueFile) -> Bool {
  riggings.size == file.pieces.size
    and every i, rigging in riggings { is_rigging_for(rigging, file.pieces[i], file.axes) }
}

fn check(file: CueFile) -> Cue {
  claim if succeeds {
    result.tick_ms == file.tick_ms
      and result.startup_window == 1ms * file.startup_ms
      and result.profile.ticks * file.tick_ms == file.duration_ms
      and result.profile.ramp_ticks * file.tick_ms == file.ramp_ms
  }

  claim if succeeds {
    match result.stop_ticks {
      some(ticks) => file.stop_ms is some(stop_ms) and ticks * file.tick_ms == stop_ms
      none => file.stop_ms is none
    }
  }

  claim if succeeds {
    result.axes.size == file.axes.size
      and every i, plan in result.axes { is_plan_for(plan, file.axes[i], file.tick_ms) }
  }

  claim if succeeds { are_riggings_for(result.pieces, file) }

  shape = file.profile()
  if file.axes.is_empty() { fail Invalid { message: "there are no axes" } }

  var names = Set<Text>(), axes = List<AxisPlan>()
  for entry in file.axes {
    if not names.add(entry.name) { fail Invalid { message: "two axes are named {entry.name}" } }
    plan = entry.plan(shape, file.tick_ms) catch refusal {
      fail Invalid { message: "{entry.name}: {entry.explain(refusal)}" }
    }

    axes.push(plan)
  }

  Cue {
    tick_ms: file.tick_ms,
    profile: shape,
    startup_window: Duration.from_ms(file.startup_ms),
    stop_ticks: file.stop_ticks(),
    axes,
    pieces: file.riggings(),
  }
}

fn CueFile.riggings(self) -> List<Rigging> {
  claim if succeeds { are_riggings_for(result, self) }

  var names = Set.of(@axes.map(axis => axis.name)), listed = Set<Text>(), pieces = List<Rigging>()
  for entry in @pieces {
    if not names.add(entry.name) { fail entry.refusal("an axis or another piece has that name") }
    pieces.push(entry.rigging(@axes, edit listed))
  }

  pieces
}

// `listed` has the axes that are in a piece so far.
fn PieceEntry.rigging(self, axes: [AxisEntry], edit listed: Set<Text>) -> Rigging {
  claim if succeeds { is_rigging_for(result, self, axes) }

  if @axes.size < 2 { fail @refusal("a piece needs two or more axes") }

  var indexes = List<Size>()
  for name in @axes {
    index = axes.find_where(axis => axis.name == name) else fail @refusal("no axis is named {name}")
    if not listed.add(name) { fail @refusal("{name} is already listed in a piece") }
    indexes.push(index)
  }

  Rigging { name: @name, axes: indexes, tolerance: @tolerance_mm.units }
}

fn PieceEntry.refusal(self, reason: Str) -> Invalid { Invalid { message: "{@name}: {reason}" } }

fn CueFile.profile(self) -> Profile {
  if @duration_ms % @tick_ms != 0 or @ramp_ms % @tick_ms != 0 {
    fail Invalid { message: "duration_ms and ramp_ms must be multiples of tick_ms" }
  }

  if 2 * @ramp_ms > @duration_ms {
    fail Invalid { message: "ramp_ms can be at most half of duration_ms" }
  }

  Profile { ticks: @duration_ms / @tick_ms, ramp_ticks: @ramp_ms / @tick_ms }
}

fn CueFile.stop_ticks(self) -> Ticks? {
  stop_ms = try @stop_ms
  if stop_ms % @tick_ms != 0 {
    fail Invalid { message: "stop_ms must be a multiple of tick_ms" }
  }

  stop_ms / @tick_ms
}

fn AxisEntry.plan(self, shape: Profile, tick_ms: TickMs) -> AxisPlan {
  claim if succeeds {
    is_plan_for(result, self, tick_ms) and can_follow(result, shape)
  }

  limits = Limits {
    low: @min_mm.units,
    high: @max_mm.units,
    deceleration: units.deceleration_per_tick(@deceleration_mm_s2, tick_ms),
  }

  start = Motion.at_rest(limits, @from_mm.units)
  end = Motion.at_rest(limits, @to_mm.units)
  plan = AxisPlan {
    name: @name,
    start,
    target: end.position,
    silence_window: Duration.from_ms(@silence_ms),
    tolerance: @tolerance_mm?.units,
    program: @program,
    arguments: @arguments,
  }

  // A dry run of every tick, so that a cue is never found to be unsafe once it's moving.
  var trial = copy start
  for tick in 0..shape.ticks {
    invariant trial.limits == limits and is_on_cue(trial, plan, shape, tick)

    trial.move_to(plan.position(shape, tick + 1))
  }

  plan
}

fn AxisEntry.explain(self, refusal: Refusal) -> Text {
  match refusal {
    :past_limit => "from_mm and to_mm must be between min_mm and max_mm"
    :too_abrupt | :no_room_to_stop =>
      "the cue is too steep for {@deceleration_mm_s2} mm/s2, so lengthen ramp_ms or duration_ms"
  }
}
