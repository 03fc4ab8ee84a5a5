import ./drafts { AxisDraft, CueDraft }
import ./piece { Misalignment }
import ./samples { sample, sample_cue }
import ./timeline

// Has every axis answer all that it's been sent.
fn Rehearsal.answer_all(edit self, now: Duration) {
  for index in 0..@axes.size {
    waiting = @axes[index].sent[@axes[index].answers.size..]
    answers = waiting.map(sent => Observation.answer(sent.command.tick, sent.command.position))
    expect not @review(index, answers, now)
  }
}

// Plays up to this many ticks, with axes that answer at once, and returns the commands of each.
fn Rehearsal.play(edit self, ticks: Int) -> List<Text> {
  var played = List<Text>()
  for _ in 0..ticks {
    @answer_all(@next_tick_at)
    commands = @advance(@wake_time() else break)
    played.push(commands.map(command => command?.line().replace("\n", "") else "-").join(", "))
  }

  played
}

fn after_ticks(ticks: Int) -> Rehearsal {
  var rehearsal = Rehearsal.new(sample_cue())
  _ = rehearsal.play(ticks)
  rehearsal
}

fn Rehearsal.break_axis(edit self, index: Size) {
  expect @review(index, [:fault(:reported("slack"))], @next_tick_at)
}

test "the axes travel together, and the cue ends at rest on their targets" {
  var rehearsal = Rehearsal.new(sample_cue())
  played = rehearsal.play(100)
  expect played.size == 40 and not rehearsal.is_stopping()
  expect played[14] == "move 15 1050, move 15 1475, move 15 262.5"
  expect played[38] == "move 39 3000, move 39 500, move 39 750"
  expect played[39] == "move 40 3000, move 40 500, move 40 750"
}

test "after a fault, each other axis stops at its own limit" {
  var rehearsal = after_ticks(15)
  rehearsal.break_axis(0)
  expect rehearsal.play(100) == [
    "-, stop 16 1450, stop 16 280.5",
    "-, stop 17 1450, stop 17 291.5",
    "-, -, stop 18 295.5",
    "-, -, stop 19 295.5",
  ]
}

test "a second fault doesn't disturb the stop of the rest" {
  var rehearsal = after_ticks(15)
  rehearsal.break_axis(0)
  _ = rehearsal.play(1)
  rehearsal.break_axis(2)
  expect rehearsal.play(100) == ["-, stop 17 1450, -"]
}

test "an axis that has faulted gets no pace, and those on either side of it get theirs" {
  var rehearsal = Rehearsal.new(CueDraft { ..sample, stop_ms: each(100, 900) }.read())
  _ = rehearsal.play(15)
  rehearsal.break_axis(1)
  expect rehearsal.new_paces() == [Pace { ticks: 10 }, none, Pace { ticks: 10 }]
}

test "a fault at the very end still sends the others a stop" {
  var rehearsal = after_ticks(40)
  rehearsal.break_axis(1)
  expect rehearsal.play(100) == ["stop 41 3000, -, stop 41 750"]
}

test "nothing is sent until every axis has started up, not even a stop" {
  var rehearsal = Rehearsal.new(sample_cue())
  _ = rehearsal.review(0, [:answer(0, 0)], 0s)
  expect rehearsal.advance(1s) == [none, none, none] and rehearsal.wake_time() == 2s
  rehearsal.break_axis(1)
  expect rehearsal.advance(1s) == [none, none, none]
  expect rehearsal.play(100) == ["stop 1 0, -, stop 1 0"]
}

test "an interruption stops every axis" {
  var rehearsal = after_ticks(1)
  rehearsal.interrupt(50ms)
  expect rehearsal.play(100) == ["stop 2 10, stop 2 1995, stop 2 2.5"]
}

test "it's over at once if every axis has faulted" {
  var rehearsal = after_ticks(15)
  for index in 0..3 { rehearsal.break_axis(index) }
  expect rehearsal.wake_time() is none
}

test "a slightly late tick keeps the schedule, and a very late one isn't made up for" {
  var rehearsal = after_ticks(1)
  expect rehearsal.advance(99ms) == [none, none, none]
  _ = rehearsal.advance(130ms)
  expect rehearsal.next_tick() == 200ms
  _ = rehearsal.advance(5s)
  expect rehearsal.next_tick() == 5100ms
}

test "a stop waits for each of its ticks" {
  var rehearsal = after_ticks(15)
  rehearsal.interrupt(1401ms)
  for due in [1500ms, 1600ms] {
    expect rehearsal.advance(due - 1us) == [none, none, none]
    expect rehearsal.advance(due).all(command => command?.kind == :stop)
  }
}

test "a tick that's written late starts its windows then, and puts off the next tick" {
  var rehearsal = after_ticks(2)
  rehearsal.mark_written(199ms)
  expect rehearsal.next_tick() == 200ms
  rehearsal.mark_written(200ms)
  expect rehearsal.next_tick() == 300ms
  expect rehearsal.axes.map(axis => axis.deadline()) == [450ms, 650ms, 250ms]
}

test "writing a tick leaves the window of an axis that wasn't in it" {
  var rehearsal = after_ticks(15)
  rehearsal.break_axis(0)
  _ = rehearsal.play(2)
  _ = rehearsal.advance(1700ms)
  rehearsal.mark_written(1710ms)
  expect rehearsal.axes[1].is_stopped() and rehearsal.axes[1].deadline() == 1600ms + 450ms
}

// A truss with a tolerance of 5 mm hangs from a, b and c, and a has a tolerance of 20 mm. They've
// been sent this many ticks, and have only answered `start`.
fn truss_after(ticks: Int) -> Rehearsal {
  draft = CueDraft {
    axes: [
      AxisDraft { name: "a", tolerance_mm: 20 },
      AxisDraft { name: "b" },
      AxisDraft { name: "c" },
    ],
    pieces: [drafts.piece("truss", "a b c", tolerance_mm: 5)],
  }

  var rehearsal = Rehearsal.new(draft.read())
  rehearsal.answer_all(0s)
  for tick in 0..ticks { _ = rehearsal.advance(100ms * tick) }
  rehearsal
}

// Has an axis answer its next ticks, this many millimeters from its commands.
fn Rehearsal.answer_off(edit self, index: Size, offsets: [Int], now: Duration) {
  waiting = @axes[index].sent[@axes[index].answers.size..]
  answers = List.filled_by(offsets.size, i => {
    Observation.answer(
      waiting[i].command.tick,
      waiting[i].command.position + offsets[i] * 1_000_000,
    )
  })

  _ = @review(index, answers, now)
}

test "axes that lag equally are in line, however late their answers are" {
  var rehearsal = truss_after(3)
  for index in 0..3 { rehearsal.answer_off(index, [-6, -12, -18], 210ms) }
  expect not rehearsal.is_stopping()
}

test "two answers are enough to stop every axis, and none is blamed" {
  var rehearsal = truss_after(2)
  rehearsal.answer_off(0, [2, 3], 110ms)
  rehearsal.answer_off(2, [-3, -3], 120ms)
  expect rehearsal.pieces[0].misalignment == Misalignment { tick: 2, at: 120ms }
  expect rehearsal.advance(200ms).all(command => command?.kind == :stop)
}

test "a late answer lowers the tick at which a piece went out of line, and leaves the time" {
  var rehearsal = truss_after(3)
  rehearsal.answer_off(0, [0, 0, 0], 210ms)
  rehearsal.answer_off(1, [0, 0, 6], 220ms)
  _ = rehearsal.advance(300ms)
  rehearsal.answer_off(2, [0, 6, 6], 310ms)
  expect rehearsal.pieces[0].misalignment == Misalignment { tick: 2, at: 220ms }
}

test "an answer that faults its axis puts the piece out of line too, whichever comes first" {
  var rehearsal = truss_after(1)
  for index in each([0, 1], [1, 0]) { rehearsal.answer_off(index, [[21, 0][index]], 10ms) }
  expect rehearsal.axes[0].is_faulted() and rehearsal.pieces[0].misalignment?.tick == 1
}

test "in a stop, only the answers to the cue's own ticks put a piece out of line" {
  var rehearsal = truss_after(1)
  rehearsal.interrupt(10ms)
  _ = rehearsal.advance(100ms)
  offset = each(0, 6)
  rehearsal.answer_off(0, [0, 0], 110ms)
  rehearsal.answer_off(1, [offset, 50], 110ms)
  expect rehearsal.pieces[0].misalignment?.tick == if offset == 6 { 1 } else { none }
}

// An axis that starts on a soft limit at zero, and ends on its other one.
fn limit_to_limit(name: Str, distance_mm: Int, deceleration_mm_s2: Int) -> AxisDraft {
  (min_mm, max_mm) = (F64(min(distance_mm, 0)), F64(max(distance_mm, 0)))
  AxisDraft { name, to_mm: F64(distance_mm), min_mm, max_mm, deceleration_mm_s2 }
}

type Distance = Int where -210 <= it <= 210
type StopLength = Int where 1 <= it <= 12

test "wherever a steep cue is stopped, winches that go equally far keep level and in their limits" (
  distance: Distance,
  stop_length: StopLength,
) {
  (low, high) = (min(distance, 0), max(distance, 0))
  draft = CueDraft {
    ramp_ms: 300,
    stop_ms: stop_length * 100,
    axes: [limit_to_limit("a", distance, 1000), limit_to_limit("b", distance, 3000)],
  }

  for ticks in 0..=10 {
    var rehearsal = Rehearsal.new(draft.read())
    _ = rehearsal.play(ticks)
    rehearsal.interrupt(0s)
    _ = rehearsal.play(100)

    commands = rehearsal.axes[0].sent.map(sent => sent.command)
    expect rehearsal.axes[1].sent.map(sent => sent.command) == commands
    var step = 0
    for tick in 1..commands.size {
      next = commands[tick].position - commands[tick - 1].position
      expect (next - step).abs() <= 10_000_000
      expect low * 1_000_000 <= commands[tick].position <= high * 1_000_000
      step = next
    }

    expect step == 0 and commands.last()?.kind == :stop
  }
}

// Where an even stop would put an axis on each of its ticks, from its last command.
fn even_path(axis: Axis, ticks: Int) -> List<Int> {
  var path: List<Int> = [axis.motion.position]
  for k in 1..=ticks {
    path.push(path[k - 1] + axis.motion.speed * (ticks - k) / ticks)
  }

  path
}

// How far past a soft limit an even stop would take an axis.
fn overshoot(axis: Axis, ticks: Int) -> Int {
  end = even_path(axis, ticks)[ticks]
  max(max(end - axis.motion.limits.high, axis.motion.limits.low - end), 0)
}

fn would_jolt(axis: Axis, ticks: Int) -> Bool {
  axis.motion.speed.abs() > ticks * axis.motion.limits.deceleration
}

// The even stop that the axes should follow, found by trying each.
fn model_ticks(axes: [Axis], wanted: Int) -> Int {
  gentle = List.filled_by(20, i => i + 1).filter(n => not axes.any(axis => would_jolt(axis, n)))
  safe = gentle.filter(n => axes.all(axis => overshoot(axis, n) == 0))
  safe.min_by(n => (n - wanted).abs()) else gentle[0]
}

// At 280 mm, `steep_cue` takes all of the lowest deceleration limit.
data Travel { mm: SteepDistance, is_down: Bool, strength: Strength }
type SteepDistance = Int where 200 <= it <= 280
type Strength = Int where 1 <= it <= 3

// A cue that's mostly ramp, and ends on every axis's soft limit.
fn steep_cue(travels: [Travel], stop_length: Int) -> Cue {
  axes = List.filled_by(travels.size, i => {
    to = if travels[i].is_down { -travels[i].mm } else { travels[i].mm }
    limit_to_limit("axis{i}", to, 1000 * travels[i].strength)
  })

  CueDraft { duration_ms: 1100, ramp_ms: 400, stop_ms: stop_length * 100, axes }.read()
}

test "wherever a steep cue is stopped, its axes follow one even stop as far as their limits allow" (
  travels: [Travel; 3],
  stop_length: StopLength,
) {
  for last_move in 0..=11 {
    var rehearsal = Rehearsal.new(steep_cue(travels, stop_length))
    _ = rehearsal.play(last_move)
    before = copy rehearsal.axes
    rehearsal.interrupt(0s)
    _ = rehearsal.play(100)

    ticks = model_ticks(before, stop_length)
    for index, was in before {
      path = even_path(was, ticks)
      shortfall = overshoot(was, ticks)
      positions = rehearsal.axes[index].sent[last_move..].map(sent => sent.command.position)
      expect positions.size == if was.motion.speed == 0 { 2 } else { ticks + 1 }
      for k, position in positions { expect (position - path[k]).abs() <= shortfall }
      expect (rehearsal.axes[index].motion.position - path[ticks]).abs() == shortfall
    }
  }
}

// What the report should say of the stop's length, given the axes that survived to its first tick.
fn model_change(survivors: [Axis], wanted: Int) -> List<Text> {
  ticks = model_ticks(survivors, wanted)
  times = "from {wanted * 100} ms to {ticks * 100} ms"
  lines = survivors.filter_map(axis => {
    if ticks > wanted and would_jolt(axis, ticks - 1) {
      "The stop was lengthened {times} by {axis.plan.name}'s deceleration limit."
    } else if ticks < wanted and overshoot(axis, ticks + 1) > 0 {
      "The stop was shortened {times} by {axis.plan.name}'s soft limit."
    } else {
      none
    }
  })

  expect lines.is_empty() == (ticks == wanted)
  lines.first_items(1)
}

// Whether an axis faults, and if so, whether that's before the stop's first tick or after it.
type Fate = survives | faults_before | faults_during

test "the report has a line for every stop that isn't the length asked for, and for no other" (
  travels: [Travel; 3],
  fates: [Fate; 3],
  stop_length: StopLength,
) {
  for last_move in 0..=11 {
    var rehearsal = Rehearsal.new(steep_cue(travels, stop_length))
    _ = rehearsal.play(last_move)
    rehearsal.interrupt(0s)
    for index, fate in fates {
      if fate is :faults_before { rehearsal.break_axis(index) }
    }

    expected = model_change(rehearsal.axes.filter(axis => not axis.is_faulted()), stop_length)
    rehearsal.answer_all(0s)
    _ = rehearsal.advance(rehearsal.next_tick_at)
    for index, fate in fates {
      if fate is :faults_during { rehearsal.break_axis(index) }
    }

    _ = rehearsal.play(100)

    report = timeline.render(rehearsal, 1h)
    closing = report.cut_text("It was interrupted at 0.000 s.\n").1 else ""
    expect closing.lines()[..closing.lines().size - 3].map(line => "{line}") == expected
  }
}
