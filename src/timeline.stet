// Describes a finished rehearsal: a table of what happened when, how it ended, and how closely
// the axes and pieces followed.
import printf
import unicode
import ./axis { Axis, Fault }
import ./motion { Speed }
import ./pace { rules_out_nearer }
import ./peaks
import ./rehearsal { Rehearsal }

type Thousandths = Decimal(3)

// `cells` has every column but the time. Rows that have the same time go in order of `rank`.
data Row { at: Duration, rank: Int, cells: List<Text> }

// Shows each axis's command once in every `interval`, and wherever its part changes.
pub fn render(run: Rehearsal, interval: Duration) -> Text {
  var rows = event_rows(run)
  stride = max(interval / run.tick_length, 1)
  for axis in run.axes { rows.append(command_rows(axis, stride, run.tick_length)) }
  rows.sort_by(row => (row.at, row.rank))

  var cells: List<List<Text>> = [
    ["time s", "tick", "axis", "command", "position mm", "speed mm/s", "reported mm", "note"],
  ]

  for row in rows { cells.push([seconds(row.at)] + row.cells) }
  alignments: [unicode.Align] = [:right, :right, :left, :left, :right, :right, :right]
  closing = (outcome(run) + figures(run)).map(line => "{printf.replace_control_chars(line)}\n")
  "{unicode.format_table(cells, alignments)}\n{closing.join("")}"
}

fn event_rows(run: Rehearsal) -> List<Row> {
  var rows = List<Row>()
  if run.interrupted_at is some(at) { rows.push(event_row(at, "", "INTERRUPTED")) }
  for piece in run.pieces {
    if piece.misalignment is some(found) {
      rows.push(event_row(found.at, piece.rigging.name, "OUT OF LINE"))
    }
  }

  for axis in run.axes {
    if axis.failure is some(failure) {
      rows.push(event_row(failure.at, axis.plan.name, "FAULT, killed"))
    }
  }

  rows
}

// An event comes before any stop commands that it causes at the same instant.
fn event_row(at: Duration, name: Str, note: Str) -> Row {
  Row { at, rank: 0, cells: ["", name, "", "", "", "", note] }
}

fn command_rows(axis: Axis, stride: Int, tick_length: Duration) -> List<Row> {
  var rows = List<Row>()
  for index, sent in axis.sent {
    note = milestone(axis, index)
    if note is none and sent.command.tick % stride != 0 { continue }
    cells: List<Text> = [
      "{sent.command.tick}",
      axis.plan.name,
      sent.command.kind.name,
      millimeters(sent.command.position),
      millimeters_per_second(sent.speed, tick_length),
      axis.answers.get(index).map(position => millimeters(position)) else "-",
      note else "",
    ]

    rows.push(Row { at: sent.at, rank: sent.command.tick, cells })
  }

  rows
}

// Says what's notable about one of an axis's commands, if anything is.
fn milestone(axis: Axis, index: Size) -> Str? {
  previous = axis.sent.get(index - 1)?.command.kind
  next = axis.sent.get(index + 1)?.command.kind
  if next is none and axis.is_faulted() { return "last command" }
  match axis.sent[index].command.kind {
    :start => none
    :move if next is none => "on target"
    :move if next == :stop => "last cue position"
    :move => if previous == :start { "cue begins" } else { none }
    :stop if next is none => "stopped"
    :stop => if previous != :stop { "stop begins" } else { none }
  }
}

fn outcome(run: Rehearsal) -> List<Text> {
  if not run.is_stopping() { return ["The cue was completed."] }
  var lines: List<Text> = ["The cue was stopped."]
  if run.interrupted_at is some(at) { lines.push("It was interrupted at {seconds(at)} s.") }
  for piece in run.pieces {
    if piece.misalignment is some(found) {
      lines.push("{piece.rigging.name} went out of line at tick {found.tick}.")
    }
  }

  if change_of_length(run) is some(line) { lines.push(line) }
  for axis in run.axes {
    lines.push(match axis.failure {
      some(failure) => "{axis.plan.name} faulted at {seconds(failure.at)} s and was killed: {explain(failure.fault)}"
      none => "{axis.plan.name} stopped at {millimeters(axis.motion.position)} mm."
    })
  }

  lines
}

// Says why the stop didn't take `stop_ms`, if it didn't. Just the axes that survived to its first
// tick have a `stop`.
fn change_of_length(run: Rehearsal) -> Text? {
  wanted = try run.stop_ticks
  axis = try run.axes.first_where(axis => {
    axis.stop is some(stop) and rules_out_nearer(stop.from, stop.pace.ticks, wanted)
  })

  ticks = try axis.stop?.pace.ticks
  (change, limit) = if ticks > wanted {
    ("lengthened", "deceleration")
  } else {
    ("shortened", "soft")
  }

  times = "from {(run.tick_length * wanted).ms()} ms to {(run.tick_length * ticks).ms()} ms"
  "The stop was {change} {times} by {axis.plan.name}'s {limit} limit."
}

fn figures(run: Rehearsal) -> List<Text> {
  var lines = List<Text>()
  in_pieces = Set.of(run.pieces.flat_map(piece => piece.rigging.axes))
  for index, axis in run.axes {
    if axis.plan.tolerance is none and not in_pieces.has(index) { continue }
    peak = peaks.of_axis(axis) else continue
    last = axis.answers[axis.answers.size - 1]
    lines.push(
      "{axis.plan.name} was at most {millimeters(peak.deviation)} mm from its commands, "
        + "at tick {peak.tick}, and last reported {millimeters(last)} mm."
    )
  }

  for piece in run.pieces {
    peak = peaks.of_piece(piece.rigging, run.axes)
    lines.push(
      "{piece.rigging.name} was at most {millimeters(peak.deviation)} mm out of line, at tick {peak.tick}."
    )
  }

  lines
}

fn explain(fault: Fault) -> Text {
  match fault {
    :reported("") => "it reported a fault."
    :reported(message) => "it reported \"{message}\"."
    :silent(window) => "it gave no answer within {window.ms()} ms."
    :exited(how) => "its simulator {how}."
    :unreadable(line) => "it sent \"{line}\", which isn't a reply."
    :line_too_long => "it sent a line that's too long."
    :unexpected_answer(tick) => "it answered tick {tick} out of turn."
    :strayed(command, position) => "it reported {millimeters(position)} mm at tick {command.tick}, when sent to {millimeters(command.position)} mm."
  }
}

fn seconds(time: Duration) -> Text { Thousandths.units(time.ms()).text() }

fn millimeters(nanometers: Int) -> Text { thousandths(nanometers, 1_000_000) }

// A nanometer per microsecond is a millimeter per second.
fn millimeters_per_second(speed: Speed, tick_length: Duration) -> Text {
  thousandths(speed, tick_length.micros())
}

fn thousandths(numerator: Int, denominator: Int) -> Text {
  ratio = Thousandths.from_ratio(numerator, denominator, :half_even)
    else panic("positions and speeds are far smaller than a Decimal's range")
  ratio.text()
}
