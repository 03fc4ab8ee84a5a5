// The lines that pass between the runner and a simulator. README.md describes them.
import ./motion { Position }
import ./units { Millimeters }

// `start` places an axis before the cue, `move` is a cue position, and `stop` is a position on a
// stop profile.
pub type Kind = start | move | stop

pub data Command { kind: Kind, tick: Size, position: Position }

pub type Reply = at(tick: Size, position: Position) | fault(Text)

pub fn Command.line(self) -> Text { "{@kind.name} {@tick} {units.millimeters(@position)}\n" }

pub fn Reply.line(self) -> Text {
  match self {
    :at(tick, position) => "at {tick} {units.millimeters(position)}\n"
    :fault(message) => "fault {message}\n"
  }
}

pub fn parse_command(line: [u8]) -> Command? {
  [kind, tick, position] = (try line.utf8()).words().list() else return none
  Command {
    kind: try Kind.from_name(kind),
    tick: try parse_tick(tick),
    position: try parse_position(position),
  }
}

pub fn parse_reply(line: [u8]) -> Reply? {
  text = line.utf8_lossy()
  match text.words().list() {
    ["at", tick, position] => :at(try parse_tick(tick), try parse_position(position))
    ["fault", ..] => :fault(text.trim().trim_prefix("fault").trim())
    else => none
  }
}

fn parse_tick(text: Str) -> Size? { Size.of(try text.to_int()) }

// A simulator that works in floats may print an exponent or more than six places. A float has
// enough digits to keep every position exact.
fn parse_position(text: Str) -> Position? {
  rounded = try Millimeters.from_float(try text.to_float(), :half_even)
  Position.of(rounded.units)
}
