// The simulator for an axis that names no program. It follows every command exactly, until the tick
// at which it was told to fail.
import cli
import io
import ./motion { Position }
import ./protocol { Command, Reply }

pub data Options {
  fault_at: Size?,   // report a fault at this tick
  silent_at: Size?,  // stop answering at this tick
  jam_at: Size?,     // keep reporting the same position after this tick
}

Options is cli.Cli {
  fault_at as "--fault-at TICK", silent_at as "--silent-at TICK", jam_at as "--jam-at TICK"
}

// `position` is where the axis is, or none before its first command.
fn Options.answer(self, command: Command, edit position: Position?) -> Reply? {
  if @silent_at is some(tick) and command.tick >= tick { return none }
  if @fault_at is some(tick) and command.tick >= tick { return :fault("rehearsed fault") }
  if @jam_at is some(tick) and command.tick > tick and position is some(stuck) {
    return :at(command.tick, stuck)
  }

  position = command.position
  :at(command.tick, command.position)
}

// Answers the commands on standard input until it ends.
pub fn serve(options: Options) {
  var position: Position? = none
  io.each_stdin_line(line => {
    reply: Reply? = match protocol.parse_command(line) {
      some(command) => options.answer(command, edit position)
      none => :fault("unreadable command")
    }

    if reply is some(answer) { io.write_stdout(answer.line()) }
  })
}
