// The simulator for an axis that names no program. It follows every command exactly, until the tick
// at which it was told to fail.
import cli
import io
import ./protocol { Command, Reply }

pub data Options {
  fault_at: Size?,   // report a fault at this tick
  silent_at: Size?,  // stop answering at this tick
}

Options is cli.Cli {
  fault_at as "--fault-at TICK", silent_at as "--silent-at TICK"
}

fn Options.answer(self, command: Command) -> Reply? {
  if @silent_at is some(tick) and command.tick >= tick { return none }
  if @fault_at is some(tick) and command.tick >= tick { return :fault("rehearsed fault") }
  :at(command.tick, command.position)
}

// Answers the commands on standard input until it ends.
pub fn serve(options: Options) {
  io.each_stdin_line(line => {
    reply: Reply? = match protocol.parse_command(line) {
      some(command) => options.answer(command)
      none => :fault("unreadable command")
    }

    if reply is some(answer) { io.write_stdout(answer.line()) }
  })
}
