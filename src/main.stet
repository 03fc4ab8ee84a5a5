// cue-runner simulate [--fault-at TICK] [--silent-at TICK]
import cli
import io
import ./built_in

// Rehearses a cue in which several axes travel together.
type Action =
  | simulate(built_in.Options)  // act as one axis's simulator

Action is cli.Cli

fn main() -> u8 {
  action = cli.read<Action>("cue-runner") catch e { return cli.report(e) }
  match action {
    :simulate(options) => {
      built_in.serve(options) catch e { return io.report(3, "cue-runner simulate: {e}") }
      0
    }
  }
}
