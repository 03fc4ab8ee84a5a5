// cue-runner run CUE [--every DURATION]
// cue-runner simulate [--fault-at TICK] [--silent-at TICK] [--jam-at TICK]
// cue-runner relay
// cue-runner gather DESCRIPTOR...
import cli
import io
import sockets
import system
import ./built_in
import ./cue
import ./gather
import ./logging { CannotStartLogging }
import ./relay
import ./runner
import ./simulators { CannotStartSimulator }
import ./timeline

// Rehearses a cue in which several axes travel together.
type Action =
  | run(cue: cli.File, RunOptions)  // run a cue on its axes' simulators, and print a timeline
  | simulate(built_in.Options)  // act as one axis's simulator
  | relay  // copy input to standard error, as `run` does with logging
  | gather(descriptors: List<cli.Setting>)  // the same for several pipes, keeping short lines whole

data RunOptions {
  every: Interval = 500ms,  // the time between the timeline's rows, or 0s for every tick
}

type Interval = Duration where it >= 0s, "can't be negative"

Action is cli.Cli
RunOptions is cli.Cli { every as "--every DURATION" }

table Exit  | code: u8 {
  completed | 0
  stopped   | 1
  not_run   | 2
  io_failed | 3
}

fn complain(exit: Exit, message: Str) -> u8 {
  io.report(exit.code, "cue-runner: {system.unquoted_line(message)}")
}

fn run_cue(file: Path, interval: Duration) -> u8 {
  // The timeline comes after the stop, and the exit code is 0 only for a cue that was completed.
  claim before io.write_stdout(_) { runner.rehearse returned _ }
  claim if result == 0 {
    any runner.rehearse(_, _, _) returned run { not run.is_stopping() }
  }

  text = io.read(file) catch e { return complain(:not_run, "{e}") }
  cue = cue.read(text) catch e { return complain(:not_run, "{file.display()}: {e.message}") }
  run = sockets.receive_signals(
    [:int, :tstp, :term, :hup],
    signals => logging.with_log_pipes(
      cue.axes.size,
      signals,
      logs => runner.rehearse(cue, signals, logs),
    ),
  ) catch e {
    return complain(:not_run, match e {
      CannotStartSimulator(failed) => "can't start the simulator for {failed.axis}: {failed.reason}"
      CannotStartLogging(failed) => "can't start the relay for logging: {failed.reason}"
    })
  }

  io.write_stdout(timeline.render(run, interval)) catch e {
    return complain(:io_failed, "the timeline was lost: {e}")
  }

  if run.is_stopping() { Exit.stopped.code } else { Exit.completed.code }
}

fn main() -> u8 {
  action = cli.read<Action>("cue-runner") catch e { return cli.report(e) }
  match action {
    :run(file, options) => run_cue(file.path(), options.every)
    :simulate(options) => {
      built_in.serve(options) catch e { return complain(:io_failed, "{e}") }
      Exit.completed.code
    }
    :relay => {
      relay.serve() catch e { return complain(:io_failed, "{e}") }
      Exit.completed.code
    }
    :gather(descriptors) => {
      gather.serve(descriptors.map(descriptor => descriptor.setting()))
      Exit.completed.code
    }
  }
}
