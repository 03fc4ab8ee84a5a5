// Starts the pipes and helper processes that carry the simulators' logging to standard error.
//
// Each simulator has a pipe to itself, since whatever one does to a pipe, such as making it
// non-blocking, affects all who share it. Gatherers (src/gather.stet) copy those pipes into the
// relay's (src/relay.stet), so all of them are always being read.
import exec
import net { Conn }
import sockets { SignalQueue }
import tasks

// The most `extra_fds` that a process can be started with.
const pipes_per_gatherer = 64

pub data CannotStartLogging { reason: Text }

// Gives `run` a pipe for each of `count` simulators to log to. Once it has ended, and they're gone,
// this waits until the logging has been written, or until a new signal comes.
pub fn with_log_pipes<R: Owned, E>(
  count: Size,
  signals: SignalQueue,
  run: fn(take List<Conn>) -> R fails E,
) -> R {
  (helpers, logs) = start(count)
  result = run(logs) catch e {
    finish(helpers, signals)
    fail e
  }

  finish(helpers, signals)
  result
}

// Each of these ends when its pipes have no writers left, and is killed if it's dropped sooner.
type Helpers { relay: exec.Child, gatherers: List<exec.Child> }

fn start(count: Size) -> (Helpers, List<Conn>) {
  (relay_input, to_relay) = new_pipe()
  relay = start_helper(["relay"], exec.Start { input: :conn(relay_input.id()), error: :inherit })
  var gatherers = List<exec.Child>(), logs = List<Conn>()
  while logs.size < count {
    var sources = List<Conn>()
    for _ in 0..min(count - logs.size, pipes_per_gatherer) {
      (source, log) = new_pipe()
      sources.push(source)
      logs.push(log)
    }

    gatherers.push(start_gatherer(sources, to_relay))
  }

  (Helpers { relay, gatherers }, logs)
}

fn new_pipe() -> (Conn, Conn) {
  match Exec.pipe() {
    :ok(read_end, write_end) => (read_end, write_end)
    :failed(cause) => fail CannotStartLogging { reason: "{cause}" }
  }
}

fn start_gatherer(sources: [Conn], to_relay: Conn) -> exec.Child {
  options = exec.Start {
    error: :conn(to_relay.id()),
    extra_fds: sources.map(source => source.id()),
  }

  descriptors = List.filled_by(sources.size, index => "{options.first_extra_fd + index}")
  start_helper(["gather"] + descriptors, options)
}

fn start_helper(arguments: [Text], streams: exec.Start) -> exec.Child {
  // In a session of its own, it gets none of the terminal's signals.
  options = exec.Start { ..streams, group: :new_session }
  match exec.start(exec.any_program("/proc/self/exe", arguments), options) {
    :started(process) => process
    :not_runnable => fail CannotStartLogging { reason: "it isn't a program" }
    :failed(cause) => fail CannotStartLogging { reason: "{cause}" }
  }
}

fn finish(helpers: Helpers, signals: SignalQueue) {
  while signals.next(wait: 0s) is not none {}
  _ = tasks.race(() => exec.wait_for_end(helpers.relay), () => signals.next())
}
