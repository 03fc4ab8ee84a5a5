// Carries the simulators' logging to standard error, through pipes that are always being read.
//
// The relay is a process of its own. If the runner read that pipe, suspending it would hold up the
// simulators, and if it wrote to a terminal under `stty tostop`, that could suspend it.
//
// Each simulator has a pipe to itself, since whatever one does to a pipe, such as making it
// non-blocking, affects all who share it. Gatherers copy those pipes into the relay's.
import cores
import exec
import io
import net { Conn }
import sockets { SignalQueue }
import tasks { Notify }

// README.md gives this limit, which the simulators share.
const max_kept_bytes = 8 << 20

// The most `extra_fds` that a process can be started with.
const pipes_per_gatherer = 64

pub data CannotRelay { reason: Text }

// Gives `run` a pipe for each of `count` simulators to log to. Once it has ended, and they're gone,
// this waits until the logging has been written, or until a new signal comes.
pub fn with_relay<R: Owned, E>(
  count: Size,
  signals: SignalQueue,
  run: fn(take List<Conn>) -> R fails E,
) -> R {
  (helpers, logs) = start(count)
  result = run(logs) catch e {
    finish(helpers, signals)
    fail e
  }

  finish(helpers, signals)
  result
}

// Each of these ends when its pipes have no writers left, and is killed if it's dropped sooner.
type Helpers { relay: exec.Child, gatherers: List<exec.Child> }

fn start(count: Size) -> (Helpers, List<Conn>) {
  (relay_input, to_relay) = new_pipe()
  relay = start_helper(["relay"], exec.Start { input: :conn(relay_input.id()), error: :inherit })
  var gatherers = List<exec.Child>(), logs = List<Conn>()
  while logs.size < count {
    var sources = List<Conn>()
    for _ in 0..min(count - logs.size, pipes_per_gatherer) {
      (source, log) = new_pipe()
      sources.push(source)
      logs.push(log)
    }

    gatherers.push(start_gatherer(sources, to_relay))
  }

  (Helpers { relay, gatherers }, logs)
}

fn new_pipe() -> (Conn, Conn) {
  match Exec.pipe() {
    :ok(read_end, write_end) => (read_end, write_end)
    :failed(cause) => fail CannotRelay { reason: "{cause}" }
  }
}

fn start_gatherer(sources: [Conn], to_relay: Conn) -> exec.Child {
  options = exec.Start {
    error: :conn(to_relay.id()),
    extra_fds: sources.map(source => source.id()),
  }

  descriptors = List.filled_by(sources.size, index => "{options.first_extra_fd + index}")
  start_helper(["gather"] + descriptors, options)
}

fn start_helper(arguments: [Text], streams: exec.Start) -> exec.Child {
  // In a session of its own, it gets none of the terminal's signals.
  options = exec.Start { ..streams, group: :new_session }
  match exec.start(exec.any_program("/proc/self/exe", arguments), options) {
    :started(process) => process
    :not_runnable => fail CannotRelay { reason: "it isn't a program" }
    :failed(cause) => fail CannotRelay { reason: "{cause}" }
  }
}

fn finish(helpers: Helpers, signals: SignalQueue) {
  while signals.next(wait: 0s) is not none {}
  _ = tasks.race(() => exec.wait_for_end(helpers.relay), () => signals.next())
}

// What has been read and is yet to be written, and how many bytes after that were dropped.
type Backlog {
  limit: Size,
  changed: Notify,
  kept: List<u8> = [],
  dropped: Int = 0,
  is_closed: Bool = false,
}
  claim @kept.size <= @limit

locked port Logs = Backlog { add, close, take_all }

fn Backlog.add(edit self, bytes: [u8]) {
  fitting = bytes.first_items(@limit - @kept.size)
  @kept.extend(fitting)
  @dropped += bytes.size - fitting.size
  @changed.wake_all()
}

fn Backlog.close(edit self) {
  @is_closed = true
  @changed.wake_all()
}

// Returns none if there's nothing to write yet, and no bytes if there never will be.
fn Backlog.take_all(edit self) -> List<u8>? {
  if @kept.is_empty() and not @is_closed { return none }
  var bytes = replace(edit @kept, [])
  if @dropped > 0 {
    lost = replace(edit @dropped, 0).with_noun("byte", "bytes")
    bytes.extend("\ncue-runner: dropped {lost} of logging, since standard error fell behind\n")
  }

  bytes
}

// What the relay's process runs. It copies its input to standard error, until the input ends.
pub fn serve() {
  changed = Notify.new()
  with Logs = Backlog { limit: max_kept_bytes, changed } {
    // A write to a file blocks its whole thread while the disk doesn't answer.
    cores.each(2, core => if core == 0 { read_logs() } else { write_logs(changed) })
  }
}

fn read_logs() {
  while io.read_stdin_chunk() is some(bytes) { Logs.add(bytes) }
  Logs.close()
}

// It carries on after a failed write, or the simulators would be left with a broken pipe.
fn write_logs(changed: Notify) {
  while changed.wait_for_item(() => Logs.take_all()) is :ok(bytes) and not bytes.is_empty() {
    _ = Stderr.write(bytes)
  }
}
