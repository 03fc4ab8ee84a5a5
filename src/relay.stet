// Carries the simulators' logging to standard error, through a pipe that's always being read.
//
// The relay is a process of its own. If the runner read that pipe, suspending it would hold up the
// simulators, and if it wrote to a terminal under `stty tostop`, that could suspend it.
import cores
import exec
import io
import net { ConnId }
import sockets { SignalQueue }
import tasks { Notify }

// README.md gives this limit, which the simulators share.
const max_kept_bytes = 8 << 20

pub data CannotRelay { reason: Text }

// Gives `run` the pipe for its simulators to log to. Once it has ended, and they're gone, this
// waits until the logging has been written, or until a new signal comes.
pub fn with_relay<R: Owned, E>(signals: SignalQueue, run: fn(ConnId) -> R fails E) -> R {
  (process, log) = start()
  result = run(log.id()) catch e {
    finish(process, log, signals)
    fail e
  }

  finish(process, log, signals)
  result
}

fn start() -> (exec.Child, net.Conn) {
  (source, log) = match Exec.pipe() {
    :ok(source, log) => (source, log)
    :failed(cause) => fail CannotRelay { reason: "{cause}" }
  }

  // In a session of its own, it gets none of the terminal's signals.
  options = exec.Start { input: :conn(source.id()), error: :inherit, group: :new_session }
  match exec.start(exec.any_program("/proc/self/exe", ["relay"]), options) {
    :started(process) => (process, log)
    :not_runnable => fail CannotRelay { reason: "it isn't a program" }
    :failed(cause) => fail CannotRelay { reason: "{cause}" }
  }
}

fn finish(process: exec.Child, log: net.Conn, signals: SignalQueue) {
  Net.close(log)
  while signals.next(wait: 0s) is not none {}
  _ = tasks.race(() => exec.wait_for_end(process), () => signals.next())
}

// What has been read and is yet to be written, and how many bytes after that were dropped.
type Backlog {
  limit: Size,
  changed: Notify,
  kept: List<u8> = [],
  dropped: Int = 0,
  is_closed: Bool = false,
}
  claim @kept.size <= @limit

locked port Logs = Backlog { add, close, take_all }

fn Backlog.add(edit self, bytes: [u8]) {
  fitting = bytes.first_items(@limit - @kept.size)
  @kept.extend(fitting)
  @dropped += bytes.size - fitting.size
  @changed.wake_all()
}

fn Backlog.close(edit self) {
  @is_closed = true
  @changed.wake_all()
}

// Returns none if there's nothing to write yet, and no bytes if there never will be.
fn Backlog.take_all(edit self) -> List<u8>? {
  if @kept.is_empty() and not @is_closed { return none }
  var bytes = replace(edit @kept, [])
  if @dropped > 0 {
    lost = replace(edit @dropped, 0).with_noun("byte", "bytes")
    bytes.extend("\ncue-runner: dropped {lost} of logging, since standard error fell behind\n")
  }

  bytes
}

// What the relay's process runs. It copies its input to standard error, until the input ends.
pub fn serve() {
  changed = Notify.new()
  with Logs = Backlog { limit: max_kept_bytes, changed } {
    // A write to a file blocks its whole thread while the disk doesn't answer.
    cores.each(2, core => if core == 0 { read_logs() } else { write_logs(changed) })
  }
}

fn read_logs() {
  while io.read_stdin_chunk() is some(bytes) { Logs.add(bytes) }
  Logs.close()
}

// It carries on after a failed write, or the simulators would be left with a broken pipe.
fn write_logs(changed: Notify) {
  while changed.wait_for_item(() => Logs.take_all()) is :ok(bytes) and not bytes.is_empty() {
    _ = Stderr.write(bytes)
  }
}
