// The relay, which keeps the simulators' logging until standard error's reader takes it.
//
// The relay is a process of its own. If the runner read that pipe, suspending it would hold up the
// simulators, and if it wrote to a terminal under `stty tostop`, that could suspend it.
import cores
import io
import tasks { Notify }

// README.md gives this limit, which the simulators share.
const max_kept_bytes = 8 << 20

// What has been read and is yet to be written, and how many bytes after that were dropped.
type Backlog {
  limit: Size,
  changed: Notify,
  kept: List<u8> = [],
  dropped: Int = 0,
  is_closed: Bool = false,
}
  claim @kept.size <= @limit

locked port Logs = Backlog { add, close, take_all }

fn Backlog.add(edit self, bytes: [u8]) {
  fitting = bytes.first_items(@limit - @kept.size)
  @kept.extend(fitting)
  @dropped += bytes.size - fitting.size
  @changed.wake_all()
}

fn Backlog.close(edit self) {
  @is_closed = true
  @changed.wake_all()
}

// Returns none if there's nothing to write yet, and no bytes if there never will be.
fn Backlog.take_all(edit self) -> List<u8>? {
  if @kept.is_empty() and not @is_closed { return none }
  var bytes = replace(edit @kept, [])
  if @dropped > 0 {
    lost = replace(edit @dropped, 0).with_noun("byte", "bytes")
    bytes.extend("\ncue-runner: dropped {lost} of logging, since standard error fell behind\n")
  }

  bytes
}

// What the relay's process runs. It copies its input to standard error, until the input ends.
pub fn serve() {
  changed = Notify.new()
  with Logs = Backlog { limit: max_kept_bytes, changed } {
    // A write to a file blocks its whole thread while the disk doesn't answer.
    cores.each(2, core => if core == 0 { read_logs() } else { write_logs(changed) })
  }
}

fn read_logs() {
  while io.read_stdin_chunk() is some(bytes) { Logs.add(bytes) }
  Logs.close()
}

// It carries on after a failed write, or the simulators would be left with a broken pipe.
fn write_logs(changed: Notify) {
  while changed.wait_for_item(() => Logs.take_all()) is :ok(bytes) and not bytes.is_empty() {
    _ = Stderr.write(bytes)
  }
}
