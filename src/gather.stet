// Copies what several simulators log, each to a pipe of its own, into the relay's one pipe.
import exec
import net
import system
import tasks

// The most that Linux writes to a pipe without letting another process's bytes in (PIPE_BUF).
const max_atomic_bytes = 4096

const read_bytes = 64 << 10

// What a gatherer's process runs. It copies each of `descriptors` to standard error, which is the
// relay's pipe, until they have all ended. Trouble with one of them doesn't affect the rest.
pub fn serve(descriptors: [Setting]) {
  tasks.each_index(descriptors.size, index => match Exec.inherited(descriptors[index]) {
    :ok(source) => copy_log(source)
    :failed(cause) => Log.line("cue-runner: can't read a simulator's logging: {cause}")
  })
}

fn copy_log(source: net.Conn) {
  var unwritten = List<u8>()
  while Net.read(source, edit unwritten, read_bytes) is :ok(_) {
    // A read that empties the pipe can't have ended inside a short write.
    is_cut = Net.peek(source) is :has_input
    write_pieces(edit unwritten, is_cut)

    // A simulator that never stops logging mustn't keep the others from being read.
    _ = tasks.yield_now()
  }

  write_pieces(edit unwritten, is_cut: false)
}

fn write_pieces(edit bytes: List<u8>, is_cut: Bool) {
  var written = 0
  while piece_size(bytes[written..], is_cut, max_atomic_bytes) is some(size) {
    // It carries on after a failed write, or the simulators would be left with broken pipes.
    _ = Stderr.write(bytes[written..written + size])
    written += size
  }

  bytes.remove_range(0, written)
}

// How much of `bytes` to write next, without splitting a line of up to `limit` bytes. If `is_cut`,
// more is waiting to be read, so an unfinished line is left for that.
fn piece_size(bytes: [u8], is_cut: Bool, limit: Size) -> Size? {
  if bytes.is_empty() { return none }
  if bytes.size <= limit and not is_cut { return bytes.size }
  if bytes.first_items(limit).find_last('\n') is some(at) { return at + 1 }
  if bytes.size < limit { none } else { limit }
}
