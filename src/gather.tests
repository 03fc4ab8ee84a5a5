type Recorder { writes: List<List<u8>> = [] }

Recorder is Stderr {
  fn write(edit self, bytes: [u8]) -> Stderr.write {
    @writes.push(bytes)
    :done
  }
}

with Stderr = Recorder {}

type Length = Int where 1 <= it <= 9000

// Logs lines of these lengths, in reads of these sizes and then one that takes the rest.
fn check_lines(lengths: [Length], reads: [Length]) {
  log = lengths.map(length => "x".repeat(length - 1) + "\n").join("") + "last words"
  var unread: [u8] = log.bytes, unwritten = List<u8>()
  for size in reads {
    chunk = unread.first_items(size)
    unwritten.extend(chunk)
    unread = unread[chunk.size..]
    write_pieces(edit unwritten, is_cut: not unread.is_empty())
    expect unwritten.size < 4096 and not unwritten.has('\n')
  }

  unwritten.extend(unread)
  write_pieces(edit unwritten, is_cut: false)

  // Another gatherer's bytes could come after any write, or inside one of over 4,096 bytes.
  var written = List<u8>(), gaps = List<Int>()
  for write in Stderr.writes {
    expect write.size <= 4096
    written.extend(write)
    gaps.push(written.size)
  }

  expect written == log.bytes
  var start = 0
  for length in lengths {
    expect length > 4096 or not gaps.any(gap => start < gap < start + length)
    start += length
  }
}

test "wherever reads end, logging is copied whole, and each short line is inside one atomic write" (
  lengths: List<Length>,
  reads: List<Length>,
) {
  check_lines(lengths, reads)
}

test "a line of up to 4,096 bytes, with its line ending, counts as short" {
  check_lines(
    [each<Length>(1, 4096), each<Length>(4095, 4096, 4097), 2],
    [each<Length>(1, 4095, 4096, 4097)],
  )
}
