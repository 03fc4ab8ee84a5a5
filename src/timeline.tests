import ./axis { Observation }
import ./drafts { AxisDraft, CueDraft, piece }
import ./samples { sample_cue }

// Plays the sample cue. Its axes report 1 mm high, and the left one sends `trouble` at tick 15.
fn rehearse(trouble: Fault?) -> Rehearsal {
  var run = Rehearsal.new(sample_cue()), now = 0s
  loop {
    for index in 0..3 {
      if not run.axes[index].owes_answer() { continue }
      command = run.axes[index].last_command()
      observation: Observation = match trouble {
        some(fault) if index == 0 and command.tick == 15 => :fault(fault)
        else => :answer(command.tick, command.position + 1_000_000)
      }

      _ = run.review(index, [observation], now + 3ms)
    }

    now = run.wake_time() else return run
    _ = run.advance(now)
  }
}

test "a stopped cue's timeline" {
  expect render(rehearse(:reported("slack line")), 1s) == """
    time s  tick  axis    command  position mm  speed mm/s  reported mm  note
     0.000     0  left    start          0.000       0.000        1.000
     0.000     0  middle  start       2000.000       0.000     2001.000
     0.000     0  right   start          0.000       0.000        1.000
     0.000     1  left    move          10.000     100.000       11.000  cue begins
     0.000     1  middle  move        1995.000     -50.000     1996.000  cue begins
     0.000     1  right   move           2.500      25.000        3.500  cue begins
     0.900    10  left    move         550.000    1000.000      551.000
     0.900    10  middle  move        1725.000    -500.000     1726.000
     0.900    10  right   move         137.500     250.000      138.500
     1.400    15  left    move        1050.000    1000.000            -  last command
     1.400    15  middle  move        1475.000    -500.000     1476.000  last cue position
     1.400    15  right   move         262.500     250.000      263.500  last cue position
     1.403        left                                                   FAULT, killed
     1.500    16  middle  stop        1450.000    -250.000     1451.000  stop begins
     1.500    16  right   stop         280.500     180.000      281.500  stop begins
     1.600    17  middle  stop        1450.000       0.000     1451.000  stopped
     1.800    19  right   stop         295.500       0.000      296.500  stopped

    The cue was stopped.
    left faulted at 1.403 s and was killed: it reported "slack line".
    middle stopped at 1450.000 mm.
    right stopped at 295.500 mm.

    """
}

test "a completed cue's timeline ends on the targets" {
  expect render(rehearse(none), 1h).ends_with("""
     3.900    40  middle  move         500.000       0.000      501.000  on target
     3.900    40  right   move         750.000       0.000      751.000  on target

    The cue was completed.

    """)
}

test "an interval of a tick or less shows every command" {
  expect render(rehearse(none), each(0s, 100ms)).count(" move ") == 3 * 40
}

test "a simulator's message can't control the terminal" {
  expect render(rehearse(:reported("a\u{1b}[2J")), 1s).contains("\"a\u{fffd}[2J\"")
}

test "a fault needs no message" {
  expect render(rehearse(:reported("")), 1s).contains("was killed: it reported a fault.\n")
}

test "the figures can be as large as positions allow, and a piece's name can't control the terminal" {
  (low, high) = (-1_000_000.0, 1_000_000.0)
  draft = CueDraft {
    axes: [
      AxisDraft { name: "a", from_mm: low, to_mm: low, min_mm: low, max_mm: low },
      AxisDraft { name: "b", from_mm: high, to_mm: high, min_mm: high, max_mm: high },
    ],
    pieces: [piece("t\u{1b}", "a b", tolerance_mm: 1_000_000)],
  }

  var run = Rehearsal.new(draft.read())
  _ = run.review(0, [:answer(0, 1_000_000_000_000)], 0s)
  _ = run.review(1, [:answer(0, -1_000_000_000_000)], 0s)
  timeline = render(run, 1s)
  expect not timeline.contains("\u{1b}") and timeline.ends_with("""
    b was at most 2000000.000 mm from its commands, at tick 0, and last reported -1000000.000 mm.
    t\u{fffd} was at most 4000000.000 mm out of line, at tick 0.

    """)
}
