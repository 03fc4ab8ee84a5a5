// Plays answers in any order, and compares the rehearsal and its report with a slow model. The
// model is written from the rules alone, and works in whole millimeters.
import ./axis { Observation }
import ./drafts { AxisDraft, CueDraft, PieceDraft }
import ./rehearsal { Rehearsal }
import ./timeline

const names: [Text; 4] = ["a", "b", "c", "d"]

// The cue's positions for a, b and c. Axis d goes the other way.
const outward = [0, 10, 30, 50, 70, 90, 110, 130, 150, 160, 160]

// Only a and d have tolerances of their own.
const axis_tolerance = 3
const piece_tolerance = 2

type AxisId = Int where 0 <= it < 4
type Layout = one_piece | two_pieces
type Offset = Int where -4 <= it <= 4
type Step = tick | answer(AxisId, List<Offset>) | catch_up(AxisId) | fault(AxisId) | interrupt

fn pieces_of(layout: Layout) -> List<(Text, List<Int>)> {
  match layout {
    :one_piece => [("truss", [1, 2, 0])]
    :two_pieces => [("wall", [3, 1]), ("truss", [0, 2])]
  }
}

fn rehearsal_of(layout: Layout) -> Rehearsal {
  axes = [
    AxisDraft { name: "a", tolerance_mm: F64(axis_tolerance) },
    AxisDraft { name: "b", deceleration_mm_s2: 2000 },
    AxisDraft { name: "c" },
    AxisDraft { name: "d", from_mm: 160, to_mm: 0, tolerance_mm: F64(axis_tolerance) },
  ]

  // The windows are so long that no axis goes silent.
  draft = CueDraft {
    startup_ms: 86_400_000,
    axes: axes.map(axis => AxisDraft { ..axis, silence_ms: 86_400_000 }),
    pieces: pieces_of(layout).map(((name, ids)) => {
      PieceDraft { name, axes: ids.map(id => names[id]), tolerance_mm: F64(piece_tolerance) }
    }),
  }

  Rehearsal.new(draft.read())
}

fn cue_position(id: Int, tick: Int) -> Int {
  if id == 3 { 160 - outward[tick] } else { outward[tick] }
}

type Model {
  commands: [List<Int>; 4] = [[0], [0], [0], [160]],
  kept: [List<Int>; 4] = [[], [], [], []],
  reasons: [Text?; 4] = [none, none, none, none],
  last_cue_tick: Int = 0,
  is_interrupted: Bool = false,
}

fn Model.hear(edit self, id: Int, position: Int) {
  if @reasons[id] is not none { return }
  tick = @kept[id].size
  command = @commands[id][tick]
  @kept[id].push(position)
  if id is 0 | 3 and (position - command).abs() > axis_tolerance {
    @reasons[id] = "it reported {position}.000 mm at tick {tick}, when sent to {command}.000 mm."
  }
}

fn spread(offsets: [Int]) -> Int { (offsets.max() else 0) - (offsets.min() else 0) }

fn Model.lowest_bad_tick(self, ids: [Int]) -> Int? {
  for tick in 0..=@last_cue_tick {
    offsets = ids.filter_map(id => @kept[id].get(tick).map(at => at - cue_position(id, tick)))
    if spread(offsets) > piece_tolerance { return tick }
  }

  none
}

fn Model.is_stopping(self, layout: Layout) -> Bool {
  @is_interrupted
    or @reasons.any(reason => reason is not none)
    or pieces_of(layout).any(((_, ids)) => @lowest_bad_tick(ids) is not none)
}

fn worst(sizes: [Int]) -> (Int, Int) {
  var at = 0
  for tick, size in sizes {
    if size > sizes[at] { at = tick }
  }

  (sizes[at], at)
}

fn Model.figures(self, layout: Layout) -> List<Text> {
  var lines = List<Text>()
  for id, kept in @kept {
    last = kept.last() else continue
    (size, tick) = worst(List.filled_by(kept.size, i => (kept[i] - @commands[id][i]).abs()))
    lines.push(
      "{names[id]} was at most {size}.000 mm from its commands, at tick {tick}, and last reported {last}.000 mm."
    )
  }

  for (name, ids) in pieces_of(layout) {
    // No run has this many ticks.
    (size, tick) = worst(List.filled_by(20, i => spread(ids.map(id => {
      position = @kept[id].get(i) else @kept[id].last() else cue_position(id, 0)
      position - cue_position(id, min(i, @last_cue_tick))
    }))))

    lines.push("{name} was at most {size}.000 mm out of line, at tick {tick}.")
  }

  lines
}

fn take_step(edit run: Rehearsal, edit model: Model, layout: Layout, step: Step, now: Duration) {
  match step {
    :tick => for id, command in run.advance(now) {
      next = command else continue
      expect (next.kind is :stop) == model.is_stopping(layout) and model.reasons[id] is none
      if next.kind is :move { model.last_cue_tick = next.tick }
      model.commands[id].push(next.position / 1_000_000)
    }
    :answer(id, offsets) => {
      var observations = List<Observation>()
      first = model.kept[id].size
      for tick in first..min(first + offsets.size, model.commands[id].size) {
        position = model.commands[id][tick] + offsets[tick - first]
        observations.push(:answer(tick, position * 1_000_000))
        model.hear(id, position)
      }

      _ = run.review(id, observations, now)
    }
    :catch_up(id) => take_step(edit run, edit model, layout, :answer(id, List.filled(20, 0)), now)
    :fault(id) => {
      _ = run.review(id, [:fault(:reported(""))], now)
      model.reasons[id] = model.reasons[id] else "it reported a fault."
    }
    :interrupt => {
      run.interrupt(now)
      model.is_interrupted = true
    }
  }
}

type Lead = Int where 0 <= it <= 10

test "whatever the order of the answers, the stop and the report agree with the model" (
  layout: Layout,
  lead: Lead,
  drawn: List<Step>,
) {
  // The cue gets this far ahead of its answers, and after the drawn steps it's played to its end.
  everyone: List<Step> = [:catch_up(0), :catch_up(1), :catch_up(2), :catch_up(3)]
  var steps = if lead == 0 { drawn } else { everyone + List<Step>.filled(lead, :tick) + drawn }
  for _ in 0..12 { steps.append(everyone + [:tick]) }

  var run = rehearsal_of(layout), model = Model {}, found_at = Map<Text, Duration>()
  for index, step in steps {
    take_step(edit run, edit model, layout, step, 100ms * index)
    expect run.is_stopping() == model.is_stopping(layout)
    for place, (name, ids) in pieces_of(layout) {
      expect run.pieces[place].misalignment == model.lowest_bad_tick(ids).map(tick => {
        Misalignment { tick, at: found_at.get_or_insert(name, 100ms * index) }
      })
    }
  }

  expect run.wake_time() is none
  lines = timeline.render(run, 1h).lines().map(line => "{line}")
  expect lines.filter(line => line.contains(" was at most ")) == model.figures(layout)
  expect lines.count(line => line.ends_with("OUT OF LINE")) == found_at.size
  expect lines.filter(line => line.contains(" went out ")) == pieces_of(layout).filter_map(
    ((name, ids)) => model.lowest_bad_tick(ids)
      .map(tick => "{name} went out of line at tick {tick}.")
  )

  for id, name in names {
    line = lines.first_where(line => line.starts_with("{name} faulted at"))
    expect line.map(text => text.cut_text("was killed: ").1 else "") == model.reasons[id]
  }
}
