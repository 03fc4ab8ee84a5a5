// The simulators' processes, each known by its axis's index.
import children { Children }
import exec
import net { Conn }
import streams { LineReader }
import system
import tasks
import ./axis { HeardFault, Observation }
import ./cue { AxisPlan }
import ./protocol { Command }

// No reply comes near this. It keeps a broken simulator from filling the runner's memory.
const max_line_bytes = 65_536

// The most that the runtime reads in one poll.
const pipes_per_poll = 64

pub data CannotStartSimulator { axis: Text, reason: Text }

pub type Simulators {
  processes: Children<Size>,
  readers: List<LineReader>,
  is_input_closed: Bool = false,
}
  claim every pub method { @count() == (old self).count() }

pub fn Simulators.count(self) -> Size { @readers.size }

// `logs` has a pipe for each axis, which becomes its simulator's standard error.
pub fn Simulators.start(axes: [AxisPlan], take logs: List<Conn>) -> Simulators {
  require logs.size == axes.size
  claim if succeeds { result.count() == axes.size }

  // A simulator that stops reading goes silent, and so its window bounds what's queued for it.
  var processes = Children<Size>.new(system.no_limit)
  for index, log in take logs {
    child = launch(axes[index], log)
    is_new = processes.add(index, :started(child), stop: exec.StopOptions { signal: :kill })
    if not is_new { panic("each axis has its own index") }
  }

  readers = List.filled_by(axes.size, _ => LineReader.new_fail_fast(max_line_bytes))
  Simulators { processes, readers }
}

// This uses up `log`, which can't be copied, so no other simulator can be given it.
fn launch(plan: AxisPlan, take log: Conn) -> exec.Child {
  // A simulator gets none of the runner's own streams, whose readers could block it or end it.
  claim before exec.start(_, given) {
    given.input is not :inherit and given.output is not :inherit and given.error is not :inherit
  }

  command = match plan.program {
    some(program) => exec.any_program(program, plan.arguments)
    none => exec.any_program("/proc/self/exe", ["simulate"] + plan.arguments)
  }

  // In a tree of its own, a simulator doesn't get the terminal's Ctrl-C, and killing it also kills
  // whatever it started.
  options = exec.Start { input: :pipe, output: :pipe, error: :conn(log.id()), group: :tree(0s) }
  match exec.start(command, options) {
    :started(child) => child
    :not_runnable => fail CannotStartSimulator { axis: plan.name, reason: "it isn't a program" }
    :failed(cause) => fail CannotStartSimulator { axis: plan.name, reason: "{cause}" }
  }
}

// The command is only queued, until `flush`.
pub fn Simulators.send(edit self, index: Size, command: Command) {
  // If the simulator has closed its input, the command goes unanswered, which is a fault.
  _ = @processes.send(index, command.line())
}

// Writes the commands that are queued, without waiting. Call `collect` first, since nothing is
// written while there's something to collect.
pub fn Simulators.flush(edit self) { tasks.limit_waits(0s, () => @processes.wait()) }

pub fn Simulators.kill(edit self, index: Size) { @processes.stop(index) }

// Returns when there's something to collect, or the task is canceled.
pub fn Simulators.wait(edit self) { @processes.wait() }

// Returns what each simulator has said, up to now. The last look takes in unfinished lines too.
pub fn Simulators.collect(edit self, is_last: Bool = false) -> List<List<Observation>> {
  claim result.size == @count()

  var observations = List.filled(@readers.size, List<Observation>())

  // `wait` doesn't look at the pipes while it still has events from before.
  _ = @take_events(edit observations)

  // One poll may not read every pipe. This goes on while further simulators are heard, and not
  // while there's more to read, so that one that never stops talking can't hold up the rest.
  var heard = Set<Size>()

  // A poll can be used up by pipes that have only closed. Nothing comes after the last look, so it
  // has enough polls to spare for all three of each simulator's descriptors.
  var spare_polls = if is_last { 3 * @count() / pipes_per_poll } else { 0 }
  loop {
    heard_before = heard.size
    @poll()
    heard.add_all(@take_events(edit observations))
    if heard.size > heard_before { continue }
    if spare_polls == 0 { break }
    spare_polls -= 1
  }

  if is_last {
    for index, edit reader in @readers {
      if unfinished_line(edit reader) is some(fault) { observations[index].push(:fault(fault)) }
    }
  }

  observations
}

// The system is only asked which pipes are ready during a real wait, so this is the shortest one.
// A time limit wouldn't do, since it could run out before the wait began.
fn Simulators.poll(edit self) {
  _ = tasks.race(() => @processes.wait(), () => tasks.sleep(1us))
}

// Returns the simulators that the events were from.
fn Simulators.take_events(edit self, edit observations: List<List<Observation>>) -> Set<Size> {
  var heard = Set<Size>()
  while @processes.next() is some(event) {
    match take event {
      :output(index, bytes) => {
        heard.add(index)
        observations[index].append(read_observations(edit @readers[index], bytes))
      }
      :exited(index, ending) => {
        heard.add(index)
        is_clean = @is_input_closed and ending.status is :exited(0)

        // An exit that's a fault explains an unfinished line, unless that has a message of its own.
        if unfinished_line(edit @readers[index]) is some(fault)
            and (is_clean or fault is :reported(_)) {
          observations[index].push(:fault(fault))
        }

        if not is_clean {
          observations[index].push(:fault(:exited(describe(ending.status))))
        }
      }
      :error(_, _) | :writable(_) => {}
    }
  }

  heard
}

// Returns what the whole lines say, and leaves the rest in `reader`.
fn read_observations(edit reader: LineReader, take bytes: List<u8>) -> List<Observation> {
  var observations = List<Observation>()
  loop {
    has_line = reader.next_from_buffer(edit bytes, false) catch _ {
      return observations + [:fault(:line_too_long)]
    }

    if not has_line { return observations }
    observations.push(match protocol.parse_reply(reader.line()) {
      some(:at(tick, position)) => :answer(tick, position)
      some(:fault(message)) => :fault(:reported(message))
      none => :fault(:unreadable(reader.line().utf8_lossy()))
    })
  }
}

// What's left when a simulator's output ends. It's never an answer, since it may be missing digits.
fn unfinished_line(edit reader: LineReader) -> HeardFault? {
  var no_more = List<u8>()
  has_line = reader.next_from_buffer(edit no_more, true) catch _ { return :line_too_long }
  if not has_line { return none }
  if protocol.parse_reply(reader.line()) is some(:fault(message)) { return :reported(message) }
  :unreadable(reader.line().utf8_lossy())
}

fn describe(status: exec.ExitStatus) -> Text {
  match status {
    :exited(code) => "exited with code {code}"
    :killed(signal) => "was ended by signal {signal}"
    :needs_terminal => "tried to use the terminal"
    :failed(cause) => "failed: {cause}"
    :not_runnable | :timed_out | :too_large | :canceled => "was stopped"
  }
}

// Asks the simulators to exit. From then on, doing so with code 0 isn't a fault.
pub fn Simulators.close_input(edit self) {
  @is_input_closed = true
  for index in 0..@readers.size { @processes.close(index) }
  @flush()
}

// Whether they have all exited, and there's nothing left to collect.
pub fn Simulators.are_gone(self) -> Bool { @processes.is_empty() }

// Kills those that are still running. What that makes them say is never heard.
pub fn Simulators.finish(edit self) {
  for index in 0..@readers.size { @processes.stop(index) }
  @processes.stop_all()
}
