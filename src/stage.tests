// Winches for the sample cue, which run as child processes on the simulated machine. They share no
// code with the runner, and judge what they receive by the numbers in the cue file.
import io
import sim
import tasks

pub type Length = Decimal(6)

// The sample cue's soft limits, and the most that a step may differ from the one before it: the
// deceleration limit times 0.1 s squared.
data Winch { low: Length, high: Length, change: Length }

const winches = [
  Winch { low: 0, high: 3000, change: 10 },
  Winch { low: 500, high: 9000, change: 25 },
  Winch { low: -10, high: 750, change: 7 },
]

const tick_length = 100ms

pub type WinchId = Int where 0 <= it < 3
pub type Trouble = fault | silence | exit | quit | nonsense | flood | repeat | skip | slow_down

// What a winch does once its input has ended. Unless that's to crash, it may then linger for good.
pub type Deed = nothing | grumble | fault | nonsense | answer | mumble | flood | crash
pub type Hundredths = Int where 0 <= it <= 120
pub data Parting { deed: Deed = :nothing, after: Hundredths = 0, lingers: Bool = false }

pub data Received { verb: Text, position: Length, step: Length, at: MonotonicTime }

pub shared port Stage = Rig {
  plan_trouble,
  trouble,
  plan_slip,
  slip,
  plan_parting,
  parting,
  linger,
  lingered,
  plan_hold_up,
  awaits_hold_up,
  read_clock,
  receive,
  received,
  come_to_rest,
  see_output,
  output,
}

pub type Rig {
  troubles: Map<(Int, Int), Trouble> = Map(),
  slips: Map<(Int, Int), Length> = Map(),
  partings: [Parting; 3] = [Parting {}; 3],
  lingerings: [Int; 3] = [0; 3],
  commands: [List<Received>; 3] = [[], [], []],
  printed: Text = "",
  readings_before_hold_up: Int? = none,
}

pub fn new_rig() -> Rig { Rig {} }

fn Rig.plan_trouble(edit self, winch: WinchId, tick: Int, trouble: Trouble) {
  @troubles[(winch, tick)] = trouble
}

fn Rig.trouble(self, winch: WinchId, tick: Int) -> Trouble? { @troubles.get((winch, tick)) }

// A winch that slips at a tick reports that much more than it was sent.
fn Rig.plan_slip(edit self, winch: WinchId, tick: Int, slip: Length) {
  @slips[(winch, tick)] = slip
}

fn Rig.slip(self, winch: WinchId, tick: Int) -> Length { @slips.get((winch, tick)) else 0 }

fn Rig.plan_parting(edit self, winch: WinchId, parting: Parting) { @partings[winch] = parting }
fn Rig.parting(self, winch: WinchId) -> Parting { @partings[winch] }

// These count the hundredths of a second that a winch has outlived its input.
fn Rig.linger(edit self, winch: WinchId) { @lingerings[winch] += 1 }
fn Rig.lingered(self, winch: WinchId) -> Int { @lingerings[winch] }

fn Rig.plan_hold_up(edit self, after_readings: Int) { @readings_before_hold_up = after_readings }

fn Rig.awaits_hold_up(self) -> Bool { @readings_before_hold_up is not none }

// Returns true if the runner is to be held up at this reading of the clock.
fn Rig.read_clock(edit self) -> Bool {
  left = @readings_before_hold_up else return false
  @readings_before_hold_up = if left > 0 { left - 1 } else { none }
  left == 0
}

fn Rig.received(self, winch: WinchId) -> List<Received> { @commands[winch] }

fn Rig.receive(
  edit self,
  winch: WinchId,
  verb: Text,
  position: Length,
  at: MonotonicTime,
) -> Length {
  step = position - (@commands[winch].last()?.position else position)
  @commands[winch].push(Received { verb, position, step, at })
  step
}

// These two mark moments, for `expect before` to put in order: a stop command has brought a winch
// to zero speed, and the runner has printed something.
fn Rig.come_to_rest(self, _winch: WinchId) {}
fn Rig.see_output(edit self, text: Str) { @printed.add(text) }

// What the runner printed, or tried to.
fn Rig.output(self) -> Text { @printed }

pub data Audience {}

pub Audience is Stdout {
  forward write, flush

  fn write_unbuffered(self, data: [u8], more_ms: Int) -> Stdout.write_unbuffered {
    Stage.see_output(data.utf8_lossy())
    Stdout.write_unbuffered(data, more_ms)
  }
}

// The runner's clock, which can freeze the runner just after it has read the time. That lasts
// longer than any of the sample cue's windows.
pub data FreezingClock {}

pub FreezingClock is Clock {
  forward now, monotonic_micros

  fn monotonic(self) -> MonotonicTime {
    time = Clock.monotonic()
    if Stage.read_clock() { sim.block_core(3s) }
    time
  }
}

// Whether every command so far has been within the soft limits and the deceleration limit, none has
// come before its tick, and no cue position has followed a stop.
pub fn is_safe() -> Bool {
  for id in 0..3 {
    var step: Length = 0, is_stopping = false
    received = Stage.received(id)
    for tick, command in received {
      if command.at < received[0].at + tick_length * (tick - 1) { return false }
      if command.position < winches[id].low or command.position > winches[id].high { return false }
      if (command.step - step).abs() > winches[id].change { return false }
      if is_stopping and command.verb != "stop" { return false }
      step = command.step
      is_stopping = command.verb == "stop"
    }
  }

  true
}

pub fn is_stopped(winch: WinchId) -> Bool {
  Stage.received(winch).last() is some(last) and last.verb == "stop" and last.step == 0
}

pub fn count(winch: WinchId, verb: Str) -> Int {
  Stage.received(winch).count(command => command.verb == verb)
}

// Whether each of a winch's commands came exactly on its tick. The first tick is set off by an
// answer, and the rest by a simulated timer, which wakes a millisecond after it's due.
pub fn kept_time(winch: WinchId) -> Bool {
  received = Stage.received(winch)
  for tick in 2..received.size {
    if received[tick].at != received[1].at + tick_length * (tick - 1) + 1ms { return false }
  }

  true
}

// The times between a winch's ticks.
pub fn pauses(winch: WinchId) -> List<Duration> {
  received = Stage.received(winch)
  List.filled_by(received.size - 2, i => received[i + 2].at - received[i + 1].at)
}

data Quit {}

pub fn winch_main() -> u8 {
  id = WinchId.of(Env.args()[0].to_int() else -1) else panic("the argument is a winch's number")
  var trouble: Trouble? = none
  io.each_stdin_line(line => {
    [verb, tick, position] =
      line.utf8_lossy().words().map(word => "{word}") else panic("a command has three words")
    place = Length.read(position) else panic("that isn't a position")
    step = Stage.receive(id, verb, place, Clock.monotonic())
    if verb == "stop" and step == 0 { Stage.come_to_rest(id) }
    number = tick.to_int() else panic("that isn't a tick")
    trouble = trouble else Stage.trouble(id, number)
    answered = if trouble == :skip { number + 1 } else { number }
    answer("at {answered} {place + Stage.slip(id, number)}\n", trouble)
  }) catch _ {
    return if trouble == :quit { 0 } else { 7 }
  }

  leave(id, Stage.parting(id)) catch _ { 9 }
}

fn leave(id: WinchId, parting: Parting) -> u8 {
  began = Clock.monotonic()
  loop {
    if Stage.lingered(id) == parting.after {
      act_out(parting.deed)
      if not parting.lingers { return 0 }
    }

    _ = tasks.sleep(began + 10ms * (Stage.lingered(id) + 1) - Clock.monotonic())
    Stage.linger(id)
  }
}

fn act_out(deed: Deed) {
  match deed {
    :nothing => {}
    :grumble => io.print_error("fault in the log")
    :fault => io.write_stdout("fault brake not set\nfault again\n")
    :nonsense => io.write_stdout("goodbye\n")
    :answer => io.write_stdout("at 99 0\n")
    :mumble => io.write_stdout("fault with no line ending")
    :flood => io.write_stdout("x".repeat(70_000))
    :crash => fail Quit {}
  }
}

fn answer(line: Str, trouble: Trouble?) {
  match trouble {
    none | some(:skip) => io.write_stdout(line)
    some(:fault) => io.write_stdout("fault slack line\n")
    some(:silence) => {}
    some(:exit | :quit) => fail Quit {}
    some(:nonsense) => io.write_stdout("hello\n")
    some(:flood) => io.write_stdout("x".repeat(70_000))
    some(:repeat) => io.write_stdout(line.repeat(2))
    some(:slow_down) => {
      _ = tasks.sleep(600ms)
      io.write_stdout(line)
    }
  }
}
