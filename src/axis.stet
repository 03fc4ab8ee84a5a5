// What the runner knows of one axis: what it was sent, what it answered, and whether it has
// faulted. Times are counted from the start of the rehearsal.
import ./changes { new_answers_come_from }
import ./cue { AxisPlan, can_follow, is_on_cue }
import ./motion { Deviation, Motion, Position, Speed, braked }
import ./pace { Pace, is_safe_pace }
import ./profile { Profile }
import ./protocol { Command, Kind }
import ./stop { Stop, a_safe_pace_can_finish, can_finish, wanted_step }

pub type Fault =
  | reported(message: Text)
  | silent(window: Duration)
  | exited(how: Text)
  | unreadable(line: Text)
  | line_too_long
  | unexpected_answer(tick: Size)
  | strayed(command: Command, position: Position)

// Something that a simulator said or did. Only the runner can find that an axis has strayed.
pub type Observation = answer(tick: Size, position: Position) | fault(HeardFault)
pub type HeardFault = Fault where it is not :strayed(_, _)

pub data Sent { command: Command, speed: Speed, at: Duration }
pub data Failure { fault: Fault, at: Duration }

pub type Axis {
  pub readonly plan: AxisPlan,
  pub readonly startup_window: Duration,
  pub readonly motion: Motion,
  pub readonly sent: List<Sent>,
  // The position that it reported for each command that it has answered, in order.
  pub readonly answers: List<Position> = [],
  pub readonly failure: Failure? = none,
  // This is none until its stop begins, and in a stop at its own limit.
  pub readonly stop: Stop? = none,
}
  claim @sent.size >= 1 and @answers.size <= @sent.size
  claim @motion.limits == @plan.start.limits

  // It has had one command for each tick, from rest to where it is now, and each was safe.
  claim every tick, entry in @sent { entry.command.tick == tick }
  claim @sent[0].speed == 0
  claim every tick in 1..@sent.size {
    is_safe_step(@sent[tick - 1], @sent[tick], @plan.start.limits.deceleration, @stop)
  }

  claim @sent[@sent.size - 1].command.position == @motion.position
  claim @sent[@sent.size - 1].speed == @motion.speed

  // A stop's pace counts from its last cue tick, and keeps the limits to the end.
  claim if @stop is some(stop) {
    has_begun(stop, @sent) and can_finish(stop, @motion, @sent.size - 1)
  }

  // It's faulted for straying just when an answer was beyond its tolerance, and that was its last.
  claim is_judged(@answers, @sent, @plan.tolerance, @failure?.fault)

pub spec fn is_within(tolerance: Deviation?, position: Int, wanted: Int) -> Bool {
  if tolerance is some(most) { wanted - most <= position <= wanted + most }
}

spec fn is_judged(answers: [Position], sent: [Sent], tolerance: Deviation?, fault: Fault?) -> Bool {
  last = answers.size - 1
  has_strayed = fault is some(:strayed(_, _))
  answers.size <= sent.size
    and (every tick, answer in answers {
      is_within(tolerance, answer, sent[tick].command.position)
        == not (has_strayed and tick == last)
    })
    and if fault is some(:strayed(command, position)) {
      last >= 0 and command == sent[last].command and position == answers[last]
    }
}

spec fn has_begun(stop: Stop, sent: [Sent]) -> Bool {
  stop.tick + 1 < sent.size
    and sent[stop.tick].speed == stop.from.speed
    and sent[stop.tick].command.position == stop.from.position
    and sent[stop.tick].command.kind is not :stop
    and sent[stop.tick + 1].command.kind is :stop
    and sent[sent.size - 1].command.kind is :stop
}

// How far a stop command moves an axis that's at `position`, and moved by `speed` on the tick
// before.
pub spec fn stop_step(stop: Stop?, tick: Int, position: Int, speed: Int, deceleration: Int) -> Int {
  if stop is some(paced) and tick > paced.tick {
    wanted_step(paced, tick, position)
  } else {
    braked(speed, deceleration)
  }
}

spec fn is_safe_step(previous: Sent, next: Sent, deceleration: Int, stop: Stop?) -> Bool {
  next.speed == next.command.position - previous.command.position
    and (next.speed - previous.speed).abs() <= deceleration
    and match next.command.kind {
      :start => false
      :move => previous.command.kind is not :stop
      :stop => next.speed == stop_step(
        stop, next.command.tick, previous.command.position, previous.speed, deceleration,
      ) and min(previous.speed, 0) <= next.speed <= max(previous.speed, 0)
    }
}

// Its first command, which is taken to be sent at time zero, puts it at its starting position.
pub fn Axis.new(plan: AxisPlan, startup_window: Duration) -> Axis {
  command = Command { kind: :start, tick: 0, position: plan.start.position }
  Axis { plan, startup_window, motion: plan.start, sent: [Sent { command, speed: 0, at: 0s }] }
}

pub fn Axis.last_command(self) -> Command { @sent[@sent.size - 1].command }
pub fn Axis.is_faulted(self) -> Bool { @failure is not none }
pub fn Axis.is_ready(self) -> Bool { not @answers.is_empty() }
pub fn Axis.owes_answer(self) -> Bool { @answers.size < @sent.size }

// Whether its next stop command would be its first.
pub fn Axis.awaits_stop(self) -> Bool { not @is_faulted() and @last_command().kind is not :stop }

// An axis that was already at rest still gets one stop command, so that it knows of the stop.
pub fn Axis.is_stopped(self) -> Bool { @last_command().kind is :stop and @motion.speed == 0 }

// Its answer to a tick, less the command of that same tick.
pub fn Axis.following_error(self, tick: Size) -> Int {
  require tick < @answers.size

  @answers[tick] - @sent[tick].command.position
}

// Returns none unless the tick was a `start` or a `move`, and has been answered.
pub fn Axis.cue_offset(self, tick: Size) -> Int? {
  if tick >= @answers.size or @sent[tick].command.kind is :stop { return none }
  @following_error(tick)
}

fn Axis.window(self) -> Duration {
  if @is_ready() { @plan.silence_window } else { @startup_window }
}

// When the axis counts as silent, unless it answers. The window runs from its oldest unanswered
// command, so one that falls further and further behind is caught too.
pub fn Axis.deadline(self) -> Duration? {
  if @is_faulted() or not @owes_answer() { return none }
  @sent[@answers.size].at + @window()
}

// Whether a command has gone unanswered for its whole window, without the axis being faulted.
pub spec fn is_overdue(axis: Axis, now: Duration) -> Bool {
  window = if axis.answers.size == 0 { axis.startup_window } else { axis.plan.silence_window }
  axis.failure is none
    and axis.sent.get(axis.answers.size) is some(oldest)
    and now >= oldest.at + window
}

pub spec fn has_fault(observations: [Observation]) -> Bool {
  any observation in observations { observation is :fault(_) }
}

pub spec fn has_answer(observations: [Observation], tick: Int, position: Int) -> Bool {
  any observation in observations {
    observation is :answer(answered, at) and answered == tick and at == position
  }
}

// Whether `answers` has every answer that's in `observations`.
pub spec fn has_kept(answers: [Position], observations: [Observation]) -> Bool {
  every observation in observations {
    if observation is :answer(tick, position) { tick < answers.size and answers[tick] == position }
  }
}

// Takes in all that was heard from the axis up to `now`, and returns true if that faults it.
pub fn Axis.review(edit self, observations: [Observation], now: Duration) -> Bool {
  claim result == (@is_faulted() and not (old self).is_faulted())
  claim if (old self).is_faulted() { self == old self }
  claim @plan == old @plan and @motion == old @motion and @sent == old @sent and @stop == old @stop

  // No fault is overlooked, and nor is a command that has waited for the whole window.
  claim if has_fault(observations) { @failure is not none }
  claim not is_overdue(self, now)

  // A command only counts as answered if the axis answered that very tick. What's kept is what it
  // said, and no answer is dropped unless it has faulted.
  claim new_answers_come_from(observations, old @answers, @answers)
  claim @is_faulted() or has_kept(@answers, observations)

  if @is_faulted() { return false }
  if first_fault(edit @answers, @sent, @plan.tolerance, observations) is some(fault) {
    @failure = Failure { fault, at: now }
  } else if @silence(now) is some(fault) {
    @failure = Failure { fault, at: now }
  }

  @is_faulted()
}

// Records the answers up to the first fault, including one that's beyond the tolerance.
fn first_fault(
  edit answers: List<Position>,
  sent: [Sent],
  tolerance: Deviation?,
  observations: [Observation],
) -> Fault? {
  for observation in observations {
    match observation {
      :answer(tick, position) if tick == answers.size and sent.get(tick) is some(entry) => {
        answers.push(position)
        if tolerance is some(most) and (position - entry.command.position).abs() > most {
          return :strayed(entry.command, position)
        }
      }
      :answer(tick, _) => return :unexpected_answer(tick)
      :fault(fault) => return fault
    }
  }

  none
}

fn Axis.silence(self, now: Duration) -> Fault? {
  if now >= try @deadline() { :silent(@window()) } else { none }
}

// Returns the command for this tick of the cue.
pub fn Axis.follow(edit self, shape: Profile, tick: Size, now: Duration) -> Command {
  proved require tick == @sent.size and @last_command().kind is not :stop
  proved require tick <= shape.ticks
    and can_follow(@plan, shape)
    and is_on_cue(@motion, @plan, shape, tick - 1)

  // The panic below can't happen. It would end the runner, and so halt every axis abruptly.
  claim Motion.move_to never failed
  claim is_on_cue(@motion, @plan, shape, tick)

  @motion.move_to(@plan.position(shape, tick)) catch _ {
    panic("every tick was tried when the cue was read")
  }

  record(edit @sent, @motion, :move, tick, now)
}

// Returns the command for this tick of a stop. Only a stop's first tick is given a `pace`, and
// without one, the axis brakes at its own limit.
pub fn Axis.brake(edit self, tick: Size, now: Duration, pace: Pace? = none) -> Command {
  proved require tick == @sent.size and not @is_stopped()
  proved require if pace is some(chosen) { @awaits_stop() and is_safe_pace(chosen, @motion) }

  if pace is some(chosen) {
    stop = Stop { pace: chosen, tick: tick - 1, from: @motion }

    // Axis's claim that the stop can be finished starts here, and `slow` keeps it.
    proof a_safe_pace_can_finish(stop)
    @stop = stop
  }

  match @stop {
    none => @motion.brake()
    some(stop) => stop.slow(edit @motion, tick)
  }

  record(edit @sent, @motion, :stop, tick, now)
}

fn record(edit sent: List<Sent>, motion: Motion, kind: Kind, tick: Size, now: Duration) -> Command {
  command = Command { kind, tick, position: motion.position }
  sent.push(Sent { command, speed: motion.speed, at: now })
  command
}

// Notes when the latest command was written, which is when its window begins.
pub fn Axis.mark_written(edit self, now: Duration) { @sent[@sent.size - 1].at = now }
