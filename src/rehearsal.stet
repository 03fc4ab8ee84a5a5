// Decides what every axis is sent on each tick. It uses no ports, so it's told the time.
import ./axis { Axis, Observation, has_fault, has_kept, is_overdue, stop_step }
import ./changes { axis_differs_only_by_replies, new_answers_come_from, no_axis_has_answered }
import ./cue { Cue, can_follow, is_on_cue }
import ./motion { Motion }
import ./pace { Pace, are_nearest, are_safe, follow_one_stop, is_safe_pace, keep_together }
import ./piece { Piece, is_reviewed, matches_answers, new_answers_are_enough, only_answers_matter }
import ./profile { Profile, Ticks }
import ./protocol { Command }

pub type Rehearsal {
  pub readonly profile: Profile,
  pub readonly tick_length: Duration,
  pub readonly stop_ticks: Ticks?,
  pub readonly axes: List<Axis>,
  pub readonly pieces: List<Piece>,
  pub readonly interrupted_at: Duration? = none,
  tick: Size = 0,
  next_tick_at: Duration = 0s,
}
  claim @tick_length > 0s

  // Every axis has had every tick, until it faulted or its stop was over.
  claim every axis in @axes {
    axis.sent.size == @tick + 1
      or (axis.sent.size <= @tick and (axis.is_faulted() or axis.is_stopped()))
  }

  // Until the cue is called off, they're all at the same tick of it.
  claim is_called_off(@interrupted_at, @axes, @pieces) or every axis in @axes {
    axis.last_command().kind is not :stop and is_on_cue(axis.motion, axis.plan, @profile, @tick)
  }

  claim every axis in @axes { can_follow(axis.plan, @profile) }

  // Every command but a stop is the cue's own position for its tick.
  claim every axis in @axes { has_followed(axis, @profile) }

  // Without `stop_ms`, every stop is at the axis's own limit.
  claim @stop_ticks is not none or every axis in @axes { axis.stop is none }

  // A piece is out of line just when the answers so far show it, whatever order they came in.
  claim every piece in @pieces { matches_answers(piece, @axes) }

  // Nothing brings a tick forward.
  claim every pub method {
    @next_tick_at >= old @next_tick_at and @tick_length == old @tick_length
  }

spec fn has_followed(axis: Axis, shape: Profile) -> Bool {
  every tick, entry in axis.sent {
    if entry.command.kind is :stop {
      axis.last_command().kind is :stop
    } else {
      tick <= shape.ticks and entry.command.position == axis.plan.position(shape, tick)
    }
  }
}

spec fn is_called_off(interrupted_at: Duration?, axes: [Axis], pieces: [Piece]) -> Bool {
  interrupted_at is not none
    or (any axis in axes { axis.failure is not none })
    or any piece in pieces { piece.misalignment is not none }
}

pub fn Rehearsal.new(cue: Cue) -> Rehearsal {
  claim result.tick_length == 1ms * cue.tick_ms and result.stop_ticks == cue.stop_ticks

  Rehearsal {
    profile: cue.profile,
    tick_length: Duration.from_ms(cue.tick_ms),
    stop_ticks: cue.stop_ticks,
    axes: cue.axes.map(plan => Axis.new(plan, cue.startup_window)),
    pieces: cue.pieces.map(rigging => Piece.new(rigging)),
  }
}

pub fn Rehearsal.is_stopping(self) -> Bool {
  claim result == is_called_off(@interrupted_at, @axes, @pieces)

  @interrupted_at is not none
    or @axes.any(axis => axis.is_faulted())
    or @pieces.any(piece => piece.is_out_of_line())
}

// Stops every axis, at the operator's request.
pub fn Rehearsal.interrupt(edit self, now: Duration) {
  claim @is_stopping() and @axes == old @axes and @next_tick_at == old @next_tick_at

  if @interrupted_at is none { @interrupted_at = now }
}

// Takes in what was heard from one axis. Returns true if it has just faulted, and has to be killed.
pub fn Rehearsal.review(
  edit self,
  index: Size,
  observations: [Observation],
  now: Duration,
) -> Bool {
  require index < @axes.size

  // The caller is told of just the new faults, and none of them lets the cue go on.
  claim result == (@axes[index].is_faulted() and not (old @axes)[index].is_faulted())
  claim every i, was in old @axes {
    i < @axes.size and @axes[i].is_faulted() == (was.is_faulted() or (i == index and result))
  }

  claim if result or (old self).is_stopping() { @is_stopping() }

  // No fault is overlooked, and nor is silence.
  claim if has_fault(observations) { @axes[index].failure is not none }
  claim not is_overdue(@axes[index], now)

  // What's recorded is what the axis said, and all that it said, until it faults.
  claim new_answers_come_from(observations, (old @axes)[index].answers, @axes[index].answers)
  claim @axes[index].is_faulted() or has_kept(@axes[index].answers, observations)
  claim if (old @axes)[index].is_faulted() { @axes[index].answers == (old @axes)[index].answers }

  // Nothing else about it changes, and nor does any other axis, or when the next tick is due.
  claim @axes.size == old @axes.size and @next_tick_at == old @next_tick_at
  claim axis_differs_only_by_replies((old @axes)[index], @axes[index])
  claim every i in 0..@axes.size {
    if i != index { @axes[i] == (old @axes)[i] }
  }

  // A piece may go out of line, but it keeps its axes and its tolerance.
  claim @pieces.size == old @pieces.size
  claim every i, piece in @pieces { piece.rigging == (old @pieces)[i].rigging }

  answered = @axes[index].answers.size
  has_faulted = @axes[index].review(observations, now)
  if @axes[index].answers.size > answered {
    for edit piece in @pieces { piece.review(@axes, index, answered, now) }
  }

  prove every i, piece in @pieces { is_reviewed((old @pieces)[i], piece, @axes, index, answered) }
  prove every i in 0..@pieces.size { matches_answers(@pieces[i], @axes) } by {
    new_answers_are_enough((old @pieces)[i], @pieces[i], old @axes, @axes, index)
  }

  has_faulted
}

fn Rehearsal.has_commands_left(self) -> Bool {
  if @is_stopping() { @axes.any(needs_braking) } else { @tick < @profile.ticks }
}

fn needs_braking(axis: Axis) -> Bool { not axis.is_faulted() and not axis.is_stopped() }

// Returns none while a simulator is still starting up, and once there's nothing more to send.
fn Rehearsal.next_tick(self) -> Duration? {
  are_ready = @axes.all(axis => axis.is_faulted() or axis.is_ready())
  if are_ready and @has_commands_left() { @next_tick_at } else { none }
}

// Whether an axis has a command coming: the rest of the cue, or of a stop that ends at zero speed.
// That's only so once every simulator has answered its first command, or has faulted.
spec fn is_owed_command(run: Rehearsal, axis: Axis) -> Bool {
  have_started = every other in run.axes { other.failure is not none or other.answers.size > 0 }
  has_stopped = axis.last_command().kind is :stop and axis.motion.speed == 0
  have_started
    and axis.failure is none
    and if run.is_stopping() { not has_stopped } else { run.tick < run.profile.ticks }
}

// When there will next be something to do, if nothing is heard before then. Returns none when the
// rehearsal is over.
pub fn Rehearsal.wake_time(self) -> Duration? {
  // It isn't over until every surviving axis has been stopped, and has answered all of its stop.
  claim if result is none and @is_stopping() {
    every axis in @axes {
      axis.is_faulted() or (axis.is_stopped() and not axis.owes_answer())
    }
  }

  // It never sleeps past the end of a silence window.
  claim every axis in @axes {
    if axis.deadline() is some(deadline) { result is some(time) and time <= deadline }
  }

  // Nor does it sleep past a tick that has something to send.
  claim every axis in @axes {
    if is_owed_command(self, axis) { result is some(time) and time <= @next_tick_at }
  }

  var times = @axes.filter_map(axis => axis.deadline())
  if @next_tick() is some(time) { times.push(time) }
  times.min()
}

// Whether a silence window has ended with no answer, and its axis is yet to be reviewed.
pub fn Rehearsal.has_overdue_axis(self, now: Duration) -> Bool {
  claim result == any axis in @axes { is_overdue(axis, now) }

  @axes.any(axis => axis.deadline() is some(deadline) and now >= deadline)
}

// Whether an axis has survived so far, and its stop is yet to begin.
spec fn is_survivor(axis: Axis) -> Bool {
  axis.failure is none and axis.last_command().kind is not :stop
}

spec fn survivors_of(axes: [Axis]) -> [Motion] {
  axes.filter_map(axis => if is_survivor(axis) { axis.motion } else { none })
}

// Whether a survivor has a pace that's safe for it, and any other axis has none.
spec fn is_pace_for(given: Pace?, axis: Axis) -> Bool {
  pace = given else return not is_survivor(axis)
  is_survivor(axis) and is_safe_pace(pace, axis.motion)
}

fn Rehearsal.survivors(self) -> List<Motion> {
  claim result == survivors_of(@axes)

  @axes.filter_map(axis => if axis.awaits_stop() { axis.motion } else { none })
}

// Returns the pace of each axis whose stop is about to begin, if the cue has a `stop_ms`.
fn Rehearsal.new_paces(self) -> List<Pace?> {
  claim result.size == @axes.size
  claim if @stop_ticks is some(wanted) and @is_stopping() {
    given = result.filter_map(pace => pace)
    (every i, pace in result { is_pace_for(pace, @axes[i]) })
      and are_nearest(given, @survivors(), wanted)
      and follow_one_stop(given, @survivors())
      and keep_together(given, @survivors())
  } else {
    every pace in result { pace is none }
  }

  if @stop_ticks is some(wanted) and @is_stopping() {
    hand_out(pace.paces(@survivors(), wanted), @axes)
  } else {
    List.filled(@axes.size, none)
  }
}

// Puts each survivor's pace at its axis's index.
fn hand_out(paces: [Pace], axes: [Axis]) -> List<Pace?> {
  proved require are_safe(paces, survivors_of(axes))
  claim result.size == axes.size and result.filter_map(pace => pace) == paces
  claim every i, pace in result { is_pace_for(pace, axes[i]) }

  var by_axis = List<Pace?>(), given = 0
  for index, axis in axes {
    invariant by_axis.size == index and given == survivors_of(axes[..index]).size
    invariant given <= paces.size and by_axis.filter_map(pace => pace) == paces[..given]
    invariant every i, pace in by_axis { is_pace_for(pace, axes[i]) }

    if axis.awaits_stop() {
      by_axis.push(paces[given])
      given += 1
    } else {
      by_axis.push(none)
    }
  }

  by_axis
}

// Whether one tick takes an axis from `was` to `axis` safely, by this command.
spec fn is_safe_tick(was: Axis, command: Command?, axis: Axis, is_stopping: Bool) -> Bool {
  next = command else return axis == was
  limits = was.plan.start.limits
  speed = next.position - was.motion.position
  axis.plan == was.plan
    and axis.sent.size == was.sent.size + 1
    and axis.sent[..was.sent.size] == was.sent
    and axis.last_command() == next
    and not was.is_faulted()
    and not axis.is_faulted()
    and axis.motion.position == next.position
    and axis.motion.speed == speed
    and limits.low <= next.position <= limits.high
    and (speed - was.motion.speed).abs() <= limits.deceleration
    and if is_stopping {
      next.kind is :stop
        and speed == stop_step(
          axis.stop, next.tick, was.motion.position, was.motion.speed, limits.deceleration,
        )
    } else {
      next.kind is :move
    }
}

// Returns the command, if any, to send each axis now.
pub fn Rehearsal.advance(edit self, now: Duration) -> List<Command?> {
  // Silence has to be looked for first, or a cue position could follow the end of a window.
  proved require every axis in @axes { not is_overdue(axis, now) }

  claim result.size == @axes.size == old @axes.size
  claim @interrupted_at == old @interrupted_at
  claim every i, was in old @axes { @axes[i].answers == was.answers }
  claim every i in 0..@axes.size {
    is_safe_tick((old @axes)[i], result[i], @axes[i], (old self).is_stopping())
  }

  // Each stop takes the pace that was chosen as it began, and keeps it whatever happens next.
  claim every i, was in old @axes {
    if result[i] is not none and (old self).new_paces()[i] is some(pace) {
      @axes[i].stop is some(stop)
        and stop.pace == pace
        and stop.tick == old @tick
        and was.stop is none
    } else {
      @axes[i].stop == was.stop
    }
  }

  // No surviving axis that's still moving is left out of a tick.
  claim if (old self).next_tick() is some(due) and now >= due {
    every i, was in old @axes {
      result[i] is not none or was.is_faulted() or was.motion.speed == 0
    }
  }

  // An axis gets a command just when it has one coming and the tick is due, even in a stop.
  claim every i, was in old @axes {
    (result[i] is not none) == (is_owed_command(old self, was) and now >= old @next_tick_at)
  }

  // The next tick is due a whole tick after this one was, or later. It's never due already, so
  // ticks can't come in a burst, and never more than a tick away, so a stop can't be put off.
  claim if result.any(command => command is not none) {
    @next_tick_at >= old @next_tick_at + @tick_length and @next_tick_at >= now + 1us
  }

  claim @next_tick_at <= max(old @next_tick_at, now + @tick_length)

  var commands = List<Command?>.filled(@axes.size, none)
  due = @next_tick() else return commands
  if now < due { return commands }
  is_stopping = @is_stopping()
  paces = @new_paces()

  // Ticks keep to the schedule that the first one sets. But if the runner has been held up for a
  // whole tick, the schedule slips, since catching up would rush the axes.
  @tick += 1
  @next_tick_at = @tick_length + if @tick == 1 or now >= due + @tick_length { now } else { due }

  for index, edit axis in @axes {
    if not is_stopping {
      commands[index] = axis.follow(@profile, @tick, now)
    } else if needs_braking(axis) {
      commands[index] = axis.brake(@tick, now, paces[index])
    }
  }

  prove no_axis_has_answered(old @axes, @axes)
  prove every piece in @pieces { matches_answers(piece, @axes) } by {
    only_answers_matter(piece, old @axes, @axes)
  }

  commands
}

// Whether `axis` differs from `was` only in that its command for this tick, if any, is timed `now`.
spec fn is_retimed(was: Axis, axis: Axis, tick: Size, now: Duration) -> Bool {
  axis.plan == was.plan
    and axis.motion == was.motion
    and axis.answers == was.answers
    and axis.failure == was.failure
    and axis.stop == was.stop
    and axis.sent.size == was.sent.size
    and every i, entry in was.sent {
      axis.sent[i].command == entry.command
        and axis.sent[i].at == if i == tick { now } else { entry.at }
    }
}

// Notes when the commands that `advance` has just returned were written. The runner may have been
// held up in between, and that mustn't count against an axis, or bring on the next tick at once.
pub fn Rehearsal.mark_written(edit self, now: Duration) {
  claim now + 1us <= @next_tick_at <= max(old @next_tick_at, now + @tick_length)

  // Nothing else changes, and no earlier command's window starts again.
  claim @interrupted_at == old @interrupted_at and @axes.size == old @axes.size
  claim every i, was in old @axes { is_retimed(was, @axes[i], @tick, now) }

  if now >= @next_tick_at { @next_tick_at = now + @tick_length }
  for index, edit axis in @axes {
    // Without this, the proof takes a long search.
    invariant every i, was in old @axes {
      if i < index { is_retimed(was, @axes[i], @tick, now) } else { @axes[i] == was }
    }

    if axis.last_command().tick == @tick { axis.mark_written(now) }
  }
}
