// The event loop, which connects a Rehearsal to real simulators and a real clock.
import children { Children }
import net { Conn }
import sockets { SignalQueue }
import tasks
import ./axis { has_answer, has_fault, has_kept, is_overdue }
import ./changes {
  no_answer_is_lost, no_axis_has_answered, run_differs_only_by_replies, stays_stopping,
}
import ./cue { Cue }
import ./protocol { Command }
import ./rehearsal { Rehearsal }
import ./simulators { Simulators }
import ./tolerances { is_on_record, is_run_of, keep_tolerances }

// How long a simulator has to exit once its input is closed.
const exit_grace = 1s

// Starts the simulators. Then each round waits, takes in what they've said, and sends the tick if
// it's due. Other modules call `rehearse`, below, which has the claims about all of this.
fn event_loop(cue: Cue, signals: SignalQueue, take logs: List<Conn>) -> Rehearsal {
  var processes = Simulators.start(cue.axes, logs), run = Rehearsal.new(cue)
  for index, axis in run.axes {
    invariant has_sent_starts(run, index)

    processes.send(index, axis.last_command())
  }

  prove every i, axis in run.axes {
    Simulators.send(index: i).calls.size == 1 and axis.sent.size == 1
  }

  prove has_sent_record(run)
  processes.flush()
  began = Clock.monotonic()

  while run.wake_time() is some(wake_time) {
    // Each axis keeps its own limits.
    invariant every i, axis in run.axes { axis.plan == cue.axes[i] }

    // The axes that have been killed are just those that have faulted.
    invariant every i, axis in run.axes { axis.is_faulted() == Simulators.kill(index: i) called }
    invariant run.is_stopping() or not Simulators.kill called

    // All that was decided on has been sent, and all that was heard has been taken in.
    invariant has_sent_record(run)
    invariant processes.count() == run.axes.size
    invariant is_run_of(run, cue)
    invariant run.is_stopping() or has_kept_all_heard(run)
    invariant has_heard_all_kept(run)
    invariant run.is_stopping() or has_heard_no_fault()
    invariant run.is_stopping() or has_had_no_signal()

    time_left = began + wake_time - Clock.monotonic()
    (_, signal) = tasks.race(() => processes.wait(), () => signals.next(wait: time_left))

    // The clock is read before the replies are, so that if the runner itself is held up, it doesn't
    // blame an axis whose answer is waiting.
    now = Clock.monotonic() - began
    if signal is not none { run.interrupt(now) }
    spec was_clear = has_heard_no_fault()
    spec earlier = run
    heard = processes.collect()
    for index, observations in heard {
      invariant is_run_of(run, cue)
      invariant has_heard_all_kept(run)
      invariant stays_stopping(earlier, run) and no_answer_is_lost(earlier.axes, run.axes)
      invariant run.is_stopping() or every i in 0..index { has_kept(run.axes[i].answers, heard[i]) }
      invariant has_sent_record(run)
      invariant every i in 0..index { not is_overdue(run.axes[i], now) }
      invariant run.is_stopping() or (was_clear and every i in 0..index { not has_fault(heard[i]) })
      invariant every i, axis in run.axes { axis.is_faulted() == Simulators.kill(index: i) called }
      invariant run.is_stopping() or not Simulators.kill called

      if run.review(index, observations, now) { processes.kill(index) }
    }

    // If a window ended during that look, it takes another to tell whether the cue may go on.
    if not run.is_stopping() and run.has_overdue_axis(Clock.monotonic() - began) { continue }

    // The wait can end on its timer while a signal is waiting, or one may have come since.
    if signals.next(wait: 0s) is not none { run.interrupt(now) }

    prove run.is_stopping() or has_kept_all_heard(run)
    commands = run.advance(now)
    prove has_sent_part_of_tick(run, commands, 0)
    if commands.all(command => command is none) { continue }
    for index, command in commands {
      invariant has_sent_part_of_tick(run, commands, index)

      prove if command is some(next) { next.tick == run.axes[index].sent.size - 1 }
      if command is some(next) { processes.send(index, next) }
    }

    // The clock is read after the commands are written, so each axis has its whole window.
    processes.flush()
    run.mark_written(Clock.monotonic() - began)
  }

  see_out(edit run, edit processes, began)
  prove run.is_stopping() or has_kept_all_heard(run)
  run
}

// Closes the simulators' input, and takes in what they say until they've exited or their time is
// up. Any that's still running is then killed.
fn see_out(edit run: Rehearsal, edit processes: Simulators, began: MonotonicTime) {
  proved require processes.count() == run.axes.size
  proved require every axis in run.axes { axis.is_faulted() or not axis.owes_answer() }
  claim run_differs_only_by_replies(old run, run)
  claim stays_stopping(old run, run)
  claim no_axis_has_answered(old run.axes, run.axes)
  claim run.is_stopping() or has_kept_all_heard(run)

  // Every fault that's heard is put down to its axis, which is killed.
  claim has_blamed_faults(run)
  claim has_killed_new_faults(old run, run)

  // The rest are only killed after the last look.
  claim before Simulators.finish(_) {
    last Simulators.are_gone returned true or Simulators.collect(is_last: true) returned _
  }

  processes.close_input()
  time_up = Clock.monotonic() + exit_grace
  var is_time_up = false
  while not is_time_up and not processes.are_gone() {
    invariant has_blamed_faults(run) and has_killed_new_faults(old run, run)
    invariant stays_stopping(old run, run) and no_axis_has_answered(old run.axes, run.axes)
    invariant run.is_stopping() or has_kept_all_heard(run)

    time_left = time_up - Clock.monotonic()
    _ = tasks.race(() => processes.wait(), () => tasks.sleep(time_left))

    // The clock is read first, so that the last look finds all that was said in time.
    now = Clock.monotonic()
    is_time_up = now >= time_up
    spec earlier = run
    heard = processes.collect(is_last: is_time_up)
    for index, observations in heard {
      invariant run_differs_only_by_replies(old run, run) and has_killed_new_faults(old run, run)
      invariant no_axis_has_answered(old run.axes, run.axes)
      invariant stays_stopping(earlier, run) and no_answer_is_lost(earlier.axes, run.axes)
      invariant run.is_stopping() or every i in 0..index { has_kept(run.axes[i].answers, heard[i]) }
      invariant every i, axis in run.axes {
        axis.is_faulted()
          or not (earlier.axes[i].is_faulted() or (i < index and has_fault(heard[i])))
      }

      if run.review(index, observations, now - began) { processes.kill(index) }
    }
  }

  processes.finish()
}

// Returns when every axis has finished the cue, has stopped or has been killed, and the simulators
// are gone. Any of `signals` stops the cue as a fault would. `logs` has a pipe for each axis.
pub fn rehearse(cue: Cue, signals: SignalQueue, take logs: List<Conn>) -> Rehearsal {
  // It prints nothing, so no fault is reported until it returns.
  claim never uses Stdout
  claim never uses Stderr
  claim never uses Console
  claim never uses Log

  // No command is past its axis's soft limits.
  claim before Simulators.send(_, index, command) {
    index < cue.axes.size
      and cue.axes[index].start.limits.low <= command.position <= cue.axes[index].start.limits.high
  }

  // Each axis is sent its ticks in order, with none repeated or left out. They're the commands in
  // its record, so Axis's claims about changes of speed hold of what was sent.
  claim before Simulators.send(_, axis, command) {
    every Simulators.send(_, other, earlier) returned _ {
      other != axis or earlier.tick < command.tick
    }
  }

  claim if succeeds {
    result.axes.size == cue.axes.size
      and (every i, axis in result.axes { axis.plan == cue.axes[i] })
      and has_sent_record(result)
  }

  // A window only starts when its command is new, so a silent axis can't keep being let off.
  claim before Rehearsal.mark_written(_, _) {
    last Rehearsal.advance returned commands and commands.any(command => command is not none)
  }

  // No command is left queued while the runner waits for its answer.
  claim before Simulators.wait(_) {
    after Simulators.send(_, _, _) returned _ { Simulators.flush called }
  }

  // Each tick is decided on after a look at what's been said, and once a fault has been read from
  // any simulator, only stop commands follow.
  claim before Rehearsal.advance(_, _) {
    after Simulators.wait(_) returned _ { Simulators.collect returned _ }
  }

  claim before Simulators.send(_, _, command) { command.kind is :stop or has_heard_no_fault() }

  // The same goes for signals, and looking for them comes last.
  claim before Rehearsal.advance(_, _) {
    after Simulators.collect(_) returned _ { SignalQueue.next returned _ }
  }

  claim before Simulators.send(_, _, command) { command.kind is :stop or has_had_no_signal() }

  // Nothing that a simulator says is thrown away, and any fault in it keeps the cue from counting.
  claim never uses Children.next except [Simulators.collect]
  claim if succeeds { result.is_stopping() or has_heard_no_fault() }

  // Once answers have been read that break a tolerance, only stop commands follow, and the cue
  // doesn't count as completed.
  claim before Simulators.send(_, _, command) { command.kind is :stop or has_heard_no_breach(cue) }
  claim if succeeds { result.is_stopping() or has_heard_no_breach(cue) }

  // The run has the cue's own `stop_ms` and tolerances, and goes by answers that were really given.
  claim if succeeds { is_run_of(result, cue) and has_heard_all_kept(result) }

  // Once any axis has been killed, only stop commands follow, and that axis gets none.
  claim before Simulators.send(_, _, command) {
    command.kind is :stop or not Simulators.kill called
  }

  claim before Simulators.send(_, axis, _) { not Simulators.kill(index: axis) called }

  // Just the faulted axes are killed, and the rest have then been brought to rest.
  claim if succeeds {
    every i, axis in result.axes { axis.is_faulted() == Simulators.kill(index: i) called }
  }

  claim if succeeds { is_at_rest(result) }

  // The simulators that are left at the end are killed after the last review, so without blame.
  claim before Rehearsal.review(_, _, _, _) { not Simulators.finish called }

  // A survivor only goes without a stop command if the fault came after its input was closed.
  claim never uses Simulators.close_input except [see_out]
  claim before see_out(run, _, _) {
    is_untroubled = not run.is_stopping() and has_heard_no_fault()
    is_at_rest(run)
      and (is_untroubled or every axis in run.axes { axis.is_faulted() or axis.is_stopped() })
  }

  claim before Simulators.send(_, _, _) { not Simulators.close_input called }

  // In a completed cue, every axis has been brought to rest on its target, and has answered.
  claim if succeeds and not result.is_stopping() {
    every i, axis in result.axes {
      axis.motion.position == cue.axes[i].target
        and axis.motion.speed == 0
        and not axis.owes_answer()
    }
  }

  event_loop(cue, signals, logs)
}

// The rest is for proofs.

spec fn has_heard_no_fault() -> Bool {
  every Simulators.collect(_) returned heard {
    every observations in heard { not has_fault(observations) }
  }
}

// Whether every answer that was read is on record, and then the other way around.
spec fn has_kept_all_heard(run: Rehearsal) -> Bool {
  every Simulators.collect(_) returned heard { is_on_record(heard, run) }
}

spec fn has_heard_all_kept(run: Rehearsal) -> Bool {
  every i, axis in run.axes {
    every tick, answer in axis.answers {
      any Simulators.collect(_) returned heard {
        i < heard.size and has_answer(heard[i], tick, answer)
      }
    }
  }
}

spec fn has_heard_no_breach(cue: Cue) -> Bool {
  every Simulators.collect(_) returned heard {
    every Simulators.collect(_) returned also_heard { keep_tolerances(cue, heard, also_heard) }
  }
}

spec fn has_had_no_signal() -> Bool {
  every SignalQueue.next(_, _) returned signal { signal is none }
}

// Whether the simulators have been sent just the commands that `run` has on record.
spec fn has_sent_record(run: Rehearsal) -> Bool {
  (every i, axis in run.axes { Simulators.send(index: i).calls.size == axis.sent.size })
    and every Simulators.send(_, i, command) returned _ {
      i < run.axes.size
        and command.tick < run.axes[i].sent.size
        and run.axes[i].sent[command.tick].command == command
    }
}

// Whether just the first `done` axes have been sent their first commands.
spec fn has_sent_starts(run: Rehearsal, done: Int) -> Bool {
  done <= run.axes.size
    and (every i: Size {
      Simulators.send(index: i).calls.size == if i < done { 1 } else { 0 }
    })
    and every Simulators.send(_, i, command) returned _ {
      i < done and command == run.axes[i].sent[0].command
    }
}

// Like `has_sent_record`, while only the first `done` axes have been sent a tick's `commands`.
spec fn has_sent_part_of_tick(run: Rehearsal, commands: [Command?], done: Int) -> Bool {
  commands.size == run.axes.size
    and (every i, axis in run.axes {
      Simulators.send(index: i).calls.size == axis.sent.size - unsent(commands[i], i, done)
    })
    and every Simulators.send(_, i, command) returned _ {
      i < run.axes.size
        and command.tick < run.axes[i].sent.size - unsent(commands[i], i, done)
        and run.axes[i].sent[command.tick].command == command
    }
}

spec fn unsent(command: Command?, index: Int, done: Int) -> Int {
  if index >= done and command is not none { 1 } else { 0 }
}

// Whether every surviving axis has answered the whole of a stop, or else of the cue.
spec fn is_at_rest(run: Rehearsal) -> Bool {
  every axis in run.axes {
    is_done = axis.last_command().kind is :stop or axis.motion.position == axis.plan.target
    axis.is_faulted() or (is_done and axis.motion.speed == 0 and not axis.owes_answer())
  }
}

spec fn has_blamed_faults(run: Rehearsal) -> Bool {
  every Simulators.collect(_) returned heard {
    heard.size == run.axes.size
      and every i, observations in heard { run.axes[i].is_faulted() or not has_fault(observations) }
  }
}

spec fn has_killed_new_faults(was: Rehearsal, run: Rehearsal) -> Bool {
  run.axes.size == was.axes.size and every i, axis in run.axes {
    Simulators.kill(index: i) called == (axis.is_faulted() and not was.axes[i].is_faulted())
  }
}
