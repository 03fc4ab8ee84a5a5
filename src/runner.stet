// The event loop, which connects a Rehearsal to real simulators and a real clock.
import sockets { SignalQueue }
import tasks
import ./cue { Cue }
import ./rehearsal { Rehearsal }
import ./simulators { Simulators }

// Returns when every axis has finished the cue, has stopped or has been killed. Any of
// `signals` stops the cue as a fault would.
pub fn rehearse(plan: Cue, signals: SignalQueue) -> Rehearsal {
  var processes = Simulators.start(plan.axes), run = Rehearsal.new(plan)
  began = Clock.monotonic()
  for index, axis in run.axes { processes.send(index, axis.last_command()) }

  while run.wake_time() is some(wake_time) {
    time_left = began + wake_time - Clock.monotonic()
    (_, signal) = tasks.race(() => processes.wait(), () => signals.next(wait: time_left))

    // The clock is read before the replies are, so that if the runner itself is held up, it doesn't
    // blame an axis whose answer is waiting.
    now = Clock.monotonic() - began
    if signal is not none { run.interrupt(now) }
    for index, reports in processes.collect() {
      if run.review(index, reports, now) { processes.kill(index) }
    }

    for index, command in run.advance(now) {
      if command is some(next) { processes.send(index, next) }
    }
  }

  processes.finish()
  run
}
