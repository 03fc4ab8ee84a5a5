// The event loop, which connects a Rehearsal to real simulators and a real clock.
import tasks
import ./cue { Cue }
import ./rehearsal { Rehearsal }
import ./simulators { Simulators }

// Returns when every axis has finished the cue, has stopped or has been killed.
pub fn rehearse(plan: Cue) -> Rehearsal {
  var processes = Simulators.start(plan.axes), run = Rehearsal.new(plan)
  began = Clock.monotonic()
  for index, axis in run.axes { processes.send(index, axis.last_command()) }

  while run.wake_time() is some(wake_time) {
    tasks.limit_waits(began + wake_time - Clock.monotonic(), () => processes.wait())

    // The clock is read before the replies are, so that if the runner itself is held up, it doesn't
    // blame an axis whose answer is waiting.
    now = Clock.monotonic() - began
    for index, reports in processes.collect() {
      if run.review(index, reports, now) { processes.kill(index) }
    }

    for index, command in run.advance(now) {
      if command is some(next) { processes.send(index, next) }
    }
  }

  processes.finish()
  run
}
