// What the simulators do once their input is closed.
import sim
import server/scenarios { start_command, wait }
import ../main { with_tool }
import ../stage { Deed, Parting, Stage }

with scenarios
with Stage = stage.new_rig()

table late_explanation(deed: Deed) -> Str? {
  :nothing or :grumble => none
  :fault               => `it reported "brake not set".`
  :nonsense            => `it sent "goodbye", which isn't a reply.`
  :answer              => "it answered tick 99 out of turn."
  :mumble              => `it reported "with no line ending".`
  :flood               => "it sent a line that's too long."
  :crash               => "its simulator exited with code 9."
}

// For how many hundredths of a second a winch should outlive its input.
fn lifetime(parting: Parting) -> Int {
  stays = parting.lingers and parting.deed is :nothing | :grumble | :mumble
  if stays { 100 } else { min(parting.after, 100) }
}

type Ending = completed | interrupted | faulted

test "whatever the simulators do in their last second counts, however the cue ended" (
  partings: [Parting; 3],
  ending: Ending,
) {
  sim.set_max_delay(0ms)
  for winch, parting in partings { Stage.plan_parting(winch, parting) }
  if ending is :faulted { Stage.plan_trouble(0, 15, :fault) }
  with_tool(() => always(stage.is_safe, () => {
    process = start_command("run cue.json")
    wait(1450ms)
    if ending is :interrupted { process.signal(:int) }
    exit_code = process.wait_for_exit(4s)

    var is_completed = ending is :completed
    for winch, name in ["left", "middle", "right"] {
      parting = partings[winch]
      var reason = if parting.after <= 100 { late_explanation(parting.deed) } else { none }
      if winch == 0 and ending is :faulted {
        reason = `it reported "slack line".`
      } else {
        expect Stage.lingered(winch) == lifetime(parting)
        expect if ending is :completed {
          Stage.received(winch).size == 41
        } else {
          stage.is_stopped(winch)
        }
      }

      line = process.stdout().lines().first_where(line => line.starts_with("{name} faulted at"))
      expect line.map(text => text.cut_text("was killed: ").1 else "") == reason
      if reason is not none { is_completed = false }
    }

    expect exit_code == if is_completed { 0 } else { 1 }
    expect process.stdout().contains("The cue was completed.") == is_completed
  }))
}
