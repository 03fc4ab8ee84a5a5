// These tests run the real main on a simulated machine.
import server/scenarios { CommandResult, run_command }

fn with_tool(scene: fn()) { scenarios.run(main, autostart: false, scene) }

test "the built-in simulator follows its commands until it's told to fail" with scenarios {
  input = "start 0 5\nmove 1 5.5\nstop 2 5.75\n"
  with_tool(() => {
    expect run_command("simulate", input)
      == CommandResult { stdout: "at 0 5\nat 1 5.5\nat 2 5.75\n" }
    expect run_command("simulate --silent-at 1", input) == CommandResult { stdout: "at 0 5\n" }
    expect run_command("simulate --fault-at 2", input)
      == CommandResult { stdout: "at 0 5\nat 1 5.5\nfault rehearsed fault\n" }
    expect run_command("simulate", "jump 1 2\n")
      == CommandResult { stdout: "fault unreadable command\n" }
  })
}
