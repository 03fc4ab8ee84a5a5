// The built-in simulator, run by itself.
import server/scenarios { CommandResult, run_command }
import ../main { with_tool }
import ../stage { Stage }

with scenarios
with Stage = stage.new_rig()

test "the built-in simulator follows its commands until it's told to fail" {
  input = "start 0 5\nmove 1 5.5\nstop 2 5.75\n"
  with_tool(() => {
    expect run_command("simulate", input)
      == CommandResult { stdout: "at 0 5\nat 1 5.5\nat 2 5.75\n" }
    expect run_command("simulate --silent-at 1", input) == CommandResult { stdout: "at 0 5\n" }
    expect run_command("simulate --fault-at 2", input)
      == CommandResult { stdout: "at 0 5\nat 1 5.5\nfault rehearsed fault\n" }
    expect run_command("simulate", "jump 1 2\n")
      == CommandResult { stdout: "fault unreadable command\n" }
  })
}

test "it carries on after an unreadable command, and still goes silent when it's told to" {
  input = "start 0 0\nmove 1 10.5\nhello\nmove 2 30\nstop 3 30\n"
  with_tool(() => {
    expect run_command("simulate --silent-at 2", input)
      == CommandResult { stdout: "at 0 0\nat 1 10.5\nfault unreadable command\n" }
  })
}

test "a jammed simulator keeps its position, unless it's told to fault or go silent" {
  input = "start 0 0\nmove 1 10\nmove 2 30.5\nmove 3 50\nstop 4 60\nstop 5 60\n"
  (options, stdout) = each(
    (
      "--jam-at 2 --fault-at 5",
      "at 1 10\nat 2 30.5\nat 3 30.5\nat 4 30.5\nfault rehearsed fault\n",
    ),
    ("--jam-at 1 --silent-at 3", "at 1 10\nat 2 10\n"),
    ("--jam-at 0", "at 1 0\nat 2 0\nat 3 0\nat 4 0\nat 5 0\n"),
  )

  with_tool(() => {
    expect run_command("simulate {options}", input) == CommandResult { stdout: "at 0 0\n{stdout}" }
  })
}
