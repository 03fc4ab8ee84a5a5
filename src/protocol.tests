test "a command reads back exactly" (command: Command) {
  expect parse_command(command.line()) == command
}

test "a reported position reads back exactly" (tick: Size, position: Position) {
  expect parse_reply(Reply.at(tick, position).line()) == :at(tick, position)
}

test "positions are written in millimeters" {
  expect Command { kind: :move, tick: 7, position: -1_250_000 }.line() == "move 7 -1.25\n"
}

test "a position may be printed as a float" {
  expect parse_reply("at 3 7999.900000000001") == :at(3, 7_999_900_000)
  expect parse_reply(" at\t3  1e-05 ") == :at(3, 10)
}

test "a fault needs no message, and may have any" {
  expect parse_reply("fault") == :fault("")
  expect parse_reply("fault slack  line") == :fault("slack  line")
  expect parse_reply(concat(["fault ", [255]])) == :fault("\u{fffd}")
}

test "anything else isn't a reply" {
  line = each("", "ok", "faulty", "at 1", "at -1 0", "at 1 NaN", "at 1 inf", "at 1 1e7", "at 1 2 3")
  expect parse_reply(line) is none
}
