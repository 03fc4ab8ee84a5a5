type Limit = Int where 1 <= it <= 20
type Step = log(List<u8>) | write

test "between two writes, logging is kept in order up to the limit, and the rest is counted" (
  limit: Limit,
  steps: List<Step>,
) {
  var backlog = Backlog { limit, changed: Notify.new() }, logged = List<u8>()
  for step in steps + [:write] {
    match step {
      :log(bytes) => {
        backlog.add(bytes)
        logged.extend(bytes)
      }
      :write => {
        lost = logged.size - limit
        notice = "\ncue-runner: dropped {lost.with_noun("byte", "bytes")} of logging, "
          + "since standard error fell behind\n"
        expected = if lost > 0 { concat([logged[..limit], notice]) } else { copy logged }
        expect backlog.take_all() == if logged.is_empty() { none } else { expected }
        logged.clear()
      }
    }
  }
}

test "what was logged before the end is still written" {
  var backlog = Backlog { limit: 9, changed: Notify.new() }
  backlog.add([1, 2])
  backlog.close()
  expect backlog.take_all() == [1, 2] and backlog.take_all() == []
}
