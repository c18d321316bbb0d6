import system { FakeLog, FakeStdout }

test "mixing mends the fleet in under a third of the packets" {
  var stdout = FakeStdout.new()
  with Console = edit stdout, Log = FakeLog.new() { main() }
  expect stdout.out.utf8_lossy()
    .ends_with("Every map was whole after 39 packets.\nOne tile at a time, it took 140.\n")
}

test "a damaged reply is logged, and the center carries on" with Log = FakeLog.new() {
  var planner = Planner.new(1, 1)
  on_reply(edit planner, "static")
  expect planner.last_sequence(0) is none
}
