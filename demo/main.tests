import system { FakeLog, FakeStdout }

test "the motorway gives way to the town, and then to the train" {
  var stdout = FakeStdout.new()
  code = with Console = edit stdout, Log = FakeLog.new() { main() }
  expect code == 0
  expect stdout.out.utf8_lossy().lines() == [
    "Allowing 0 delays: slip road, motorway",
    "  usually 25 minutes, and at worst 25",
    "Allowing 1 delay: high street, old bridge, coast road",
    "  usually 32 minutes, and at worst 44",
    "  held up on: old bridge",
    "Allowing 2 delays: high street, old bridge, coast road",
    "  usually 32 minutes, and at worst 53",
    "  held up on: old bridge, high street",
    "Allowing 3 delays: footpath, train",
    "  usually 51 minutes, and at worst 55",
    "  held up on: train",
  ]
}
