import system { FakeLog, FakeStdout }

test "the cabin's number survives the round trip, and gets the freed slot" {
  var stdout = FakeStdout.new()
  code = with Console = edit stdout, Log = FakeLog.new() { main() }
  expect code == 0
  expect stdout.out.utf8_lossy().lines() == [
    `send {"phone1":"555-0102","phone2":"555-0101","phone3":"555-0104"}`,
    `overflow ["cabin"]`,
    "moved home from slot 2 to slot 1",
    "cleared mobile from slot 1",
    `changed the number of fax from "555-0104" to "555-0199"`,
    `send {"phone1":"555-0101","phone2":"555-0103","phone3":"555-0199"}`,
    "overflow []",
  ]
}
