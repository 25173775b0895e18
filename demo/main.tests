import system { FakeLog, FakeStdout }

test "the cabin's number survives the round trip, and gets the freed slot" {
  var stdout = FakeStdout.new()
  code = with Console = edit stdout, Log = FakeLog.new() { main() }
  expect code == 0
  expect stdout.out.utf8_lossy().lines() == [
    `send {"phone1":"555-0102","phone2":"555-0101","phone3":"555-0104"}`,
    `overflow ["cabin"]`,
    `moved("home", 2, 1)`,
    `cleared("mobile", 1)`,
    `changed("fax", number, "555-0104", "555-0199")`,
    `send {"phone1":"555-0101","phone2":"555-0103","phone3":"555-0199"}`,
    "overflow []",
  ]
}
