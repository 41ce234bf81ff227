import system { FakeStdout }

test "only the undamaged message arrives" {
  var stdout = FakeStdout.new()
  code = with Console = edit stdout { main() }
  expect code == 0
  expect stdout.out.utf8_lossy().lines() == [
    "sent     belt 4: 310 t/h",
    "arrived  belt 4: 310 t/h, after 48 hops",
    "sent     stop belt 2",
    "damaged  stop belt 3, before relay 17",
    "refused  the message doesn't match its checksum",
    "sent     bearing at 91 C",
    "damaged  bearing at 19 C, before relay 30",
    "refused  the message doesn't match its checksum",
  ]
}
