import system { FakeStdout }

test "only the undamaged message arrives, and so does the frame after one that lost bytes" {
  var stdout = FakeStdout.new()
  code = with Console = edit stdout { main() }
  expect code == 0
  expect stdout.out.utf8_lossy().lines() == [
    "sent     belt 4: 310 t/h",
    "arrived  belt 4: 310 t/h, after 48 hops",
    "sent     stop belt 2",
    "damaged  stop belt 3, before relay 17",
    "refused  the message doesn't match its checksum",
    "sent     bearing at 91 C",
    "damaged  bearing at 19 C, before relay 30",
    "refused  the message doesn't match its checksum",
    "framed   belt 4: 310 t/h, and the line lost 5 bytes",
    "framed   stop belt 2, and the line lost 0 bytes",
    "framed   bearing at 91 C, and the line lost 3 bytes",
    "frame at 0: damaged",
    "frame at 34: stop belt 2, after 48 hops",
    "frame at 69: cut short",
    "passed over 70 bytes",
  ]
}
