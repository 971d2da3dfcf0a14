import system { FakeStdout }

test "the two trucks that stayed all night are still there at dawn" {
  var stdout = FakeStdout.new()
  code = with Console = edit stdout { main() }
  expect code == 0
  printed = stdout.out.utf8_lossy()
  expect printed.contains("19:50  ##....t.  space 6: trailer_dropped\n")
  expect printed.ends_with("At dawn: 6 free, 2 occupied, 0 faulty\n")
}
