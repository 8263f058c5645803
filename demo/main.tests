import system { FakeStdout }

test "shared files are stored once, and expired ones are merged away" {
  var stdout = FakeStdout.new()
  with Console = edit stdout { main() }
  expect stdout.out.utf8_lossy() == """
    night 0 stored 4000: 4000 chunks, 2 tables, 16992 bytes
    night 1 stored 3000: 7000 chunks, 4 tables, 33984 bytes
    night 2 stored 3000: 10000 chunks, 5 tables, 42480 bytes
    night 0 expired: 7000 chunks, 7 tables, 59472 bytes
    merged: 7000 chunks, 5 tables, 38272 bytes
    file 0 is gone
    file 3500 is in container 0, at offset 86390

    """
}
