import system { FakeLog, FakeStdout }

const expected = """
  Ash and Birch cross at (10/3, 10/3)
  Ash and Cedar cross at (10/3, 10/3)
  Ash and Dock overlap from (8, 8) to (10, 10)
  Birch and Cedar cross at (10/3, 10/3)
  Cedar and Elm touch at (8, 1)

  Ash goes (0, 0) - (10/3, 10/3) - (8, 8) - (10, 10)
  Birch goes (0, 10) - (10/3, 10/3) - (5, 0)
  Cedar goes (0, 5) - (10/3, 10/3) - (8, 1) - (10, 0)
  Dock goes (8, 8) - (10, 10) - (12, 12)
  Elm goes (8, 1) - (8, -4)
  (10/3, 10/3) joins Ash, Birch, Cedar
  (8, 1) joins Cedar, Elm
  (8, 8) joins Ash, Dock
  (10, 10) joins Ash, Dock

  Against Birch, (10/3, 10/3) is on
  Rounded to (3, 3), it's right
  """

test "the demo describes its street map" {
  var stdout = FakeStdout.new()
  with Console = edit stdout, Log = FakeLog.new() { main() }
  expect stdout.out.utf8_lossy() == "{expected}\n"
}
