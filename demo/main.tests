import system { FakeLog, FakeStdout }

test "the demo shows a match, an ambiguity and a miss" {
  var stdout = FakeStdout.new()
  code = with Console = edit stdout, Log = FakeLog.new() { main() }
  expect code == 0
  expect stdout.out.utf8_lossy() == """
    plus: found at (30, 5) with score 1.000000
      click at (34, 9)
    cross: ambiguous: (10, 5) with score 1.000000, or (50, 5) with score 1.000000
    minus: no match: the closest miss is (30, 5) with score 0.701646
       .......
      ....X....
      ....X....
      ....X....
      .........
      ....X....
      ....X....
      ....X....
       .......

    """
}
