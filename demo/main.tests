import system { FakeStdout }

test "the link's damage is told apart from the fast line's alarm" {
  var stdout = FakeStdout.new()
  with Console = edit stdout { main() }
  expect stdout.out.utf8_lossy().trim_end() == """
    line       clock ppm  measured   outvoted   gaps       ended      alarm      doubtful   stream
    0          -2000      -2000.4    7731       0          yes        -          no         intact
    1          -35        -35.1      7732       0          yes        too_fast   yes        intact
    2          1200       1200.0     7731       0          yes        -          no         wrong
    3          5000       -          7731       0          yes        too_fast   no         wrong

    line 1: a damaged lane of 239 bits at bit 238491
    line 2: a damaged lane of 239 bits at bit 477572
    """
}
