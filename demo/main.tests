import system { FakeStdout }

test "only the fast line is damaged" {
  var stdout = FakeStdout.new()
  with Console = edit stdout { main() }
  expect stdout.out.utf8_lossy().trim_end() == """
    line       clock ppm  measured   outvoted   gaps       ended      alarm      stream
    0          -2000      -2000.4    7731       0          yes        -          intact
    1          -35        -35.1      7731       0          yes        -          intact
    2          1200       1200.0     7731       0          yes        -          intact
    3          5000       -          7731       0          yes        too_fast   damaged
    """
}
