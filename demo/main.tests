import system { FakeLog, FakeStdout }

test "the bus passes the shelter twice, and its progress never falls" {
  var stdout = FakeStdout.new()
  code = with Console = edit stdout, Log = FakeLog.new() { main() }
  expect code == 0
  expect stdout.out.utf8_lossy().trim() == """
    A sign 5 m to the right at km 0.8 stands at (750, -5).
    From km 1.2 to km 2.1: (1125, 0) (1400, 0) (1400, 300) (1160, 120)
    The shelter is 8 m to the left at km 0.64.
    The shelter is 8 m to the right at km 2.70.
    [##                            ] km 0.21
    [######                        ] km 0.63
    [######                        ] km 0.63
    [###############               ] km 1.75
    [########################      ] km 2.70
    """
}
