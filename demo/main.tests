import system { FakeLog, FakeStdout }

// These figures were checked with Python's fractions.
const expected = """
  First release, from 5 returns
  mean turnover: 869.37
  variance of turnover: 1340670.20
  covariance with wages: -4324.69
  (intercept): 634.4508
  wages: -6.9079
  materials: 9.7310
  dropped: costs = wages + materials

  Revised, from 5 returns
  mean turnover: 229.09
  variance of turnover: 27650.55
  covariance with wages: 11152.42
  (intercept): 11.3612
  wages: 1.3286
  materials: 1.0095
  dropped: costs = wages + materials
  """

test "the figures are published, and then revised" {
  var stdout = FakeStdout.new()
  code = with Console = edit stdout, Log = FakeLog.new() { main() }
  expect code == 0
  expect stdout.out.utf8_lossy() == "{expected}\n"
}
