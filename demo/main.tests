import system { FakeLog, FakeStdout }

test "the demo prints its three reports" {
  var stdout = FakeStdout.new()
  code = with Console = edit stdout, Log = FakeLog.new() { main() }
  expect code == 0
  expect stdout.out.utf8_lossy().trim_end() == """
    Valve failures per trial
      current     0.075 (95% CI 0.015 to 0.204, Clopper-Pearson exact)
      redesign    0.000 (95% CI 0.000 to 0.138, Clopper-Pearson exact)
      difference  -0.075 (95% CI -0.200 to 0.065, Miettinen-Nurminen score)
    Crashes per million miles
      vans        2.33 (95% CI 1.93 to 2.81, Poisson score)
      trucks      0.57 (95% CI 0.06 to 2.07, Garwood exact)
      ratio       4.08 (90% CI 1.33 to 12.45, Miettinen-Nurminen score)
    Deaths per 1,000 person-years, standardized by age
      Seaside     9.14 (95% CI 7.99 to 10.52, stratified score)
      ratio       0.90 (95% CI 0.72 to 1.12, stratified score)
    """
}
