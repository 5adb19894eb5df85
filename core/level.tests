test "critical values match a table of chi-squared with one degree of freedom" {
  expect Level(0.5).critical_value().is_near(0.454936423119573, 1e-12)
  expect Level(0.95).critical_value().is_near(3.841458820694124, 1e-12)
  expect Level(0.99).critical_value().is_near(6.634896601021214, 1e-12)
}

test "a level has to be strictly between 0 and 1" {
  expect Level(each(0.0, 1.0, -0.5, 95.0, F64.nan())) fails :bad_level(_)
}
