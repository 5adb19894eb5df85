test "critical values match a table of chi-squared with one degree of freedom" {
  expect Level(0.5).critical_value().is_near(0.454936423119573, 1e-12)
  expect Level(0.95).critical_value().is_near(3.841458820694124, 1e-12)
  expect Level(0.99).critical_value().is_near(6.634896601021214, 1e-12)
}

test "a level has to be strictly between 0 and 1" {
  expect Level(each(0.0, 1.0, -0.5, 95.0, F64.nan())) fails :bad_level(_)
}

type Halvings = Int where 1 <= it <= 400

test "a critical value leaves the level inside it and the rest outside, however small either is" (
  halvings: Halvings,
  digits: u16,
) {
  small = (1.0 + F64(digits) / 65536.0).ldexp(-halvings)
  confidence = each(small, 1.0 - max(small, F64.epsilon() / 2.0))
  edge = (Level(confidence).critical_value() / 2.0).sqrt()
  expect (edge.erf() / confidence).is_near(1.0, 1e-13)
  expect (edge.erfc() / (1.0 - confidence)).is_near(1.0, 1e-13)
}
