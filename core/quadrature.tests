test "powers up to the fifteenth are integrated to the last digits" {
  power = each(0..=15)
  expect (integrate(0.0, 1.0, x => x.powi(power)) * F64(power + 1)).is_near(1.0, 2e-15)
}
