fn down_near_up(number: F64, places: Int) -> (Text, Text, Text) {
  (outward(number, :below, places), nearest(number, places), outward(number, :above, places))
}

test down_near_up {
  9.996, 2           => ("9.99", "10.00", "10.00")
  9.991, 2           => ("9.99", "9.99", "10.00")
  -9.991, 2          => ("-10.00", "-9.99", "-9.99")
  -0.006, 2          => ("-0.01", "-0.01", "0.00")
  -0.4, 0            => ("-1", "0", "0")
  -0.0, 1            => ("0.0", "0.0", "0.0")
  5e-324, 1          => ("0.0", "0.0", "0.1")
  0.125, 2           => ("0.12", "0.13", "0.13")
  0.07, 2            => ("0.07", "0.07", "0.07")
  0.29, 2            => ("0.29", "0.29", "0.29")
  -F64.infinity(), 2 => ("-Infinity", "-Infinity", "-Infinity")
}

fn read_back(text: Str) -> F64 { text.to_float() else panic("it's a number") }

type Exponent = Int where -400 <= it <= 20

test "a number lies between its two roundings, wherever they cut its digits" (
  digits: Int,
  exponent: Exponent,
) {
  number = F64(digits).ldexp(exponent)
  for places in 0..=100 {
    (down, near, up) = down_near_up(number, places)
    (low, middle, high) = (read_back(down), read_back(near), read_back(up))
    expect low <= number <= high and low <= middle <= high
  }
}
