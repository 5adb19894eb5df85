// Numerical integration.

import math

// The eight-point Gauss-Legendre rule on -1 to 1: each pair of points' offset from 0, and its
// weight.
const nodes = [
  (0.1834346424956498, 0.362683783378362),
  (0.525532409916329, 0.31370664587788727),
  (0.7966664774136267, 0.22238103445337448),
  (0.9602898564975363, 0.10122853629037626),
]

// The integral of a function that's smooth from `start` to `end`. It's exact for a polynomial of
// degree 15.
pub fn integrate(start: F64, end: F64, height: pure fn(F64) -> F64) -> F64 {
  middle = (start + end) / 2.0
  radius = (end - start) / 2.0
  radius * math.sum_of(nodes, ((offset, weight)) => {
    weight * (height(middle - radius * offset) + height(middle + radius * offset))
  })
}
