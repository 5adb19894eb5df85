const infinity = F64.infinity()

test "the search finds the very float at which a test starts to reject" {
  edge = each(-1e300, -2.5, -1e-300, 0.0, 1e-300, 0.1, 1e300)
  expect first_rejected(-infinity, infinity, value => value >= edge) == edge
  expect first_rejected(infinity, -infinity, value => value <= edge) == edge
}

test "the search reaches its end if nothing is rejected" {
  end = each(0.0, 1.0, infinity)
  expect first_rejected(1.0, end, _ => false) == end
}
