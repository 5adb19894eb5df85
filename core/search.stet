// Inverts a test: finds the value at which it starts to reject.

// Returns the first value that `rejects` rejects on the way from `start` to `end`, or `end` if
// there is none. The test has to go on rejecting from there, and is never tried at `start` or
// `end`.
//
// Returning the first rejected value, and not the last accepted one, rounds every limit outward.
pub fn first_rejected(start: F64, end: F64, rejects: pure fn(F64) -> Bool) -> F64 {
  claim if start <= end { start <= result <= end }
  claim if end <= start { end <= result <= start }
  claim if start < end or end < start { result != start }
  claim identical(result, end) or rejects(result)

  var accepted = start, rejected = end
  for _ in 0..64 {  // That many halvings leave one of the 2^64 floats.
    invariant if start <= end { start <= accepted <= rejected <= end }
    invariant if end <= start { end <= rejected <= accepted <= start }

    middle = halfway(accepted, rejected)
    if not is_between(middle, accepted, rejected) { break }
    if rejects(middle) { rejected = middle } else { accepted = middle }
  }

  rejected
}

fn is_between(value: F64, a: F64, b: F64) -> Bool { a < value < b or b < value < a }

// Returns the float that has as many floats between it and `a` as between it and `b`. Unlike their
// mean, that works for an infinite end, and finds a tiny limit as precisely as a large one.
fn halfway(a: F64, b: F64) -> F64 {
  low = min(a.ordered_bits(), b.ordered_bits())
  high = max(a.ordered_bits(), b.ordered_bits())
  F64.from_ordered_bits(low + (high - low) / 2)
}
