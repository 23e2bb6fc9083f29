// Keeps Newton's method from going in circles, for both `sharing` and `settling`.
const max_halvings = 60

// Returns how much of a step to take, which is about as much as can be without overshooting.
pub fn best_fraction(is_too_far: fn(F64) -> Bool) -> F64 {
  if not is_too_far(1.0) { return 1.0 }

  var low = 0.0, high = 1.0
  for _ in 0..max_halvings {
    middle = (low + high) / 2.0
    if is_too_far(middle) { high = middle } else { low = middle }
    if low > 0.99 * high { break }
  }

  low
}
