// The one way in which whole numbers are rounded (R1).

// Says that `rounded` is the integer nearest to numerator / denominator, where a half goes away
// from zero. The denominator is positive.
pub spec fn is_rounded(rounded: Int, numerator: Int, denominator: Int) -> Bool {
  error = magnitude(rounded * denominator - numerator)
  2 * error < denominator
    or (2 * error == denominator and magnitude(rounded * denominator) > magnitude(numerator))
}

spec fn magnitude(n: Int) -> Int {
  if n < 0 { -n } else { n }
}

pub fn divide_rounded(numerator: Int, denominator: Int) -> Int {
  require denominator >= 1
  claim is_rounded(result, numerator, denominator)

  numerator.mul_div(1, denominator, :half_up) else never
}

expect divide_rounded(14, 10) == 1
expect divide_rounded(15, 10) == 2
expect divide_rounded(25, 10) == 3
expect divide_rounded(-14, 10) == -1
expect divide_rounded(-25, 10) == -3
