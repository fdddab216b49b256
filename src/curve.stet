// The stretch curve: how far each key lies from equal temperament.
import ./keyboard { ReferenceKey }
import ./rounding { is_rounded }

// Spreads the octaves' stretches over the keyboard, outward from the reference key (R6, P4).
//
// Both arrays are in microcents, and have key k at index k - 1. A deviation adds up several
// stretches, so it takes an i128 to hold it whatever they are.
pub fn deviations(stretches: [Int; 76], reference: ReferenceKey) -> [i128; 88] {
  claim result[reference - 1] == 0
  claim every at in 0..76 { result[at + 12] - result[at] == stretches[at] }
  claim every i in 0..=12 {
    is_rounded(-result[reference - 1 - i], stretches[reference - 13] * i, 12)
  }

  claim never panics

  top = reference - 1
  bottom = top - 12
  var curve: [i128; 88] = [0; 88]
  for i in 0..13 {
    share = stretches[bottom].mul_div(i, 12, :half_up) else never
    curve[top - i] = -i128(share)
  }

  for at in top + 1..88 { curve[at] = curve[at - 12] + stretches[at - 12] }
  for at in reverse 0..bottom { curve[at] = curve[at + 12] - stretches[at] }
  curve
}
