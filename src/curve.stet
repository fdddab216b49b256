// The stretch curve: how far each key lies from equal temperament, before any note is shifted.
pub module

import ./keyboard { ReferenceKey }
import ./rounding { is_rounded }

// Spreads the octaves' stretches over the keyboard, outward from the reference key (R6, P4).
// These are the unshifted deviations. A target's deviation also has its note's net shift (R17).
//
// Both arrays are in microcents, and have key k at index k - 1. A deviation adds up several
// stretches, so it takes an i128 to hold it whatever they are.
pub fn deviations(stretches: [Int; 76], reference: ReferenceKey) -> [i128; 88] {
  claim result[reference - 1] == 0
  claim every at in 0..76 { result[at + 12] - result[at] == stretches[at] }
  claim every i in 0..=12 {
    is_rounded(-result[reference - 1 - i], stretches[reference - 13] * i, 12)
  }

  claim never panics

  top = reference - 1
  bottom = top - 12
  var curve: [i128; 88] = [0; 88]
  for i in 0..13 {
    share = stretches[bottom].mul_div(i, 12, :half_up) else never
    curve[top - i] = -i128(share)
  }

  for at in top + 1..88 { curve[at] = curve[at - 12] + stretches[at - 12] }
  for at in reverse 0..bottom { curve[at] = curve[at + 12] - stretches[at] }
  curve
}

// No key is more than seven octaves from a key of the reference octave.
pub proof fn deviations_are_bounded(stretches: [Int; 76], reference: ReferenceKey, limit: Int) {
  require every stretch in stretches { -limit <= stretch <= limit }
  claim every deviation in deviations(stretches, reference) { -8 * limit <= deviation <= 8 * limit }

  curve = deviations(stretches, reference)
  prove every at in 0..88 { -8 * limit <= curve[at] <= 8 * limit } by {
    grows_by_octaves(curve, reference, limit, at, 7)
  }
}

proof fn grows_by_octaves(
  curve: [i128; 88],
  reference: ReferenceKey,
  limit: Int,
  at: Int,
  octaves: Int,
) {
  require every i in 0..=12 { -limit <= curve[reference - 1 - i] <= limit }
  require every k in 0..76 { -limit <= curve[k + 12] - curve[k] <= limit }
  require 0 <= at < 88, octaves >= 0
  require reference - 13 - 12 * octaves <= at < reference + 12 * octaves
  claim -(octaves + 1) * limit <= curve[at] <= (octaves + 1) * limit
  decreases octaves

  if at >= reference {
    grows_by_octaves(curve, reference, limit, at - 12, octaves - 1)
  } else if at < reference - 13 {
    grows_by_octaves(curve, reference, limit, at + 12, octaves - 1)
  }
}
