// How far to stretch one octave.
pub module

import ./measurements { Inharmonicity }
import ./rounding { divide_rounded, is_rounded }

// Type m matches partial 2m of the lower key with partial m of the upper: 2:1, 4:2, 6:3 and 8:4.
pub type OctaveType = Int where 1 <= it <= 4
pub type Partial = Int where 1 <= it <= 8

pub type Weight = Int where 0 <= it <= 100

// How much each octave type counts, in the order of the types.
pub type Weights = [Weight; 4] where it.any(weight => weight > 0)

// No octave is stretched or narrowed by more microcents than 8:4 asks for when B falls from its
// greatest value to 0.
pub const max_stretch = 866 * 30_000 * 63

// How many microcents partial n lies above n times the first partial (R4).
pub fn sharpness(b: Inharmonicity, n: Partial) -> Int { 866 * b * (n * n - 1) }

// The stretch, in microcents, at which an octave of type m doesn't beat.
fn ideal_stretch(lower: Inharmonicity, upper: Inharmonicity, m: OctaveType) -> Int {
  sharpness(lower, 2 * m) - sharpness(upper, m)
}

// R5's s_m in the spec's own words, so that the claims share nothing with the code.
pub spec fn ideal(lower: Int, upper: Int, m: Int) -> Int {
  866 * (lower * (4 * m * m - 1) - upper * (m * m - 1))
}

// Says that `stretch` is R5's S.
pub spec fn is_compromise(stretch: Int, lower: Int, upper: Int, weights: Weights) -> Bool {
  opaque
  total = weights[0] * ideal(lower, upper, 1)
    + weights[1] * ideal(lower, upper, 2)
    + weights[2] * ideal(lower, upper, 3)
    + weights[3] * ideal(lower, upper, 4)
  is_rounded(stretch, total, weights[0] + weights[1] + weights[2] + weights[3])
}

// Returns the weighted compromise among the octave types, in microcents (R5, P3).
pub fn octave_stretch(lower: Inharmonicity, upper: Inharmonicity, weights: Weights) -> Int {
  claim is_compromise(result, lower, upper, weights)

  // The octave is never narrower than all the types that have weight want, nor wider.
  claim any m in 1..=4 { weights[m - 1] > 0 and ideal(lower, upper, m) <= result }
  claim any m in 1..=4 { weights[m - 1] > 0 and ideal(lower, upper, m) >= result }
  claim -max_stretch <= result <= max_stretch
  claim never panics

  var total = 0
  for index, weight in weights { total += weight * ideal_stretch(lower, upper, index + 1) }
  divide_rounded(total, weights.sum())
}
