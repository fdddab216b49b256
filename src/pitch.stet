// Frequencies, beats and intervals (R7, R9). Nothing else is computed in floating point.
pub module

import ./keyboard { Key, ReferenceKey }
import ./measurements { Inharmonicity }
import ./octaves { Partial, sharpness }
import ./units { microcents_per_octave, microcents_per_semitone }

// A first partial that the tuner enters, in millihertz: the reference's, or a reading.
pub type Pitch = Int where 20_000 <= it <= 5_000_000

// Programs that import the library use this name, so it has to stay.
pub type ReferencePitch = Pitch

pub data Reference { key: ReferenceKey, millihertz: ReferencePitch }

// A key as it's to be tuned. Its deviation from equal temperament is in microcents, and includes
// any shift.
pub data Note { key: Key, b: Inharmonicity, deviation: i128 }

// Returns the frequency of partial n. It's in millihertz, and not hertz, so that the reference
// pitch is a whole number, which a float holds exactly.
pub fn Note.partial_millihertz(self, n: Partial, reference: Reference) -> F64 {
  tempered = F64(@key - reference.key) * F64(microcents_per_semitone)
  microcents = tempered + F64(@deviation) + F64(sharpness(@b, n))
  F64(n * reference.millihertz) * (microcents / F64(microcents_per_octave)).exp2()
}

// Returns an octave's beats per second, in the order of the types. A positive rate means wide.
pub fn beat_rates(lower: Note, upper: Note, reference: Reference) -> [F64; 4] {
  require upper.key == lower.key + 12

  var rates = [0.0; 4]
  for m in 1..=4 {
    gap = upper.partial_millihertz(m, reference) - lower.partial_millihertz(2 * m, reference)
    rates[m - 1] = gap / 1000.0
  }

  rates
}

// The highest pitch that can be entered is 250 times the lowest, which is under eight octaves.
internal const max_interval = 8 * microcents_per_octave

// Returns how far a pitch lies above the reference pitch, to the nearest microcent.
internal fn microcents_above(millihertz: Pitch, reference: Reference) -> Int {
  claim -max_interval <= result <= max_interval

  octaves = (F64(millihertz) / F64(reference.millihertz)).log2()
  (octaves * F64(microcents_per_octave)).round().to_int(-max_interval, max_interval)
    else panic("the limits keep any two pitches within eight octaves")
}
