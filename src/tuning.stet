// The settings that a tuner has made, and the tuning that follows from them.
import ./curve { deviations, deviations_are_bounded }
import ./keyboard { Key }
import ./measurements { Inharmonicity, Measurements, interpolate }
import ./octaves { Weights, is_compromise, max_stretch, octave_stretch }
import ./pitch { Note, Reference }
import ./rows { Rows, find_row, row_in_force, single_row }
import ./shifts { Shifts, add_shifts, max_shift, net_shift }

pub data Settings {
  measured: Measurements,
  rows: Rows<Weights>,
  reference: Reference,
  shifts: Shifts,  // one for each note
}

// The settings at start (R2).
pub fn Settings.new() -> Settings {
  claim result.measured.is_empty()
  claim result.rows[0] == [1, 1, 1, 0] and every at in 1..88 { result.rows[at] is none }
  claim result.reference.key == 49 and result.reference.millihertz == 440_000
  claim every shift in result.shifts { shift == 0 }

  Settings {
    measured: [],
    rows: single_row<Weights>([1, 1, 1, 0]),
    reference: Reference { key: 49, millihertz: 440_000 },
    shifts: [0; 12],
  }
}

// A deviation adds up part of the reference octave's stretch, at most seven whole ones, and the
// difference of two shifts.
pub const max_deviation = 8 * max_stretch + 2 * max_shift

// Both arrays have key k at index k - 1.
pub data Tuning { inharmonicities: [Inharmonicity; 88], shifted_deviations: [i128; 88] }

pub fn Tuning.note(self, key: Key) -> Note {
  claim result.key == key
  claim result.b == @inharmonicities[key - 1] and result.deviation == @shifted_deviations[key - 1]

  Note { key, b: @inharmonicities[key - 1], deviation: @shifted_deviations[key - 1] }
}

// Fills in every key's B, stretches the octaves by them, and then shifts the notes.
pub fn Settings.tuning(self) -> Tuning {
  require not @measured.is_empty()
  claim every at in 0..88 { result.inharmonicities[at] == interpolate(@measured, at + 1) }

  // Each key lies its net shift away from the stretch curve, which src/curve.stet's claims
  // describe.
  spec shifted = result.shifted_deviations
  spec unshifted = deviations(octave_stretches(result.inharmonicities, @rows), @reference.key)
  claim every at in 0..88 {
    shifted[at] == unshifted[at] + net_shift(@shifts, at + 1, @reference.key)
  }

  // Whatever the shifts, the reference key is at pitch, and each octave is stretched by the last
  // row that starts at or below its lower key.
  claim shifted[@reference.key - 1] == 0
  claim every at in 0..76 {
    row_in_force(@rows, at) is some(weights)
      and is_compromise(
        shifted[at + 12] - shifted[at],
        result.inharmonicities[at],
        result.inharmonicities[at + 12],
        weights,
      )
  }

  claim every deviation in shifted { -max_deviation <= deviation <= max_deviation }

  var inharmonicities: [Inharmonicity; 88] = [0; 88]
  for at in 0..88 { inharmonicities[at] = interpolate(@measured, at + 1) }

  stretches = octave_stretches(inharmonicities, @rows)
  proof deviations_are_bounded(stretches, @reference.key, max_stretch)
  var curve = deviations(stretches, @reference.key)
  add_shifts(edit curve, @shifts, @reference.key)
  Tuning { inharmonicities, shifted_deviations: curve }
}

// A temperament is its intervals. Whichever key is the reference, the shifts change the interval
// between any two keys by exactly the difference of their notes' shifts (P12).
pub proof fn shifts_set_intervals(settings: Settings, from: Key, to: Key) {
  require not settings.measured.is_empty()

  spec shifted = settings.tuning().shifted_deviations
  spec plain = Settings { ..settings, shifts: [0; 12] }.tuning().shifted_deviations
  claim (shifted[to - 1] - shifted[from - 1]) - (plain[to - 1] - plain[from - 1])
    == settings.shifts[(to - 1) % 12] - settings.shifts[(from - 1) % 12]
}

// Gives each octave's stretch, with that of the octave above key k at index k - 1 (R5).
fn octave_stretches(inharmonicities: [Inharmonicity; 88], rows: Rows<Weights>) -> [Int; 76] {
  claim every stretch in result { -max_stretch <= stretch <= max_stretch }
  claim every at in 0..76 {
    row_in_force(rows, at) is some(row)
      and is_compromise(result[at], inharmonicities[at], inharmonicities[at + 12], row)
  }

  // For speed, this goes down a row at a time, and doesn't search again for each octave.
  var stretches = [0; 76], at = 76
  while at > 0 {
    (weights, start) = find_row(rows, at)
    loop {
      invariant every done in at..76 {
        row_in_force(rows, done) is some(row)
          and is_compromise(stretches[done], inharmonicities[done], inharmonicities[done + 12], row)
      }

      at -= 1
      stretches[at] = octave_stretch(inharmonicities[at], inharmonicities[at + 12], weights)
      if at < start { break }
    }
  }

  stretches
}
