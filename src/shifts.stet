// How far the tuner has moved each of the twelve notes, in every octave.
import ./keyboard { Key, ReferenceKey }
import ./units { microcents_per_cent }

// A shift is in microcents, and flat is negative.
pub const max_shift = 50 * microcents_per_cent

pub type Shift = Int where -max_shift <= it <= max_shift

// The notes are in the order of keys 1 to 12, from A up to G sharp.
pub type Shifts = [Shift; 12]

pub fn note_index(key: Key) -> Int { (key - 1) % 12 }

// Gives what's added to a key's deviation (R17, R18).
//
// The reference key has to stay at pitch. So its note's shift is taken off all twelve, which leaves
// the intervals between them as they were entered.
pub fn net_shift(shifts: Shifts, key: Key, reference: ReferenceKey) -> Int {
  claim result == shifts[(key - 1) % 12] - shifts[(reference - 1) % 12]

  shifts[note_index(key)] - shifts[note_index(reference)]
}

// Turns unshifted deviations into shifted ones. The curve has key k at index k - 1.
pub fn add_shifts(edit curve: [i128; 88], shifts: Shifts, reference: ReferenceKey) {
  claim every at in 0..88 {
    curve[at] == (old curve)[at] + net_shift(shifts, at + 1, reference)
  }

  // No shifts move the reference key, or change an octave's stretch.
  claim curve[reference - 1] == (old curve)[reference - 1]
  claim every at in 0..76 {
    curve[at + 12] - curve[at] == (old curve)[at + 12] - (old curve)[at]
  }

  // With every shift at 0, no key moves (P11).
  claim if every shift in shifts { shift == 0 } { curve == old curve }

  // Every query runs this. For speed, it goes note by note, so that a shift is looked up once and
  // not for each key, and it skips the notes that don't move, which is usually all of them.
  for lowest in 0..12 {
    invariant every k in 0..88 {
      is_done = k % 12 < lowest
      curve[k] == (old curve)[k] + if is_done { net_shift(shifts, k + 1, reference) } else { 0 }
    }

    shift = net_shift(shifts, lowest + 1, reference)
    if shift == 0 { continue }
    for at in lowest..88 by 12 { curve[at] += shift }
  }
}
