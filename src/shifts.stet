// How far the tuner has moved each of the twelve notes, in every octave.
import ./keyboard { Key, ReferenceKey }

// A shift is in microcents, and flat is negative.
pub const max_shift = 50_000_000

pub type Shift = Int where -max_shift <= it <= max_shift

// The notes are in the order of keys 1 to 12, from A up to G sharp.
pub type Shifts = [Shift; 12]

pub fn note_index(key: Key) -> Int { (key - 1) % 12 }

// Gives what's added to a key's deviation (R17).
//
// The reference key has to stay at pitch. So its note isn't shifted, and that goes for all of the
// note's keys, or the octaves beside the reference key would lose their stretch (R18).
pub fn shift_of(shifts: Shifts, key: Key, reference: ReferenceKey) -> Shift {
  claim result == if (key - reference) % 12 == 0 { 0 } else { shifts[(key - 1) % 12] }

  note = note_index(key)
  if note == note_index(reference) { 0 } else { shifts[note] }
}

// The curve has key k's deviation at index k - 1.
pub fn add_shifts(edit curve: [i128; 88], shifts: Shifts, reference: ReferenceKey) {
  for lowest in 0..12 {
    shift = shift_of(shifts, lowest + 1, reference)
    if shift == 0 { continue }
    for at in lowest..88 by 12 { curve[at] += shift }
  }
}
