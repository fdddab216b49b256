// How far each key lies from its target, in microcents. Flat is negative.
import ./keyboard { Key }
import ./pitch { Reference, max_interval, microcents_above }
import ./pitch_raise { Readings }
import ./rounding { is_rounded }
import ./straight_line { Point, value_between }
import ./tuning { Tuning, max_deviation }
import ./units { microcents_per_semitone }

// From the reference pitch, it's at most `max_interval` to a reading, and the rest to a target.
const max_offset = max_interval + 87 * microcents_per_semitone + max_deviation

pub type Offset = Int where -max_offset <= it <= max_offset

// The offset of each key that has a reading. Key k is at index k - 1.
pub type ReadOffsets = [Offset?; 88]

// A key's offset, and whether a reading that it came from is suspect.
pub data KeyOffset { microcents: Offset, is_suspect: Bool }

// Compares each reading with its key's target (R9).
//
// A target is a whole number of microcents from the reference pitch. So only the interval from that
// pitch to the reading is rounded, and the rest is exact.
pub fn read_offsets(readings: Readings, tuning: Tuning, reference: Reference) -> ReadOffsets {
  require every deviation in tuning.shifted_deviations {
    -max_deviation <= deviation <= max_deviation
  }

  claim every at in 0..88 {
    if readings[at] is some(reading) {
      target = (at + 1 - reference.key) * 100_000_000 + tuning.shifted_deviations[at]
      result[at] is some(offset) and target + offset == microcents_above(reading, reference)
    } else {
      result[at] is none
    }
  }

  var offsets: ReadOffsets = [none; 88]
  for at in 0..88 {
    reading = readings[at] else continue
    target = (at + 1 - reference.key) * microcents_per_semitone + Int(tuning.shifted_deviations[at])
    offsets[at] = microcents_above(reading, reference) - target
  }

  offsets
}

// Gives any key's offset (R11, R19).
pub fn offset_of(read: ReadOffsets, key: Key) -> KeyOffset {
  require any offset in read { offset is not none }
  claim if read[key - 1] is some(own) { result.microcents == own }

  // Beyond the outermost read keys, the nearest one's offset holds.
  claim every p in 1..=88 {
    is_beyond = (key < p and is_unread(read, 0, p)) or (p < key and is_unread(read, p, 89))
    if is_beyond and read[p - 1] is some(nearest) { result.microcents == nearest }
  }

  claim every p in 1..key {
    every q in key + 1..=88 {
      if read[p - 1] is some(low) and read[q - 1] is some(high) and is_unread(read, p, q) {
        is_rounded(result.microcents, low * (q - key) + high * (key - p), q - p)
      }
    }
  }

  // No key is taken to be flatter than all the read keys, nor sharper.
  claim any other in read { other is some(offset) and offset <= result.microcents }
  claim any other in read { other is some(offset) and offset >= result.microcents }

  claim result.is_suspect == rests_on_suspect(read, key)

  // However the readings lie, an offset of more than 600 cents never goes unmarked.
  claim result.is_suspect or -600_000_000 <= result.microcents <= 600_000_000

  at = key - 1
  if read[at] is some(own) { return from_reading(own) }

  below = read[..at].find_last_where(offset => offset is not none)
  above = read[at..].find_where(offset => offset is not none).map(distance => at + distance)
  match (below, above) {
    (some(p), some(q)) => {
      low = read[p] else never
      high = read[q] else never
      KeyOffset {
        microcents: value_between(
          Point { key: p + 1, value: low },
          Point { key: q + 1, value: high },
          key,
        ),
        is_suspect: is_suspect(low) or is_suspect(high),
      }
    }
    (some(nearest), none) | (none, some(nearest)) => from_reading(read[nearest] else never)
    (none, none) => never
  }
}

// Says that the key takes its offset from a reading that's more than 600 cents off (R19). That's
// its own reading, or if it has none, one with no other reading between them.
pub spec fn rests_on_suspect(read: ReadOffsets, key: Key) -> Bool {
  any p in 1..=88 {
    is_used = p == key or (read[key - 1] is none and is_unread(read, min(p, key), max(p, key)))
    is_used and read[p - 1] is some(offset) and not (-600_000_000 <= offset <= 600_000_000)
  }
}

// Says that no key between these two has a reading.
spec fn is_unread(read: ReadOffsets, low: Int, high: Int) -> Bool {
  every at in 0..88 {
    if low < at + 1 < high { read[at] is none }
  }
}

// A reading that's more than half an octave from its target was probably mistyped.
fn is_suspect(offset: Offset) -> Bool { offset.abs() > 6 * microcents_per_semitone }

fn from_reading(offset: Offset) -> KeyOffset {
  KeyOffset { microcents: offset, is_suspect: is_suspect(offset) }
}
