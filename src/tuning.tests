import ./keyboard { ReferenceKey }
import ./measurements { Measurement }

fn evenly_measured() -> Settings {
  Settings { ..Settings.new(), measured: [Measurement { key: 49, b: 100 }] }
}

// How much wider an interval is than in equal temperament.
fn Tuning.widening(self, from: Key, to: Key) -> i128 { @note(to).deviation - @note(from).deviation }

fn Tuning.stretch(self, key: Key) -> i128 { @widening(key, key + 12) }

test "the spec's first example" {
  tuning = evenly_measured().tuning()
  expect tuning.note(49) == Note { key: 49, b: 100, deviation: 0 }
  expect tuning.note(43) == Note { key: 43, b: 100, deviation: -606_200 }
  expect tuning.note(37) == Note { key: 37, b: 100, deviation: -1_212_400 }
}

test "a weights row holds from its key up to the next row" {
  var settings = evenly_measured()
  settings.rows[29] = [1, 0, 0, 0]
  settings.rows[75] = [0, 1, 0, 0]
  settings.rows[76] = [0, 0, 0, 1]
  tuning = settings.tuning()
  expect tuning.stretch(each(1, 29)) == 1_212_400
  expect tuning.stretch(each(30, 75)) == 259_800
  expect tuning.stretch(76) == 1_039_200
}

test "a shift is added to each key of its note, and changes nothing else" {
  var settings = evenly_measured(), expected = settings.tuning()
  shift = each(1_500_000, -1000, max_shift, -max_shift)
  settings.shifts[3] = shift
  for c in [4, 16, 28, 40, 52, 64, 76, 88] { expected.shifted_deviations[c - 1] += shift }
  expect settings.tuning() == expected
}

test "a shift of the reference key's note moves the other eleven the other way" {
  var settings = evenly_measured(), expected = settings.tuning()
  settings.shifts[0] = 1_500_000
  for key in 1..=88 {
    if (key - 49) % 12 != 0 { expected.shifted_deviations[key - 1] -= 1_500_000 }
  }

  expect settings.tuning() == expected
}

test "no shifts move the reference key, or change an octave's stretch" (
  shifts: Shifts,
  reference: ReferenceKey,
) {
  var settings = evenly_measured()
  settings.shifts = shifts
  settings.reference.key = reference
  tuning = settings.tuning()
  expect tuning.note(reference).deviation == 0
  for key in 1..=76 { expect tuning.stretch(key) == 1_212_400 }
}

test "P12: the shifts change every interval by the difference of its notes' shifts" (
  shifts: Shifts,
  reference: ReferenceKey,
) {
  var settings = evenly_measured()
  settings.reference.key = reference
  plain = settings.tuning()
  settings.shifts = shifts
  shifted = settings.tuning()
  for from in 1..=88 {
    for to in from..=88 {
      expect shifted.widening(from, to) - plain.widening(from, to)
        == shifts[(to - 1) % 12] - shifts[(from - 1) % 12]
    }
  }
}
