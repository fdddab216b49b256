import ./measurements { Measurement }

fn evenly_measured() -> Settings {
  Settings { ..Settings.new(), measured: [Measurement { key: 49, b: 100 }] }
}

fn Tuning.stretch(self, key: Key) -> i128 { @note(key + 12).deviation - @note(key).deviation }

test "the spec's first example" {
  tuning = evenly_measured().tuning()
  expect tuning.note(49) == Note { key: 49, b: 100, deviation: 0 }
  expect tuning.note(43) == Note { key: 43, b: 100, deviation: -606_200 }
  expect tuning.note(37) == Note { key: 37, b: 100, deviation: -1_212_400 }
}

test "a weights row holds from its key up to the next row" {
  var settings = evenly_measured()
  settings.rows[29] = [1, 0, 0, 0]
  settings.rows[75] = [0, 1, 0, 0]
  settings.rows[76] = [0, 0, 0, 1]
  tuning = settings.tuning()
  expect tuning.stretch(each(1, 29)) == 1_212_400
  expect tuning.stretch(each(30, 75)) == 259_800
  expect tuning.stretch(76) == 1_039_200
}
