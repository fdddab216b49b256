import ./measurements { Measurement, Measurements, apply_measurement, interpolate }
import ./tuning { Settings }

fn with_offsets(pairs: [(Key, Offset)]) -> ReadOffsets {
  var read: ReadOffsets = [none; 88]
  for (key, offset) in pairs { read[key - 1] = offset }
  read
}

test "a reading is compared with its key's stretched target" {
  settings = Settings { ..Settings.new(), measured: [Measurement { key: 49, b: 100 }] }
  var readings: Readings = [none; 88]
  readings[36] = 220_000
  readings[48] = 430_000
  readings[60] = 880_000
  expect read_offsets(readings, settings.tuning(), settings.reference)
    == with_offsets([(37, 1_212_400), (49, -39_800_237), (61, -1_212_400)])
}

test "a key between read keys is on the line between them, and a half goes away from zero" {
  sign = each(1, -1)
  read = with_offsets([(40, 100 * sign), (50, 205 * sign), (52, -206 * sign)])
  expect [40, 41, 44, 45, 50, 51, 52].map(key => offset_of(read, key).microcents * sign)
    == [100, 111, 142, 153, 205, -1, -206]
}

test "beyond the outermost read keys, the nearest offset holds" {
  read = with_offsets([(40, -100), (50, 205)])
  expect offset_of(read, each(1, 39)).microcents == -100
  expect offset_of(read, each(51, 88)).microcents == 205
}

test "offsets are filled in just as B is" (first: Measurement, others: List<Measurement>) {
  var measured: Measurements = [], read: ReadOffsets = [none; 88]
  for pair in [first] + others {
    measured = apply_measurement(measured, pair.key, pair.b).0
    read[pair.key - 1] = -pair.b
  }

  for key in 1..=88 {
    expect offset_of(read, key).microcents == -interpolate(measured, key)
  }
}

test "a reading is suspect from one microcent past 600 cents, either way" {
  sign = each(1, -1)
  key = each(1, 49, 88)
  expect not offset_of(with_offsets([(49, 600_000_000 * sign)]), key).is_suspect
  expect offset_of(with_offsets([(49, 600_000_001 * sign)]), key).is_suspect
}

test "a suspect reading marks the keys as far as the next read key on each side" {
  read = with_offsets([(20, 0), (30, -700_000_000), (40, 0), (41, 700_000_000), (80, 0)])
  for key in 1..=88 {
    expect offset_of(read, key).is_suspect == (20 < key < 80 and key != 40)
  }
}

test "a key between two suspect readings is marked, even if they cancel out" {
  read = with_offsets([(40, -700_000_000), (50, 700_000_000)])
  expect offset_of(read, 45) == KeyOffset { microcents: 0, is_suspect: true }
}
