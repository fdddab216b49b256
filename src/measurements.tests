fn measure_all(pairs: [(Int, Int)]) -> Measurements {
  var measured: Measurements = []
  for (key, b) in pairs { measured = apply_measurement(measured, key, b).0 }
  measured
}

fn as_pairs(measured: Measurements) -> List<(Int, Int)> {
  measured.map(pair => (Int(pair.key), Int(pair.b)))
}

test "measurements are kept in key order, and a key's latest one replaces the others" {
  measured = measure_all([(50, 205), (88, 30_000), (1, 0), (40, 100), (50, 7)])
  expect as_pairs(measured) == [(1, 0), (40, 100), (50, 7), (88, 30_000)]
}

test "a measurement outside the limits is refused" {
  measured = measure_all([(49, 100)])
  (key, b) = each((0, 5), (89, 5), (49, -1), (49, 30_001), (Int.min_value(), Int.max_value()))
  expect apply_measurement(measured, key, b) == (measured, false)
}

test "a key between two measured keys is on the line between them, and a half rounds up" {
  measured = measure_all([(40, 100), (50, 205), (60, 0)])
  expect [40, 41, 44, 45, 50, 55, 59].map(key => Int(interpolate(measured, key)))
    == [100, 111, 142, 153, 205, 103, 21]
}

test "beyond the outermost measured keys, the nearest value holds" {
  measured = measure_all([(40, 100), (50, 205)])
  expect interpolate(measured, each(1, 30, 39)) == 100
  expect interpolate(measured, each(51, 60, 88)) == 205
}

test "one measurement gives every key its value" (key: Key, only: Measurement) {
  expect interpolate([only], key) == only.b
}
