import ./octaves { Weight, octave_stretch }

const concert_pitch = Reference { key: 49, millihertz: 440_000 }

test "the reference key's first partial is exactly at pitch" (
  reference: Reference,
  b: Inharmonicity,
) {
  note = Note { key: reference.key, b, deviation: 0 }
  expect note.partial_millihertz(1, reference) == F64(reference.millihertz)
}

test "an ideal string's partials are whole multiples" (n: Partial) {
  note = Note { key: 1, b: 0, deviation: 0 }
  expect note.partial_millihertz(n, concert_pitch) == F64(27_500 * n)
}

test "the spec's second example" {
  lower = Note { key: 37, b: 100, deviation: -1_212_400 }
  upper = Note { key: 49, b: 100, deviation: 0 }
  expect beat_rates(lower, upper, concert_pitch).map(rate => rate.to_fixed(2))
    == ["0.24", "0.09", "-0.86", "-3.00"]
}

// The beats of the octave A3 to A4.
fn rates_at(stretch: Int, lower_b: Inharmonicity, upper_b: Inharmonicity) -> [F64; 4] {
  lower = Note { key: 37, b: lower_b, deviation: -stretch }
  beat_rates(lower, Note { key: 49, b: upper_b, deviation: 0 }, concert_pitch)
}

test "an octave that's tuned to one type doesn't beat in it, and a wider one is positive" (
  lower_b: Inharmonicity,
  upper_b: Inharmonicity,
) {
  for index in 0..4 {
    var weights: [Weight; 4] = [0; 4]
    weights[index] = 1
    stretch = octave_stretch(lower_b, upper_b, weights)
    expect rates_at(stretch, lower_b, upper_b)[index].abs() < 1e-9
    expect rates_at(stretch + 1, lower_b, upper_b)[index] > 0.0
    expect rates_at(stretch - 1, lower_b, upper_b)[index] < 0.0
  }
}

const octave: i128 = 1_200_000_000

// Counts how many of an octave's four rates are finite.
fn finite_rates(key: Key, b: Inharmonicity, deviations: (i128, i128), reference: Reference) -> Int {
  lower = Note { key, b, deviation: deviations.0 }
  upper = Note { key: key + 12, b, deviation: deviations.1 }
  beat_rates(lower, upper, reference).count(rate => rate.is_finite())
}

// A frequency rises with the key, the pitch and B, so these are the first rates to overflow.
test "beat rates are finite for any deviation up to 992 octaves, however flat" {
  highest = Reference { key: 13, millihertz: 5_000_000 }
  lower = each(i128.min_value(), 0, 992 * octave)
  upper = each(i128.min_value(), 0, 992 * octave)
  expect finite_rates(76, 30_000, (lower, upper), highest) == 4
  expect finite_rates(76, 30_000, (993 * octave, upper), highest) < 4
}

// And these are the last.
test "no beat rate is finite once either deviation reaches 1,016 octaves" {
  lowest = Reference { key: 88, millihertz: 20_000 }
  sharp = each(1016 * octave, i128.max_value())
  expect finite_rates(1, 0, each((sharp, 0), (0, sharp), (sharp, sharp)), lowest) == 0
  expect finite_rates(1, 0, (1015 * octave, 1015 * octave), lowest) > 0
}

fn interval(from: Pitch, to: Pitch) -> Int {
  microcents_above(to, Reference { key: 49, millihertz: from })
}

// The expected values were worked out to 50 digits.
test interval {
  440_000, 440_000  => 0
  440_000, 220_000  => -1_200_000_000
  440_000, 440_001  => 3935
  20_000, 5_000_000 => 9_558_941_142
  5_000_000, 20_000 => -9_558_941_142
}

test "an interval that's only just over 0.001 microcent from a tie is rounded the right way" {
  expect interval(20_000, 4_993_597) == 9_556_722_703   // .50135
  expect interval(20_000, 4_997_532) == 9_558_086_393   // .49870
  expect interval(440_000, 425_848) == -56_597_940      // .50118
  expect interval(440_000, 426_938) == -52_172_336      // .49853
  expect interval(5_000_000, 21_911) == -9_400_954_747  // .50104
  expect interval(5_000_000, 22_364) == -9_365_527_241  // .49873
}
