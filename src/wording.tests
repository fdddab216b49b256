// The prover can't follow `exp2`. But a frequency rises with the key, the pitch, B and the
// deviation, so these are the largest numbers that `nearest_int` can get.
test "the highest frequency and the fastest beats can be printed" {
  reference = Reference { key: 13, millihertz: 5_000_000 }
  expect target_line(Note { key: 88, b: 30_000, deviation: max_deviation }, reference)
    == "88 30000 13193.920 776626509.770\n"

  expect pull_line(
    Note { key: 88, b: 30_000, deviation: max_deviation },
    KeyOffset { microcents: -1_200_000_000, is_suspect: true },
    Overpull { percent: 50, limit_cents: 100 },
    reference,
  ) == "88 -1200.000 100.000 13293.920 822807125.202 limited suspect\n"

  deviation = each(max_deviation, -max_deviation)
  lower = Note { key: 76, b: 30_000, deviation: -deviation }
  expect beats_line(lower, Note { key: 88, b: 30_000, deviation }, reference)
    .ends_with(if deviation > 0 { " 3890733452.26\n" } else { " -7995801685.58\n" })
}
