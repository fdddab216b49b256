// SPEC.md's promises about whole sessions, tried on generated ones.
import ../answers { last_answer }
import ../keyboard { Key }
import ../measurements { Measurement }
import ./steps { Direction, NearB, NearKey, NearPitch, RaiseStep, ShiftStep, Step, answer_all }

// After these steps, the answers have shown every key's target and pull.
const show_everything: List<Step> = [
  :measure(49, 100),
  :all_targets,
  :raise(:reading(49, 430_000)),
  :raise(:all_pulls),
]

test "P5: the reference key is exactly at pitch" (
  before: List<Step>,
  measurement: Measurement,
  after: List<Step>,
) {
  var steps = before + [Step.measure(measurement.key, measurement.b)] + after
  var key: NearKey = 49, millihertz = 440_000
  for step in steps {
    if step is :reference(k, pitch) and 13 <= k <= 88 and 20_000 <= pitch <= 5_000_000 {
      key = k
      millihertz = pitch
    }
  }

  steps.push(:target(key))
  target = answer_all(steps)[steps.size - 1]
  expect target.starts_with("{key} ")
  expect target.ends_with(" 0.000 {millihertz / 1000}.{(millihertz % 1000).zero_pad(3)}\n")
}

// Expects the steps that aren't removed to get the same answers without those that are.
fn expect_removable(script: [Step], is_removed: fn(Step, Str) -> Bool) {
  steps = script + show_everything
  var kept = List<Step>(), kept_answers = List<Text>()
  for at, text in answer_all(steps) {
    if is_removed(steps[at], text) { continue }
    kept.push(steps[at])
    kept_answers.push(text)
  }

  expect answer_all(kept) == kept_answers
}

test "P6: removing the refused lines changes no other answer" (script: List<Step>) {
  expect_removable(script, (_, text) => text.starts_with("error "))
}

test "P8: taking out a pitch raise changes no other answer" (script: List<(Step, RaiseStep)>) {
  var steps = List<Step>()
  for (step, raise_step) in script { steps.extend([step, :raise(raise_step)]) }
  expect_removable(steps, (step, _) => step is :raise(_))
}

// Expects every step to get the same answer, whichever of the pair comes first.
fn expect_swappable(before: [Step], pair: [Step; 2], after: [Step]) {
  // The table comes first, since `show_everything` replaces key 49's measurement.
  rest = after + [Step.all_targets] + show_everything
  var swapped = answer_all(before + pair.reversed() + rest)
  swapped.swap(before.size, before.size + 1)
  expect swapped == answer_all(before + pair + rest)
}

test "P6: swapping adjacent measurements of different keys changes no later answer" (
  before: List<Step>,
  first: (NearKey, NearB),
  second: (NearKey, NearB),
  after: List<Step>,
) {
  if first.0 == second.0 { return }

  expect_swappable(before, [:measure(first.0, first.1), :measure(second.0, second.1)], after)
}

test "P6: swapping adjacent readings of different keys changes no later answer" (
  before: List<Step>,
  first: (NearKey, NearPitch),
  second: (NearKey, NearPitch),
  after: List<Step>,
) {
  if first.0 == second.0 { return }

  pair = [Step.raise(:reading(first.0, first.1)), Step.raise(:reading(second.0, second.1))]
  expect_swappable(before, pair, after)
}

test "P11: once every shift is back at 0, the answers are as if there had been none" (
  script: List<(Step, ShiftStep)>,
  direction: Direction,
  later: List<Step>,
) {
  var shifted = List<Step>()
  for (step, shift) in script { shifted.extend([step, :shift(shift)]) }
  for key in 40..52 {
    shifted.push(:shift(ShiftStep { direction, key, amount: 0 }))
  }

  plain = without_shifts(shifted)
  after = without_shifts(later) + show_everything
  expect answer_all(shifted + after)[shifted.size..] == answer_all(plain + after)[plain.size..]
}

fn without_shifts(steps: [Step]) -> List<Step> { steps.filter(step => step is not :shift(_)) }

data TypedReading { key: Key, is_mistyped: Bool }

// Answers the query for a piano that's 8 cents flat. A mistyped reading has a 0 too many in the
// bass, and is an octave low in the treble.
fn pulls_after(readings: [TypedReading], query: Str) -> Text {
  var script = "measure 49 0\n"
  for reading in readings {
    found = (438_000.0 * (F64(reading.key - 49) / 12.0).exp2()).round().to_int() else never
    slip = if reading.key <= 44 { found * 10 } else { found / 2 }
    script.add("reading {reading.key} {if reading.is_mistyped { slip } else { found }}\n")
  }

  last_answer(script + query)
}

test "P13: the marked pulls are just those that change when the mistyped readings are put right" (
  first: TypedReading,
  others: List<TypedReading>,
  key: Key,
) {
  typed = [first] + others
  corrected = typed.map(reading => TypedReading { ..reading, is_mistyped: false })
  for query in ["pulls", "pull {key}"] {
    right_answer = pulls_after(corrected, query)
    expect not right_answer.contains("suspect")

    right_lines = right_answer.lines()
    for at, line in pulls_after(typed, query).lines() {
      is_changed = line.trim_suffix(" suspect") != right_lines[at]
      expect line.ends_with(" suspect") == is_changed
    }
  }
}
