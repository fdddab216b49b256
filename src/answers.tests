import ./keyboard { Key }
import ./lines { Scanner }
import ./measurements { Measurement }

// Answers the lines from a fresh start, and returns the last answer.
fn last_answer(script: Str) -> Text {
  var settings = Settings.new(), raise = PitchRaise.new(), scanner = Scanner.new()
  scanner.feed(script, line => { _ = answer(edit settings, edit raise, line) })
  answer(edit settings, edit raise, scanner.finish())
}

test "a query needs a measurement, and a refused one doesn't count" {
  query = each("inharm 1", "target 1", "table", "beats 1")
  expect last_answer("ref 49 442000\nmeasure 49 30001\n{query}") == "error unmeasured\n"
}

test "a measurement outside the limits is out of range" {
  expect last_answer(each("measure 0 5", "measure 89 5", "measure 1 30001")) == "error range\n"
  expect last_answer(each("measure 1 0", "measure 88 30000")) == "ok\n"
}

test "the table is the target lines of all keys, in order" {
  setup = "measure 10 400\nmeasure 70 2500\nweights 40 0 2 1 0\n"
  var targets = ""
  for key in 1..=88 { targets.add(last_answer("{setup}target {key}")) }
  expect last_answer("{setup}table") == targets
}

test "a value that rounds to zero has no sign" {
  // The deviation is -217 microcents, and the 4:2 rate is about -0.004.
  setup = "measure 49 1\nweights 1 1 0 0 0\n"
  expect last_answer("{setup}target 48") == "48 1 0.000 415.305\n"
  expect last_answer("{setup}beats 37") == "37 0.00 0.00 -0.02 -0.04\n"
}

test "half a thousandth of a cent goes away from zero" {
  // Each octave is stretched by 649500 microcents.
  setup = "measure 49 250\nweights 1 1 0 0 0\n"
  expect last_answer("{setup}target 37") == "37 250 -0.650 219.917\n"
  expect last_answer("{setup}target 61") == "61 250 0.650 880.330\n"
}

test "half a millihertz rounds up" {
  expect last_answer("measure 49 0\nref 49 440001\ntarget 37") == "37 0 0.000 220.001\n"
}

test "only a key that has a reading can be forgotten, and that needs no measurement" {
  setup = "reading 49 430000\nreading 50 455000\n"
  expect last_answer("{setup}forget 49") == "ok\n"
  expect last_answer("{setup}forget 49\nforget 50") == "ok\n"
  expect last_answer("{setup}forget 48") == "error unread\n"
  expect last_answer("{setup}{each("forget 49", "newpass")}\nforget 49") == "error unread\n"
}

test "a pull needs a measurement first, and then a reading that wasn't refused" {
  query = each("pull 1", "pulls")
  expect last_answer("{each("", "reading 49 430000")}\n{query}") == "error unmeasured\n"
  expect last_answer("measure 49 100\nreading 49 19999\n{query}") == "error unread\n"
}

test "pulls is the pull lines of all keys, in order" {
  setup = "measure 10 400\nreading 20 81000\nreading 70 1400000\noverpull 40 30 10\n"
  var pulls = ""
  for key in 1..=88 { pulls.add(last_answer("{setup}pull {key}")) }
  expect last_answer("{setup}pulls") == pulls
}

test "an offset or a pull that rounds to zero has no sign" {
  // The offset is -346 microcents, and then 346.
  pitches = each("5000000\nreading 49 4999999", "4999999\nreading 49 5000000")
  expect last_answer("measure 49 0\nref 49 {pitches}\npull 49").starts_with("49 0.000 0.000 0.000 ")
}

test "a new pass needs no reading" { expect last_answer("newpass") == "ok\n" }

test "a shift of the reference key's note lowers the others, and is kept as entered" {
  setup = "measure 49 0\nsharpen {each(1, 49, 85)} 2000\nsharpen 40 1500\n"
  expect last_answer("{setup}target 49") == "49 0 0.000 440.000\n"
  expect last_answer("{setup}target 37") == "37 0 0.000 220.000\n"
  expect last_answer("{setup}target 40") == "40 0 -0.500 261.550\n"
  expect last_answer("{setup}reading 49 430000\npull 49") == "49 -39.800 9.950 9.950 442.536\n"
  expect last_answer("{setup}ref 51 493883\ntarget 49") == "49 0 2.000 440.508\n"
}

test "a reference on a shifted note is at pitch, and doesn't lose the shift" {
  setup = "measure 49 0\nsharpen 40 1500\nref 52 523250\n"
  expect last_answer("{setup}target 52") == "52 0 0.000 523.250\n"
  expect last_answer("{setup}target 40") == "40 0 0.000 261.625\n"
  expect last_answer("{setup}ref 49 440000\ntarget 40") == "40 0 1.500 261.852\n"
}

// The prover can't follow `exp2`. But a frequency rises with the key, the pitch, B and the
// deviation, so these are the largest numbers that `nearest_int` can get.
test "the highest frequency and the fastest beats can be printed" {
  reference = Reference { key: 13, millihertz: 5_000_000 }
  expect target_line(Note { key: 88, b: 30_000, deviation: max_deviation }, reference)
    == "88 30000 13193.920 776626509.770\n"

  expect pull_line(
    Note { key: 88, b: 30_000, deviation: max_deviation },
    KeyOffset { microcents: -1_200_000_000, is_suspect: true },
    Overpull { percent: 50, limit_cents: 100 },
    reference,
  ) == "88 -1200.000 100.000 13293.920 822807125.202 limited suspect\n"

  deviation = each(max_deviation, -max_deviation)
  lower = Note { key: 76, b: 30_000, deviation: -deviation }
  expect beats_line(lower, Note { key: 88, b: 30_000, deviation }, reference)
    .ends_with(if deviation > 0 { " 3890733452.26\n" } else { " -7995801685.58\n" })
}

// A generated line. Its numbers reach a little past their limits, so some lines are refused.
type NearKey = Int where 0 <= it <= 89
type NearB = Int where 0 <= it <= 30_001
type NearWeight = Int where 0 <= it <= 101
type NearPitch = Int where 19_999 <= it <= 5_000_001
type NearAmount = Int where 0 <= it <= 50_001
type NearPercent = Int where 0 <= it <= 51
type NearLimit = Int where 0 <= it <= 101

type Step =
  | measure(NearKey, NearB)
  | weights(NearKey, [NearWeight; 4])
  | reference(NearKey, NearPitch)
  | shift(ShiftStep)
  | inharm(NearKey)
  | target(NearKey)
  | beats(NearKey)
  | all_targets
  | mistake(Mistake, NearKey)
  | raise(RaiseStep)

type Direction = sharpen | flatten

data ShiftStep { direction: Direction, key: NearKey, amount: NearAmount }

type RaiseStep =
  | reading(NearKey, NearPitch)
  | forget(NearKey)
  | new_pass
  | overpull(NearKey, NearPercent, NearLimit)
  | pull(NearKey)
  | all_pulls

table Mistake  | verb: Str | rest: Str {
  unknown      | "tune"    | "5"
  too_few      | "weights" | "1 2 3"
  too_many     | "measure" | "5 5"
  negative     | "measure" | "-1"
  zero_weights | "weights" | "0 0 0 0"
  large_weight | "weights" | "1 2 3 101"
  low_pitch    | "ref"     | "440"
}

fn Step.line(self) -> Text {
  match self {
    :measure(key, b) => "measure {key} {b}"
    :weights(key, w) => "weights {key} {w[0]} {w[1]} {w[2]} {w[3]}"
    :reference(key, millihertz) => "ref {key} {millihertz}"
    :shift(shift) => "{shift.direction.name} {shift.key} {shift.amount}"
    :inharm(key) => "inharm {key}"
    :target(key) => "target {key}"
    :beats(key) => "beats {key}"
    :all_targets => "table"
    :mistake(mistake, key) => "{mistake.verb} {key} {mistake.rest}"
    :raise(:reading(key, millihertz)) => "reading {key} {millihertz}"
    :raise(:forget(key)) => "forget {key}"
    :raise(:new_pass) => "newpass"
    :raise(:overpull(key, percent, limit)) => "overpull {key} {percent} {limit}"
    :raise(:pull(key)) => "pull {key}"
    :raise(:all_pulls) => "pulls"
  }
}

// Returns one answer for each step.
fn answer_all(steps: [Step]) -> List<Text> {
  var settings = Settings.new()
  var raise = PitchRaise.new()
  var scanner = Scanner.new()
  var answers = List<Text>()
  for step in steps {
    scanner.feed("{step.line()}\n", line => answers.push(answer(edit settings, edit raise, line)))
  }

  answers
}

// After these steps, the answers have shown every key's target and pull.
const show_everything: List<Step> = [
  :measure(49, 100),
  :all_targets,
  :raise(:reading(49, 430_000)),
  :raise(:all_pulls),
]

test "P5: the reference key is exactly at pitch" (
  before: List<Step>,
  measurement: Measurement,
  after: List<Step>,
) {
  var steps = before + [Step.measure(measurement.key, measurement.b)] + after
  var key: NearKey = 49, millihertz = 440_000
  for step in steps {
    if step is :reference(k, pitch) and 13 <= k <= 88 and 20_000 <= pitch <= 5_000_000 {
      key = k
      millihertz = pitch
    }
  }

  steps.push(:target(key))
  target = answer_all(steps)[steps.size - 1]
  expect target.starts_with("{key} ")
  expect target.ends_with(" 0.000 {millihertz / 1000}.{(millihertz % 1000).zero_pad(3)}\n")
}

test "P6: removing the refused lines changes no other answer" (script: List<Step>) {
  steps = script + show_everything
  var kept = List<Step>(), kept_answers = List<Text>()
  for at, text in answer_all(steps) {
    if text.starts_with("error ") { continue }
    kept.push(steps[at])
    kept_answers.push(text)
  }

  expect answer_all(kept) == kept_answers
}

test "P6: swapping adjacent measurements of different keys changes no later answer" (
  before: List<Step>,
  first: (NearKey, NearB),
  second: (NearKey, NearB),
  after: List<Step>,
) {
  if first.0 == second.0 { return }

  pair = [Step.measure(first.0, first.1), Step.measure(second.0, second.1)]
  in_order = answer_all(before + pair + after + [Step.all_targets])
  var swapped = answer_all(before + pair.reversed() + after + [Step.all_targets])
  swapped.swap(before.size, before.size + 1)
  expect swapped == in_order
}

test "P6: swapping adjacent readings of different keys changes no later answer" (
  before: List<Step>,
  first: (NearKey, NearPitch),
  second: (NearKey, NearPitch),
  after: List<Step>,
) {
  if first.0 == second.0 { return }

  pair = [Step.raise(:reading(first.0, first.1)), Step.raise(:reading(second.0, second.1))]
  in_order = answer_all(before + pair + after + show_everything)
  var swapped = answer_all(before + pair.reversed() + after + show_everything)
  swapped.swap(before.size, before.size + 1)
  expect swapped == in_order
}

test "P8: taking out a pitch raise changes no other answer" (script: List<(Step, RaiseStep)>) {
  var steps = List<Step>()
  for (step, raise_step) in script { steps.extend([step, :raise(raise_step)]) }
  steps.extend(show_everything)

  var kept = List<Step>(), kept_answers = List<Text>()
  for at, text in answer_all(steps) {
    if steps[at] is :raise(_) { continue }
    kept.push(steps[at])
    kept_answers.push(text)
  }

  expect answer_all(kept) == kept_answers
}

test "P11: once every shift is back at 0, the answers are as if there had been none" (
  script: List<(Step, ShiftStep)>,
  direction: Direction,
  later: List<Step>,
) {
  var shifted = List<Step>()
  for (step, shift) in script { shifted.extend([step, :shift(shift)]) }
  for key in 40..52 {
    shifted.push(:shift(ShiftStep { direction, key, amount: 0 }))
  }

  plain = without_shifts(shifted)
  after = without_shifts(later) + show_everything
  expect answer_all(shifted + after)[shifted.size..] == answer_all(plain + after)[plain.size..]
}

fn without_shifts(steps: [Step]) -> List<Step> { steps.filter(step => step is not :shift(_)) }

data TypedReading { key: Key, is_mistyped: Bool }

// Answers the query for a piano that's 8 cents flat. A mistyped reading has a 0 too many in the
// bass, and is an octave low in the treble.
fn pulls_after(readings: [TypedReading], query: Str) -> Text {
  var script = "measure 49 0\n"
  for reading in readings {
    found = nearest_int(438_000.0 * (F64(reading.key - 49) / 12.0).exp2())
    slip = if reading.key <= 44 { found * 10 } else { found / 2 }
    script.add("reading {reading.key} {if reading.is_mistyped { slip } else { found }}\n")
  }

  last_answer(script + query)
}

test "P13: the marked pulls are just those that change when the mistyped readings are put right" (
  first: TypedReading,
  others: List<TypedReading>,
  key: Key,
) {
  typed = [first] + others
  corrected = typed.map(reading => TypedReading { ..reading, is_mistyped: false })
  for query in ["pulls", "pull {key}"] {
    right_answer = pulls_after(corrected, query)
    expect not right_answer.contains("suspect")

    right_lines = right_answer.lines()
    for at, line in pulls_after(typed, query).lines() {
      is_changed = line.trim_suffix(" suspect") != right_lines[at]
      expect line.ends_with(" suspect") == is_changed
    }
  }
}
