// What SPEC.md asks of a line, for the claims in answers.stet.
//
// The words and limits are written out again on purpose. If they came from the code, one slip would
// change both the code and the claims that check it.
import ./commands { RaiseQuery, Refusal, TuningQuery }
import ./lines { Line, huge, kept_arguments, kept_name_bytes }
import ./measurements { Measurements }
import ./octaves { Weights }
import ./pitch_raise { Overpull, PitchRaise, Readings }
import ./rows { Rows }
import ./shifts { Shifts }
import ./tuning { Settings }

pub spec fn is_ignored(line: Line) -> Bool { line.name.size == 0 or line.name[0] == '#' }

spec fn is_command(line: Line, word: Str) -> Bool { line.name == word.bytes }

pub spec fn is_query(line: Line) -> Bool { is_tuning_query(line) or is_raise_query(line) }

spec fn is_tuning_query(line: Line) -> Bool {
  is_command(line, "inharm")
    or is_command(line, "target")
    or is_command(line, "table")
    or is_command(line, "beats")
}

spec fn is_raise_query(line: Line) -> Bool { is_command(line, "pull") or is_command(line, "pulls") }

spec fn is_shift_command(line: Line) -> Bool {
  is_command(line, "sharpen") or is_command(line, "flatten")
}

pub spec fn is_raise_command(line: Line) -> Bool {
  is_command(line, "reading")
    or is_command(line, "forget")
    or is_command(line, "newpass")
    or is_command(line, "overpull")
    or is_raise_query(line)
}

// The number in an argument. One that's absent or isn't a number gives -1, which no limit allows.
spec fn number(line: Line, at: Int) -> Int {
  if 0 <= at < line.arguments.size and line.arguments[at] is some(value) { value } else { -1 }
}

// The query of the tuning that a line makes, if its key is within the limits.
pub spec fn tuning_query_of(line: Line) -> TuningQuery? {
  key = number(line, 0)
  if is_command(line, "inharm") and 1 <= key <= 88 { return :inharm(key) }
  if is_command(line, "target") and 1 <= key <= 88 { return :target(key) }
  if is_command(line, "beats") and 1 <= key <= 76 { return :beats(key) }
  if is_command(line, "table") { :all_targets } else { none }
}

// The same, of the pitch raise.
pub spec fn raise_query_of(line: Line) -> RaiseQuery? {
  key = number(line, 0)
  if is_command(line, "pull") and 1 <= key <= 88 { return :pull(key) }
  if is_command(line, "pulls") { :all_pulls } else { none }
}

// The first of the failures that applies, or none if the line has to be accepted.
pub spec fn first_refusal(line: Line, has_measurement: Bool, readings: Readings) -> Refusal? {
  wanted = arguments_wanted(line) else return :unknown
  if line.arguments.size < wanted { return :missing }
  if line.arguments.size > wanted or any argument in line.arguments { argument is none } {
    return :malformed
  }

  if not is_within_limits(line) { return :range }
  if is_command(line, "weights") and every at in 1..=4 { number(line, at) == 0 } { return :zero }
  if is_query(line) and not has_measurement { return :unmeasured }
  if is_raise_query(line) and every reading in readings { reading is none } { return :unread }
  if is_command(line, "forget") and not is_read(readings, number(line, 0)) { return :unread }
  none
}

spec fn is_read(readings: Readings, key: Int) -> Bool {
  1 <= key <= 88 and readings[key - 1] is not none
}

spec fn arguments_wanted(line: Line) -> Int? {
  if is_command(line, "table") or is_command(line, "newpass") or is_command(line, "pulls") {
    return 0
  }

  if is_query(line) or is_command(line, "forget") { return 1 }
  if is_command(line, "measure") or is_command(line, "ref") { return 2 }
  if is_command(line, "reading") or is_shift_command(line) { return 2 }
  if is_command(line, "overpull") { return 3 }
  if is_command(line, "weights") { return 5 }
  none
}

spec fn is_within_limits(line: Line) -> Bool {
  if arguments_wanted(line) == 0 { return true }

  key = number(line, 0)
  if is_command(line, "measure") { return 1 <= key <= 88 and 0 <= number(line, 1) <= 30_000 }
  if is_command(line, "weights") {
    return 1 <= key <= 88 and every at in 1..=4 { 0 <= number(line, at) <= 100 }
  }

  if is_command(line, "ref") {
    return 13 <= key <= 88 and 20_000 <= number(line, 1) <= 5_000_000
  }

  if is_command(line, "reading") {
    return 1 <= key <= 88 and 20_000 <= number(line, 1) <= 5_000_000
  }

  if is_command(line, "overpull") {
    return 1 <= key <= 88 and 0 <= number(line, 1) <= 50 and 0 <= number(line, 2) <= 100
  }

  if is_shift_command(line) { return 1 <= key <= 88 and 0 <= number(line, 1) <= 50_000 }
  if is_command(line, "beats") { return 1 <= key <= 76 }
  1 <= key <= 88
}

// A line that reaches one of the scanner's bounds is refused as it would be whole.
pub proof fn cutting_loses_nothing(line: Line, has_measurement: Bool, readings: Readings) {
  spec refused = first_refusal(line, has_measurement, readings)
  claim if line.name.size >= kept_name_bytes { refused == :unknown }
  claim if line.arguments.size >= kept_arguments { refused is some(:unknown | :malformed) }
  claim if any at in 0..line.arguments.size { number(line, at) >= huge } {
    refused is some(:unknown | :missing | :malformed | :range)
  }
}

pub spec fn error_line(refusal: Refusal) -> Str {
  match refusal {
    :unknown => "error unknown\n"
    :missing => "error missing\n"
    :malformed => "error malformed\n"
    :range => "error range\n"
    :zero => "error zero\n"
    :unmeasured => "error unmeasured\n"
    :unread => "error unread\n"
  }
}

// A query's answer starts with a key, so it can't be taken for `ok` or an error.
pub spec fn starts_with_digit(text: [u8]) -> Bool { text.size > 0 and '0' <= text[0] <= '9' }

// Says that the settings hold what an accepted `measure`, `weights`, `ref`, `sharpen` or `flatten`
// entered, and are otherwise as they were.
pub spec fn is_tuning_stored(line: Line, before: Settings, after: Settings) -> Bool {
  key = number(line, 0)
  if is_command(line, "measure") {
    is_measurement_stored(key, number(line, 1), before.measured, after.measured)
      and after.rows == before.rows
      and after.reference == before.reference
      and after.shifts == before.shifts
  } else if is_command(line, "weights") {
    is_row_stored(line, before.rows, after.rows)
      and after.measured == before.measured
      and after.reference == before.reference
      and after.shifts == before.shifts
  } else if is_shift_command(line) {
    is_shift_stored(line, before.shifts, after.shifts)
      and after.measured == before.measured
      and after.rows == before.rows
      and after.reference == before.reference
  } else if is_command(line, "ref") {
    after.reference.key == key
      and after.reference.millihertz == number(line, 1)
      and after.measured == before.measured
      and after.rows == before.rows
      and after.shifts == before.shifts
  } else {
    false
  }
}

spec fn is_measurement_stored(key: Int, b: Int, before: Measurements, after: Measurements) -> Bool {
  is_added = any pair in after { pair.key == key and pair.b == b }
  is_none_lost = every pair in before { pair.key == key or after.has(pair) }
  is_none_made_up = every pair in after {
    if pair.key == key { pair.b == b } else { before.has(pair) }
  }

  is_added and is_none_lost and is_none_made_up
}

spec fn is_row_stored(line: Line, before: Rows<Weights>, after: Rows<Weights>) -> Bool {
  every at in 0..88 {
    if at + 1 == number(line, 0) {
      after[at] is some(row) and every m in 1..=4 { row[m - 1] == number(line, m) }
    } else {
      after[at] == before[at]
    }
  }
}

spec fn is_shift_stored(line: Line, before: Shifts, after: Shifts) -> Bool {
  microcents = number(line, 1) * if is_command(line, "sharpen") { 1000 } else { -1000 }
  every at in 0..12 {
    after[at] == if names_note(line, at) { microcents } else { before[at] }
  }
}

// Says that the line's key is a whole number of octaves from the lowest key of this note.
spec fn names_note(line: Line, at: Int) -> Bool { (number(line, 0) - (at + 1)) % 12 == 0 }

// Says that the pitch raise holds what one of its accepted changes entered, and is otherwise as it
// was.
pub spec fn is_raise_stored(line: Line, before: PitchRaise, after: PitchRaise) -> Bool {
  if is_command(line, "overpull") {
    is_overpull_stored(line, before.rows, after.rows) and after.readings == before.readings
  } else {
    are_readings_stored(line, before.readings, after.readings) and after.rows == before.rows
  }
}

spec fn is_overpull_stored(line: Line, before: Rows<Overpull>, after: Rows<Overpull>) -> Bool {
  every at in 0..88 {
    if at + 1 == number(line, 0) {
      after[at] is some(row)
        and row.percent == number(line, 1)
        and row.limit_cents == number(line, 2)
    } else {
      after[at] == before[at]
    }
  }
}

spec fn are_readings_stored(line: Line, before: Readings, after: Readings) -> Bool {
  every at in 0..88 {
    is_named = at + 1 == number(line, 0)
    if is_command(line, "reading") and is_named {
      after[at] is some(reading) and reading == number(line, 1)
    } else if is_command(line, "newpass") or (is_command(line, "forget") and is_named) {
      after[at] is none
    } else {
      after[at] == before[at]
    }
  }
}

// Says that each measurement stays, unless the line measures its key again.
pub spec fn keeps_measurements(line: Line, before: Measurements, after: Measurements) -> Bool {
  every pair in before {
    after.has(pair) or (is_command(line, "measure") and number(line, 0) == pair.key)
  }
}

// Says that each reading stays, unless the line names its key or starts a new pass (P9).
pub spec fn keeps_readings(line: Line, before: Readings, after: Readings) -> Bool {
  every at in 0..88 {
    after[at] == before[at]
      or is_command(line, "newpass")
      or ((is_command(line, "reading") or is_command(line, "forget")) and number(line, 0) == at + 1)
  }
}

// Says that each shift stays, unless the line enters another for its note (P10).
pub spec fn keeps_shifts(line: Line, before: Shifts, after: Shifts) -> Bool {
  every at in 0..12 {
    after[at] == before[at] or (is_shift_command(line) and names_note(line, at))
  }
}
