// Carries out each line, and words its answer.
import ./commands { TuningChange, TuningQuery, RaiseChange, RaiseQuery, Refusal }
import ./line_rules {
  error_line, first_refusal, is_command, is_ignored, is_query, is_raise_command, is_raise_stored,
  is_shift_command, is_tuning_stored, names_note, number, starts_with_digit,
}
import ./lines { Line }
import ./measurements { apply_measurement, interpolate }
import ./offsets { KeyOffset, offset_of, read_offsets, rests_on_suspect }
import ./pitch { Note, Reference, beat_rates }
import ./pitch_raise { Overpull, PitchRaise }
import ./pulls { pull_for }
import ./rounding { divide_rounded, is_rounded }
import ./shifts { note_index }
import ./tuning { Settings, max_deviation }
import ./units { microcents_per_millicent }

// A Decimal prints all of its places, and has no negative zero.
type Thousandths = Decimal(3)
type Hundredths = Decimal(2)

// Returns all that's printed for the line, with its line ends.
pub fn answer(edit settings: Settings, edit raise: PitchRaise, line: Line) -> Text {
  // A line gets the first error word that applies, and is accepted if none does.
  spec refused = first_refusal(line, (old settings).measured.size > 0, (old raise).readings)
  claim if is_ignored(line) {
    result == ""
  } else if refused is some(refusal) {
    result == error_line(refusal)
  } else if is_query(line) {
    starts_with_digit(result)
  } else {
    result == "ok\n"
  }

  // An accepted change is stored as it was entered, and no other line changes anything.
  spec is_change = refused is none and not is_query(line)
  claim if is_change and not is_raise_command(line) {
    is_tuning_stored(line, old settings, settings)
  } else {
    identical(settings, old settings)
  }

  claim if is_change and is_raise_command(line) {
    is_raise_stored(line, old raise, raise)
  } else {
    identical(raise, old raise)
  }

  // Whatever the line is, a measurement stays until its own key is measured again.
  claim every pair in (old settings).measured {
    settings.measured.has(pair) or (is_command(line, "measure") and number(line, 0) == pair.key)
  }

  // Whatever the line is, a reading stays until a line names its key or starts a new pass (P9).
  claim every at in 0..88 {
    raise.readings[at] == (old raise).readings[at]
      or is_command(line, "newpass")
      or ((is_command(line, "reading") or is_command(line, "forget")) and number(line, 0) == at + 1)
  }

  // Whatever the line is, a shift stays until another is entered for its note (P10).
  claim every at in 0..12 {
    settings.shifts[at] == (old settings).shifts[at]
      or (is_shift_command(line) and names_note(line, at))
  }

  // A query is answered for the key that it names, from the settings at that moment.
  spec key = number(line, 0)
  claim if refused is none and is_command(line, "inharm") {
    result == "{key} {interpolate(settings.measured, key)}\n"
  }

  claim if refused is none and is_command(line, "target") {
    result == target_line(settings.tuning().note(key), settings.reference)
  }

  claim if refused is none and is_command(line, "beats") {
    tuning = settings.tuning()
    result == beats_line(tuning.note(key), tuning.note(key + 12), settings.reference)
  }

  claim if refused is none and is_command(line, "table") {
    report_tuning(settings, :all_targets) returns text and result == text
  }

  claim if refused is none and is_command(line, "pull") {
    tuning = settings.tuning()
    offset = offset_of(read_offsets(raise.readings, tuning, settings.reference), key)
    result == pull_line(tuning.note(key), offset, raise.row(key), settings.reference)
  }

  // A pull is marked exactly when it rests on a suspect reading (P13).
  claim if refused is none and is_command(line, "pull") {
    read = read_offsets(raise.readings, settings.tuning(), settings.reference)
    result.ends_with(" suspect\n") == rests_on_suspect(read, key)
  }

  if line.is_blank_or_comment() { return "" }
  carry_out(edit settings, edit raise, line) catch refusal { "error {refusal.name}\n" }
}

fn carry_out(edit settings: Settings, edit raise: PitchRaise, line: Line) -> Text {
  spec refused = first_refusal(line, (old settings).measured.size > 0, (old raise).readings)
  claim succeeds == (refused is none)
  claim if fails refusal { refused == refusal }
  claim if succeeds and not is_query(line) {
    if is_raise_command(line) {
      is_raise_stored(line, old raise, raise)
    } else {
      is_tuning_stored(line, old settings, settings)
    }
  }

  // Neither a refused line nor a query changes anything.
  claim if fails or is_query(line) {
    identical(settings, old settings) and identical(raise, old raise)
  }

  // A pitch raise never changes the settings, and nothing else changes a pitch raise.
  claim if is_raise_command(line) {
    identical(settings, old settings)
  } else {
    identical(raise, old raise)
  }

  // A query's answer is its report. Only a pull's is given the pitch raise (P8).
  claim if commands.parse(line) returns :tuning_query(query) and succeeds {
    report_tuning(settings, query) returns text and result == text
  }

  claim if commands.parse(line) returns :raise_query(query) and succeeds {
    report_raise(settings, raise, query) returns text and result == text
  }

  match commands.parse(line) {
    :tuning_change(change) => {
      apply_to_tuning(edit settings, change)
      "ok\n"
    }
    :tuning_query(query) => report_tuning(settings, query)
    :raise_change(change) => {
      apply_to_raise(edit raise, change)
      "ok\n"
    }
    :raise_query(query) => report_raise(settings, raise, query)
  }
}

fn apply_to_tuning(edit settings: Settings, change: TuningChange) {
  match change {
    :measure(key, b) => {
      (measured, is_allowed) = apply_measurement(settings.measured, key, b)
      if not is_allowed { fail Refusal.range }
      settings.measured = measured
    }
    :weights(key, weights) => settings.rows[key - 1] = weights
    :reference(reference) => settings.reference = reference
    :shift(key, shift) => settings.shifts[note_index(key)] = shift
  }
}

fn apply_to_raise(edit raise: PitchRaise, change: RaiseChange) {
  match change {
    :reading(key, reading) => raise.readings[key - 1] = reading
    :forget(key) => {
      if raise.readings[key - 1] is none { fail Refusal.unread }
      raise.readings[key - 1] = none
    }
    :new_pass => raise.readings = [none; 88]
    :overpull(key, row) => raise.rows[key - 1] = row
  }
}

fn report_tuning(settings: Settings, query: TuningQuery) -> Text {
  claim if succeeds { starts_with_digit(result) }
  claim if succeeds and query is :inharm(key) {
    result == "{key} {interpolate(settings.measured, key)}\n"
  }

  claim if succeeds and query is :target(key) {
    result == target_line(settings.tuning().note(key), settings.reference)
  }

  claim if succeeds and query is :beats(key) {
    tuning = settings.tuning()
    result == beats_line(tuning.note(key), tuning.note(key + 12), settings.reference)
  }

  if settings.measured.is_empty() { fail Refusal.unmeasured }

  tuning = settings.tuning()
  match query {
    :inharm(key) => "{key} {tuning.note(key).b}\n"
    :target(key) => target_line(tuning.note(key), settings.reference)
    :all_targets => {
      var text = ""
      for key in 1..=88 { text.add(target_line(tuning.note(key), settings.reference)) }
      text
    }
    :beats(key) => beats_line(tuning.note(key), tuning.note(key + 12), settings.reference)
  }
}

fn report_raise(settings: Settings, raise: PitchRaise, query: RaiseQuery) -> Text {
  claim if succeeds { starts_with_digit(result) }
  claim if succeeds and query is :pull(key) {
    tuning = settings.tuning()
    offset = offset_of(read_offsets(raise.readings, tuning, settings.reference), key)
    result == pull_line(tuning.note(key), offset, raise.row(key), settings.reference)
  }

  claim if succeeds and query is :pull(key) {
    offsets = read_offsets(raise.readings, settings.tuning(), settings.reference)
    result.ends_with(" suspect\n") == rests_on_suspect(offsets, key)
  }

  if settings.measured.is_empty() { fail Refusal.unmeasured }
  if raise.readings.all(reading => reading is none) { fail Refusal.unread }

  tuning = settings.tuning()
  reference = settings.reference
  read = read_offsets(raise.readings, tuning, reference)
  match query {
    :pull(key) => pull_line(tuning.note(key), offset_of(read, key), raise.row(key), reference)
    :all_pulls => {
      var text = ""
      for key in 1..=88 {
        text.add(pull_line(tuning.note(key), offset_of(read, key), raise.row(key), reference))
      }

      text
    }
  }
}

fn target_line(note: Note, reference: Reference) -> Text {
  require -max_deviation <= note.deviation <= max_deviation
  claim result.starts_with("{note.key} {note.b} {to_cents(Int(note.deviation))} ")

  cents = to_cents(Int(note.deviation))
  hertz = to_hertz(note, reference)
  "{note.key} {note.b} {cents} {hertz}\n"
}

fn pull_line(note: Note, offset: KeyOffset, row: Overpull, reference: Reference) -> Text {
  require -max_deviation <= note.deviation <= max_deviation
  spec pulled = pull_for(offset.microcents, row)
  spec aimed = Int(note.deviation) + pulled.microcents
  claim result.starts_with(
    "{note.key} {to_cents(offset.microcents)} {to_cents(pulled.microcents)} {to_cents(aimed)} "
  )
  claim result.ends_with(" suspect\n") == offset.is_suspect
  claim result.ends_with(" limited\n") == (pulled.is_limited and not offset.is_suspect)
  claim result.ends_with(" limited suspect\n") == (pulled.is_limited and offset.is_suspect)

  pull = pull_for(offset.microcents, row)
  aim = Note { ..note, deviation: note.deviation + pull.microcents }
  cents = to_cents(Int(aim.deviation))
  hertz = to_hertz(aim, reference)
  var text = "{note.key} {to_cents(offset.microcents)} {to_cents(pull.microcents)} {cents} {hertz}"
  spec last_digit = text.size - 1
  if pull.is_limited { text.add(" limited") }
  if offset.is_suspect { text.add(" suspect") }

  // The numbers end with a digit, so they can't be taken for a mark.
  prove text[last_digit].is_digit()
  text + "\n"
}

fn to_hertz(note: Note, reference: Reference) -> Thousandths {
  Thousandths.units(nearest_int(note.partial_millihertz(1, reference)))
}

fn to_cents(microcents: Int) -> Thousandths {
  claim is_rounded(result.units, microcents, 1000)

  Thousandths.units(divide_rounded(microcents, microcents_per_millicent))
}

fn beats_line(lower: Note, upper: Note, reference: Reference) -> Text {
  require upper.key == lower.key + 12
  claim result.starts_with("{lower.key} ")

  var text = "{lower.key}"
  for rate in beat_rates(lower, upper, reference) {
    text.add(" {Hundredths.units(nearest_int(rate * 100.0))}")
  }

  text + "\n"
}

fn nearest_int(x: F64) -> Int {
  x.round().to_int() else panic("the limits keep every partial below a gigahertz")
}
