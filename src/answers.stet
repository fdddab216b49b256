// Carries out each line, and gives its answer.
import ./changes { apply_to_raise, apply_to_tuning }
import ./commands
import ./line_rules {
  error_line, first_refusal, is_command, is_ignored, is_query, is_raise_command, is_raise_stored,
  is_shift_command, is_tuning_stored, names_note, number, starts_with_digit,
}
import ./lines { Line }
import ./measurements { interpolate }
import ./offsets { offset_of, read_offsets, rests_on_suspect }
import ./pitch_raise { PitchRaise }
import ./queries { report_raise, report_tuning }
import ./tuning { Settings }
import ./wording { beats_line, pull_line, target_line }

// Returns all that's printed for the line, with its line ends.
pub fn answer(edit settings: Settings, edit raise: PitchRaise, line: Line) -> Text {
  // A line gets the first error word that applies, and is accepted if none does.
  spec refused = first_refusal(line, (old settings).measured.size > 0, (old raise).readings)
  claim if is_ignored(line) {
    result == ""
  } else if refused is some(refusal) {
    result == error_line(refusal)
  } else if is_query(line) {
    starts_with_digit(result)
  } else {
    result == "ok\n"
  }

  // An accepted change is stored as it was entered, and no other line changes anything.
  spec is_change = refused is none and not is_query(line)
  claim if is_change and not is_raise_command(line) {
    is_tuning_stored(line, old settings, settings)
  } else {
    identical(settings, old settings)
  }

  claim if is_change and is_raise_command(line) {
    is_raise_stored(line, old raise, raise)
  } else {
    identical(raise, old raise)
  }

  // Whatever the line is, a measurement stays until its own key is measured again.
  claim every pair in (old settings).measured {
    settings.measured.has(pair) or (is_command(line, "measure") and number(line, 0) == pair.key)
  }

  // Whatever the line is, a reading stays until a line names its key or starts a new pass (P9).
  claim every at in 0..88 {
    raise.readings[at] == (old raise).readings[at]
      or is_command(line, "newpass")
      or ((is_command(line, "reading") or is_command(line, "forget")) and number(line, 0) == at + 1)
  }

  // Whatever the line is, a shift stays until another is entered for its note (P10).
  claim every at in 0..12 {
    settings.shifts[at] == (old settings).shifts[at]
      or (is_shift_command(line) and names_note(line, at))
  }

  // A query is answered for the key that it names, from the settings at that moment.
  spec key = number(line, 0)
  claim if refused is none and is_command(line, "inharm") {
    result == "{key} {interpolate(settings.measured, key)}\n"
  }

  claim if refused is none and is_command(line, "target") {
    result == target_line(settings.tuning().note(key), settings.reference)
  }

  claim if refused is none and is_command(line, "beats") {
    tuning = settings.tuning()
    result == beats_line(tuning.note(key), tuning.note(key + 12), settings.reference)
  }

  claim if refused is none and is_command(line, "table") {
    report_tuning(settings, :all_targets) returns text and result == text
  }

  claim if refused is none and is_command(line, "pull") {
    tuning = settings.tuning()
    offset = offset_of(read_offsets(raise.readings, tuning, settings.reference), key)
    result == pull_line(tuning.note(key), offset, raise.row(key), settings.reference)
  }

  // A pull is marked exactly when it rests on a suspect reading (P13).
  claim if refused is none and is_command(line, "pull") {
    read = read_offsets(raise.readings, settings.tuning(), settings.reference)
    result.ends_with(" suspect\n") == rests_on_suspect(read, key)
  }

  if line.is_blank_or_comment() { return "" }
  carry_out(edit settings, edit raise, line) catch refusal { "error {refusal.name}\n" }
}

fn carry_out(edit settings: Settings, edit raise: PitchRaise, line: Line) -> Text {
  spec refused = first_refusal(line, (old settings).measured.size > 0, (old raise).readings)
  claim succeeds == (refused is none)
  claim if fails refusal { refused == refusal }
  claim if succeeds and not is_query(line) {
    if is_raise_command(line) {
      is_raise_stored(line, old raise, raise)
    } else {
      is_tuning_stored(line, old settings, settings)
    }
  }

  // Neither a refused line nor a query changes anything.
  claim if fails or is_query(line) {
    identical(settings, old settings) and identical(raise, old raise)
  }

  // A pitch raise never changes the settings, and nothing else changes a pitch raise.
  claim if is_raise_command(line) {
    identical(settings, old settings)
  } else {
    identical(raise, old raise)
  }

  // A query's answer is its report. Only a pull's is given the pitch raise (P8).
  claim if commands.parse(line) returns :tuning_query(query) and succeeds {
    report_tuning(settings, query) returns text and result == text
  }

  claim if commands.parse(line) returns :raise_query(query) and succeeds {
    report_raise(settings, raise, query) returns text and result == text
  }

  match commands.parse(line) {
    :tuning_change(change) => {
      apply_to_tuning(edit settings, change)
      "ok\n"
    }
    :tuning_query(query) => report_tuning(settings, query)
    :raise_change(change) => {
      apply_to_raise(edit raise, change)
      "ok\n"
    }
    :raise_query(query) => report_raise(settings, raise, query)
  }
}
