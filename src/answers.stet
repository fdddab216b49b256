// Carries out each line, and gives its answer.
import ./changes { apply_to_raise, apply_to_tuning }
import ./commands
import ./line_rules {
  error_line, first_refusal, is_ignored, is_query, is_raise_command, is_raise_stored,
  is_tuning_stored, keeps_measurements, keeps_readings, keeps_shifts, raise_query_of,
  starts_with_digit, tuning_query_of,
}
import ./lines { Line }
import ./pitch_raise { PitchRaise }
import ./queries { report_raise, report_tuning }
import ./tuning { Settings }

// Returns all that's printed for the line, with its line ends.
pub fn answer(edit settings: Settings, edit raise: PitchRaise, line: Line) -> Text {
  // A line gets the first error word that applies, and is accepted if none does.
  spec refused = first_refusal(line, (old settings).measured.size > 0, (old raise).readings)
  claim if is_ignored(line) {
    result == ""
  } else if refused is some(refusal) {
    result == error_line(refusal)
  } else if is_query(line) {
    starts_with_digit(result)
  } else {
    result == "ok\n"
  }

  // An accepted change is stored as it was entered, and no other line changes anything.
  spec is_change = refused is none and not is_query(line)
  claim if is_change and not is_raise_command(line) {
    is_tuning_stored(line, old settings, settings)
  } else {
    identical(settings, old settings)
  }

  claim if is_change and is_raise_command(line) {
    is_raise_stored(line, old raise, raise)
  } else {
    identical(raise, old raise)
  }

  // Whatever the line is, what was entered stays until a line replaces or removes it (P1, P9, P10).
  claim keeps_measurements(line, (old settings).measured, settings.measured)
  claim keeps_readings(line, (old raise).readings, raise.readings)
  claim keeps_shifts(line, (old settings).shifts, settings.shifts)

  // A query's answer is the report that it asks for. src/queries.stet claims what's in each.
  claim if refused is none and tuning_query_of(line) is some(query) {
    report_tuning(settings, query) returns text and result == text
  }

  claim if refused is none and raise_query_of(line) is some(query) {
    report_raise(settings, raise, query) returns text and result == text
  }

  if line.is_blank_or_comment() { return "" }
  carry_out(edit settings, edit raise, line) catch refusal { "error {refusal.name}\n" }
}

fn carry_out(edit settings: Settings, edit raise: PitchRaise, line: Line) -> Text {
  // These say again what `answer` claims of a refusal, only to keep its proof short.
  spec refused = first_refusal(line, (old settings).measured.size > 0, (old raise).readings)
  claim succeeds == (refused is none)
  claim if fails refusal { refused == refusal }

  match commands.parse(line) {
    :tuning_change(change) => {
      apply_to_tuning(edit settings, change)
      "ok\n"
    }
    :tuning_query(query) => report_tuning(settings, query)
    :raise_change(change) => {
      apply_to_raise(edit raise, change)
      "ok\n"
    }
    :raise_query(query) => report_raise(settings, raise, query)
  }
}
