// Works out the answer to each query, from the settings at that moment.
import ./commands { RaiseQuery, Refusal, TuningQuery }
import ./line_rules { starts_with_digit }
import ./measurements { interpolate }
import ./offsets { offset_of, read_offsets, rests_on_suspect }
import ./pitch_raise { PitchRaise }
import ./tuning { Settings }
import ./wording { beats_line, pull_line, target_line }

// This isn't given the pitch raise, so no reading can change its answer (P8).
pub fn report_tuning(settings: Settings, query: TuningQuery) -> Text {
  claim if succeeds { starts_with_digit(result) }
  claim if succeeds and query is :inharm(key) {
    result == "{key} {interpolate(settings.measured, key)}\n"
  }

  claim if succeeds and query is :target(key) {
    result == target_line(settings.tuning().note(key), settings.reference)
  }

  claim if succeeds and query is :beats(key) {
    tuning = settings.tuning()
    result == beats_line(tuning.note(key), tuning.note(key + 12), settings.reference)
  }

  if settings.measured.is_empty() { fail Refusal.unmeasured }

  tuning = settings.tuning()
  match query {
    :inharm(key) => "{key} {tuning.note(key).b}\n"
    :target(key) => target_line(tuning.note(key), settings.reference)
    :all_targets => {
      var text = ""
      for key in 1..=88 { text.add(target_line(tuning.note(key), settings.reference)) }
      text
    }
    :beats(key) => beats_line(tuning.note(key), tuning.note(key + 12), settings.reference)
  }
}

pub fn report_raise(settings: Settings, raise: PitchRaise, query: RaiseQuery) -> Text {
  claim if succeeds { starts_with_digit(result) }
  claim if succeeds and query is :pull(key) {
    tuning = settings.tuning()
    offset = offset_of(read_offsets(raise.readings, tuning, settings.reference), key)
    result == pull_line(tuning.note(key), offset, raise.row(key), settings.reference)
  }

  // A pull is marked exactly when it rests on a suspect reading (P13).
  claim if succeeds and query is :pull(key) {
    offsets = read_offsets(raise.readings, settings.tuning(), settings.reference)
    result.ends_with(" suspect\n") == rests_on_suspect(offsets, key)
  }

  if settings.measured.is_empty() { fail Refusal.unmeasured }
  if raise.readings.all(reading => reading is none) { fail Refusal.unread }

  tuning = settings.tuning()
  reference = settings.reference
  read = read_offsets(raise.readings, tuning, reference)
  match query {
    :pull(key) => pull_line(tuning.note(key), offset_of(read, key), raise.row(key), reference)
    :all_pulls => {
      var text = ""
      for key in 1..=88 {
        text.add(pull_line(tuning.note(key), offset_of(read, key), raise.row(key), reference))
      }

      text
    }
  }
}
