// Stores what a line entered. `answer` claims what each change does.
import ./commands { RaiseChange, Refusal, TuningChange }
import ./measurements { apply_measurement }
import ./pitch_raise { PitchRaise }
import ./shifts { note_index }
import ./tuning { Settings }

pub fn apply_to_tuning(edit settings: Settings, change: TuningChange) {
  match change {
    :measure(key, b) => {
      (measured, is_allowed) = apply_measurement(settings.measured, key, b)
      if not is_allowed { fail Refusal.range }
      settings.measured = measured
    }
    :weights(key, weights) => settings.rows[key - 1] = weights
    :reference(reference) => settings.reference = reference
    :shift(key, shift) => settings.shifts[note_index(key)] = shift
  }
}

pub fn apply_to_raise(edit raise: PitchRaise, change: RaiseChange) {
  match change {
    :reading(key, reading) => raise.readings[key - 1] = reading
    :forget(key) => {
      if raise.readings[key - 1] is none { fail Refusal.unread }
      raise.readings[key - 1] = none
    }
    :new_pass => raise.readings = [none; 88]
    :overpull(key, row) => raise.rows[key - 1] = row
  }
}
