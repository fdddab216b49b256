// How the lines of `target`, `pull` and `beats` are written out.
import ./offsets { KeyOffset }
import ./pitch { Note, Reference, beat_rates }
import ./pitch_raise { Overpull }
import ./pulls { pull_for }
import ./rounding { divide_rounded, is_rounded }
import ./tuning { max_deviation }
import ./units { microcents_per_millicent }

// A Decimal prints all of its places, and has no negative zero.
type Thousandths = Decimal(3)
type Hundredths = Decimal(2)

pub fn target_line(note: Note, reference: Reference) -> Text {
  require -max_deviation <= note.deviation <= max_deviation
  claim result.starts_with("{note.key} {note.b} {to_cents(Int(note.deviation))} ")

  // Working out the hertz in the middle of the text makes `table` about 15% slower.
  cents = to_cents(Int(note.deviation))
  hertz = to_hertz(note, reference)
  "{note.key} {note.b} {cents} {hertz}\n"
}

pub fn pull_line(note: Note, offset: KeyOffset, row: Overpull, reference: Reference) -> Text {
  require -max_deviation <= note.deviation <= max_deviation
  spec pulled = pull_for(offset.microcents, row)
  spec aimed = Int(note.deviation) + pulled.microcents
  claim result.starts_with(
    "{note.key} {to_cents(offset.microcents)} {to_cents(pulled.microcents)} {to_cents(aimed)} "
  )
  claim result.ends_with(" suspect\n") == offset.is_suspect
  claim result.ends_with(" limited\n") == (pulled.is_limited and not offset.is_suspect)
  claim result.ends_with(" limited suspect\n") == (pulled.is_limited and offset.is_suspect)

  pull = pull_for(offset.microcents, row)
  aim = Note { ..note, deviation: note.deviation + pull.microcents }
  cents = to_cents(Int(aim.deviation))
  hertz = to_hertz(aim, reference)
  var text = "{note.key} {to_cents(offset.microcents)} {to_cents(pull.microcents)} {cents} {hertz}"
  spec last_digit = text.size - 1
  if pull.is_limited { text.add(" limited") }
  if offset.is_suspect { text.add(" suspect") }

  // The numbers end with a digit, so they can't be taken for a mark.
  prove text[last_digit].is_digit()
  text + "\n"
}

fn to_hertz(note: Note, reference: Reference) -> Thousandths {
  Thousandths.units(nearest_int(note.partial_millihertz(1, reference)))
}

fn to_cents(microcents: Int) -> Thousandths {
  claim is_rounded(result.units, microcents, 1000)

  Thousandths.units(divide_rounded(microcents, microcents_per_millicent))
}

pub fn beats_line(lower: Note, upper: Note, reference: Reference) -> Text {
  require upper.key == lower.key + 12
  claim result.starts_with("{lower.key} ")

  var text = "{lower.key}"
  for rate in beat_rates(lower, upper, reference) {
    text.add(" {Hundredths.units(nearest_int(rate * 100.0))}")
  }

  text + "\n"
}

fn nearest_int(x: F64) -> Int {
  x.round().to_int() else panic("the limits keep every partial below a gigahertz")
}
