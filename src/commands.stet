// What a line asks for, or why it's refused.
import ./keyboard { Key, OctaveKey, ReferenceKey }
import ./lines { Line, Number }
import ./octaves { Weight, Weights }
import ./pitch { Reference, Pitch }
import ./pitch_raise { LimitCents, Overpull, Percent, Reading }
import ./shifts { Shift }
import ./units { microcents_per_millicent }

// Each name is the word that's printed after `error`. They're in the order in which they apply.
pub type Refusal = unknown | missing | malformed | range | zero | unmeasured | unread

// A command belongs to the tuning or to the pitch raise, and either changes it or asks about it.
pub type Command =
  | tuning_change(TuningChange)
  | tuning_query(TuningQuery)
  | raise_change(RaiseChange)
  | raise_query(RaiseQuery)

// A measurement's limits are left to `apply_measurement`.
pub type TuningChange =
  | measure(key: Int, b: Int)
  | weights(Key, Weights)
  | reference(Reference)
  | shift(Key, Shift)

pub type TuningQuery = inharm(Key) | target(Key) | all_targets | beats(OctaveKey)

pub type RaiseChange = reading(Key, Reading) | forget(Key) | new_pass | overpull(Key, Overpull)
pub type RaiseQuery = pull(Key) | all_pulls

table Verb    | word: Str  | argument_count: Int {
  measure     | "measure"  | 2
  weights     | "weights"  | 5
  reference   | "ref"      | 2
  sharpen     | "sharpen"  | 2
  flatten     | "flatten"  | 2
  inharm      | "inharm"   | 1
  target      | "target"   | 1
  all_targets | "table"    | 0
  beats       | "beats"    | 1
  reading     | "reading"  | 2
  forget      | "forget"   | 1
  new_pass    | "newpass"  | 0
  overpull    | "overpull" | 3
  pull        | "pull"     | 1
  all_pulls   | "pulls"    | 0
}

pub fn parse(line: Line) -> Command {
  verb = Verb.all.first_where(verb => verb.word.bytes == line.name) else fail Refusal.unknown
  if line.arguments.size < verb.argument_count { fail Refusal.missing }
  if line.arguments.size > verb.argument_count { fail Refusal.malformed }

  var numbers = List<Int>()
  for argument in line.arguments { numbers.push(argument else fail Refusal.malformed) }

  match verb {
    :measure => :tuning_change(:measure(numbers[0], numbers[1]))
    :weights => :tuning_change(:weights(to_key(numbers[0]), to_weights(numbers[1..])))
    :reference => :tuning_change(:reference(to_reference(numbers[0], numbers[1])))
    :sharpen => :tuning_change(:shift(to_key(numbers[0]), to_shift(numbers[1])))
    :flatten => :tuning_change(:shift(to_key(numbers[0]), -to_shift(numbers[1])))
    :inharm => :tuning_query(:inharm(to_key(numbers[0])))
    :target => :tuning_query(:target(to_key(numbers[0])))
    :all_targets => :tuning_query(:all_targets)
    :beats => :tuning_query(:beats(OctaveKey.of(numbers[0]) else fail Refusal.range))
    :reading => :raise_change(:reading(to_key(numbers[0]), to_pitch(numbers[1])))
    :forget => :raise_change(:forget(to_key(numbers[0])))
    :new_pass => :raise_change(:new_pass)
    :overpull => :raise_change(:overpull(to_key(numbers[0]), to_overpull(numbers[1], numbers[2])))
    :pull => :raise_query(:pull(to_key(numbers[0])))
    :all_pulls => :raise_query(:all_pulls)
  }
}

fn to_key(number: Int) -> Key { Key.of(number) else fail Refusal.range }

fn to_weights(numbers: [Int]) -> Weights {
  require numbers.size == 4

  var weights: [Weight; 4] = [0; 4]
  for at, number in numbers { weights[at] = Weight.of(number) else fail Refusal.range }
  Weights.of(weights) else fail Refusal.zero
}

fn to_reference(key: Int, millihertz: Int) -> Reference {
  Reference { key: ReferenceKey.of(key) else fail Refusal.range, millihertz: to_pitch(millihertz) }
}

fn to_pitch(millihertz: Int) -> Pitch { Pitch.of(millihertz) else fail Refusal.range }

fn to_shift(millicents: Number) -> Shift {
  Shift.of(millicents * microcents_per_millicent) else fail Refusal.range
}

fn to_overpull(percent: Int, limit_cents: Int) -> Overpull {
  Overpull {
    percent: Percent.of(percent) else fail Refusal.range,
    limit_cents: LimitCents.of(limit_cents) else fail Refusal.range,
  }
}
