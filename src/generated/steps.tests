// The lines that generated sessions are made of.
import ../answers { answer_script }

// The numbers reach a little past their limits, so some lines are refused.
pub type NearKey = Int where 0 <= it <= 89
pub type NearB = Int where 0 <= it <= 30_001
pub type NearWeight = Int where 0 <= it <= 101
pub type NearPitch = Int where 19_999 <= it <= 5_000_001
pub type NearAmount = Int where 0 <= it <= 50_001
pub type NearPercent = Int where 0 <= it <= 51
pub type NearLimit = Int where 0 <= it <= 101

pub type Step =
  | measure(NearKey, NearB)
  | weights(NearKey, [NearWeight; 4])
  | reference(NearKey, NearPitch)
  | shift(ShiftStep)
  | inharm(NearKey)
  | target(NearKey)
  | beats(NearKey)
  | all_targets
  | mistake(Mistake, NearKey)
  | raise(RaiseStep)

pub type Direction = sharpen | flatten

pub data ShiftStep { direction: Direction, key: NearKey, amount: NearAmount }

pub type RaiseStep =
  | reading(NearKey, NearPitch)
  | forget(NearKey)
  | new_pass
  | overpull(NearKey, NearPercent, NearLimit)
  | pull(NearKey)
  | all_pulls

pub table Mistake | verb: Str | rest: Str {
  unknown         | "tune"    | "5"
  too_few         | "weights" | "1 2 3"
  too_many        | "measure" | "5 5"
  negative        | "measure" | "-1"
  zero_weights    | "weights" | "0 0 0 0"
  large_weight    | "weights" | "1 2 3 101"
  low_pitch       | "ref"     | "440"
}

fn Step.line(self) -> Text {
  match self {
    :measure(key, b) => "measure {key} {b}"
    :weights(key, w) => "weights {key} {w[0]} {w[1]} {w[2]} {w[3]}"
    :reference(key, millihertz) => "ref {key} {millihertz}"
    :shift(shift) => "{shift.direction.name} {shift.key} {shift.amount}"
    :inharm(key) => "inharm {key}"
    :target(key) => "target {key}"
    :beats(key) => "beats {key}"
    :all_targets => "table"
    :mistake(mistake, key) => "{mistake.verb} {key} {mistake.rest}"
    :raise(:reading(key, millihertz)) => "reading {key} {millihertz}"
    :raise(:forget(key)) => "forget {key}"
    :raise(:new_pass) => "newpass"
    :raise(:overpull(key, percent, limit)) => "overpull {key} {percent} {limit}"
    :raise(:pull(key)) => "pull {key}"
    :raise(:all_pulls) => "pulls"
  }
}

// Returns one answer for each step.
pub fn answer_all(steps: [Step]) -> List<Text> {
  require not steps.is_empty()

  answer_script(steps.map(step => step.line()).join("\n"))
}
