// The pitches at which a flat piano's keys were found, and how far to pull each past its target.
//
// This is kept apart from the settings, so that nothing which works out the tuning can see it (P8).
import ./keyboard { Key }
import ./pitch { Pitch }
import ./rows { Rows, find_row, single_row }

// A key's first partial, in millihertz. It's kept as a pitch, since its target can move (R10).
pub type Reading = Pitch

// Key k is at index k - 1.
pub type Readings = [Reading?; 88]

pub type Percent = Int where 0 <= it <= 50
pub type LimitCents = Int where 0 <= it <= 100

// A key is pulled past its target by this share of its offset, but never by more than the limit.
pub data Overpull { percent: Percent, limit_cents: LimitCents }

pub data PitchRaise { readings: Readings, rows: Rows<Overpull> }

// A pitch raise at start (R2).
pub fn PitchRaise.new() -> PitchRaise {
  claim every reading in result.readings { reading is none }
  claim result.rows[0] == Overpull { percent: 25, limit_cents: 20 }
  claim every at in 1..88 { result.rows[at] is none }

  PitchRaise { readings: [none; 88], rows: single_row(Overpull { percent: 25, limit_cents: 20 }) }
}

// Gives the row with the greatest start key that isn't above this key (R12).
pub fn PitchRaise.row(self, key: Key) -> Overpull {
  claim any start in 0..key {
    @rows[start] == result and every later in start + 1..key { @rows[later] is none }
  }

  find_row(@rows, key).0
}
