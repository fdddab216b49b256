// The pitches at which a flat piano's keys were found.
//
// This is kept apart from the settings, so that nothing which works out the tuning can see it (P8).
import ./pitch { ReferencePitch }

// Every array here has key k at index k - 1.

// A key's first partial, in millihertz. It's kept as a pitch, since its target can move (R10).
pub type Reading = ReferencePitch
pub type Readings = [Reading?; 88]

pub data PitchRaise { readings: Readings }

// A pitch raise at start (R2).
pub fn PitchRaise.new() -> PitchRaise {
  claim every reading in result.readings { reading is none }

  PitchRaise { readings: [none; 88] }
}
