// The keys of a piano.
pub module

// A0 is 1, A4 is 49 and C8 is 88.
pub type Key = Int where 1 <= it <= 88

// The lower key of an octave.
pub type OctaveKey = Int where 1 <= it <= 76

// The stretch curve starts from the octave below the reference key, so that has to be on the
// keyboard.
pub type ReferenceKey = Int where 13 <= it <= 88
