// The keys of a piano.

// A0 is 1, A4 is 49 and C8 is 88.
pub type Key = Int where 1 <= it <= 88
