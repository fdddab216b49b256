// The units of an interval. The arithmetic is done in microcents.
//
// Claims write these numbers out, so that a slip here can't change them too.

pub const microcents_per_millicent = 1000
pub const microcents_per_cent = 1000 * microcents_per_millicent
pub const microcents_per_semitone = 100 * microcents_per_cent
pub const microcents_per_octave = 12 * microcents_per_semitone
