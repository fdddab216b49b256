// How far past its target to aim a key.
import ./offsets { Offset }
import ./pitch_raise { Overpull }
import ./rounding { divide_rounded, is_rounded }
import ./units { microcents_per_cent }

// No row's limit is above 100 cents.
const max_pull = 100 * microcents_per_cent

pub type PullMicrocents = Int where -max_pull <= it <= max_pull

pub data Pull { microcents: PullMicrocents, is_limited: Bool }

// Takes the row's share of the offset, in the other direction, and cuts it to the limit (R13).
pub fn pull_for(offset: Offset, row: Overpull) -> Pull {
  spec allowed = row.limit_cents * 1_000_000
  spec hundredths = -offset * row.percent

  // A share rounds to more than the limit from half a microcent past it.
  claim result.is_limited == (hundredths.abs() >= 100 * allowed + 50)
  claim if result.is_limited {
    result.microcents == if offset < 0 { allowed } else { -allowed }
  } else {
    is_rounded(result.microcents, hundredths, 100)
  }

  // A key is never aimed past its limit, where a string might break, nor on the side of its target
  // where it already is (P7).
  claim -allowed <= result.microcents <= allowed
  claim if offset <= 0 { result.microcents >= 0 }
  claim if offset >= 0 { result.microcents <= 0 }

  limit = row.limit_cents * microcents_per_cent
  share = divide_rounded(-offset * row.percent, 100)
  Pull { microcents: share.clamp(-limit, limit), is_limited: share.abs() > limit }
}
