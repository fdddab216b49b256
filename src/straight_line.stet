// How a value is filled in between two keys that have one: B in R3, and an offset in R11.
import ./keyboard { Key }
import ./rounding { divide_rounded }

// Any B or offset fits. The range shows that nothing below can overflow, which saves testing for
// it.
pub type Value = Int where -(1 << 40) <= it <= 1 << 40

pub data Point { key: Key, value: Value }

// Gives this key's value on the straight line between two points, rounded.
pub fn value_between(below: Point, above: Point, key: Key) -> Int {
  require below.key < key < above.key
  claim min(below.value, above.value) <= result <= max(below.value, above.value)

  total = below.value * (above.key - key) + above.value * (key - below.key)
  divide_rounded(total, above.key - below.key)
}
