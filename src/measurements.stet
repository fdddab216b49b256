// The inharmonicity that was measured on some keys.
import ./keyboard { Key }

// The stiff-string coefficient B, times one million.
pub type Inharmonicity = Int where 0 <= it <= 30_000

pub data Measurement { key: Key, b: Inharmonicity }

// The keys ascend, so none is repeated.
pub type Measurements = List<Measurement> where every i in 1..it.size { it[i - 1].key < it[i].key }

// Sets or replaces a key's measurement, and says whether that was allowed (P1).
pub fn apply_measurement(take measured: Measurements, key: Int, b: Int) -> (Measurements, Bool) {
  claim result.1 == (1 <= key <= 88 and 0 <= b <= 30_000)
  claim if not result.1 { result.0 == old measured }
  claim if result.1 {
    any pair in result.0 { pair.key == key and pair.b == b }
  }

  // No other key's measurement is lost, and none is made up.
  claim every pair in old measured { pair.key == key or result.0.has(pair) }
  claim every pair in result.0 {
    (pair.key == key and pair.b == b) or (old measured).has(pair)
  }

  // The result's type says that order holds. This makes that a proof, and not a test at run time.
  claim never panics

  valid_key = Key.of(key) else return (measured, false)
  valid_b = Inharmonicity.of(b) else return (measured, false)
  new = Measurement { key: valid_key, b: valid_b }

  var pairs: List<Measurement> = measured
  at = pairs.partition_point(pair => pair.key < key)
  if at < pairs.size and pairs[at].key == key { pairs[at] = new } else { pairs.insert(at, new) }
  (pairs, true)
}
