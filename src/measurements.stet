// The inharmonicity that was measured on some keys, and what follows from it for the others.
pub module

import ./keyboard { Key }
import ./rounding { is_rounded }
import ./straight_line { Point, value_between }

// The stiff-string coefficient B, times one million.
pub type Inharmonicity = Int where 0 <= it <= 30_000

pub data Measurement { key: Key, b: Inharmonicity }

// The keys ascend, so none is repeated.
pub type Measurements = List<Measurement> where every i in 1..it.size { it[i - 1].key < it[i].key }

// Sets or replaces a key's measurement, and says whether that was allowed (P1).
pub fn apply_measurement(take measured: Measurements, key: Int, b: Int) -> (Measurements, Bool) {
  claim result.1 == (1 <= key <= 88 and 0 <= b <= 30_000)
  claim if not result.1 { result.0 == old measured }
  claim if result.1 {
    any pair in result.0 { pair.key == key and pair.b == b }
  }

  // No other key's measurement is lost, and none is made up.
  claim every pair in old measured { pair.key == key or result.0.has(pair) }
  claim every pair in result.0 {
    (pair.key == key and pair.b == b) or (old measured).has(pair)
  }

  // The result's type says that order holds. This makes that a proof, and not a test at run time.
  claim never panics

  valid_key = Key.of(key) else return (measured, false)
  valid_b = Inharmonicity.of(b) else return (measured, false)
  new = Measurement { key: valid_key, b: valid_b }

  var pairs: List<Measurement> = measured
  at = pairs.partition_point(pair => pair.key < key)
  if at < pairs.size and pairs[at].key == key { pairs[at] = new } else { pairs.insert(at, new) }
  (pairs, true)
}

// Gives any key's inharmonicity (R3, P2).
pub fn interpolate(measured: Measurements, key: Key) -> Inharmonicity {
  require not measured.is_empty()
  claim every pair in measured {
    if pair.key == key { result == pair.b }
  }

  claim if key < measured[0].key { result == measured[0].b }
  claim if key > measured[measured.size - 1].key { result == measured[measured.size - 1].b }
  claim every i in 1..measured.size {
    p = measured[i - 1]
    q = measured[i]
    if p.key < key < q.key {
      is_rounded(result, p.b * (q.key - key) + q.b * (key - p.key), q.key - p.key)
    }
  }

  // It's never below the least measured value, nor above the greatest.
  claim any pair in measured { pair.b <= result }
  claim any pair in measured { pair.b >= result }
  claim never panics

  at = measured.partition_point(pair => pair.key < key)
  if at == measured.size { return measured[at - 1].b }
  if at == 0 or measured[at].key == key { return measured[at].b }
  value_between(measured[at - 1].point(), measured[at].point(), key)
}

fn Measurement.point(self) -> Point { Point { key: @key, value: @b } }
