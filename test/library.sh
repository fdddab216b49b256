#!/bin/sh
# Adds the library to another program, as README.md says to, and calls its five functions from there.
set -eu

stet new . tool empty
stet add "$(dirname "$0")/../src" piano/tuning

# The spec's first two examples, worked out without the driver.
cat > src/main.stet <<'END'
import piano/tuning/curve { deviations }
import piano/tuning/keyboard { Key }
import piano/tuning/measurements { apply_measurement, interpolate }
import piano/tuning/octaves { octave_stretch }
import piano/tuning/pitch { Note, Reference, ReferencePitch, beat_rates }

const a3: Key = 37
const a4: Key = 49
const concert_pitch: ReferencePitch = 440_000

fn main() {
  (measured, is_allowed) = apply_measurement([], a4, 100)
  b = interpolate(measured, a3)
  stretch = octave_stretch(b, b, [1, 1, 1, 0])
  curve = deviations([stretch; 76], a4)
  rates = beat_rates(
    Note { key: a3, b, deviation: curve[a3 - 1] },
    Note { key: a4, b, deviation: curve[a4 - 1] },
    Reference { key: a4, millihertz: concert_pitch },
  )

  beats = rates.map(rate => rate.to_fixed(2)).join(" ")
  Console.print("{is_allowed} {b} {stretch} {curve[a3 - 1]} {beats}")
}
END

expected='true 100 1212400 -1212400 0.24 0.09 -0.86 -3.00'
got=$(stet run src/main.stet)
[ "$got" = "$expected" ] || { echo "expected '$expected', but got '$got'"; exit 1; }
