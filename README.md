# Stretch tuning calculator

From the inharmonicity of a few keys of a piano, this works out a target pitch for every key and the
beats to listen for in each octave. For a piano that's flat, it also says how far past its target to
pull each key. SPEC.md has the exact rules.

## Running it
`stet build` writes the program to tmp/main. It takes no arguments, and answers one operation on
each line of standard input:

    $ printf 'measure 49 100\ntarget 37\nbeats 37\n' | tmp/main
    ok
    37 100 -1.212 219.846
    37 0.24 0.09 -0.86 -3.00

So A3 is to be 1.212 cents flat, at 219.846 Hz. Its octave with A4 then beats slightly wide as 2:1
and 4:2, and narrow as 6:3 and 8:4.

| Operation | What it does |
|-|-|
| `measure KEY B` | Records a key's inharmonicity, in millionths. Keys are 1 (A0) to 88 (C8). |
| `weights KEY W1 W2 W3 W4` | Weighs the octave types 2:1, 4:2, 6:3 and 8:4, from KEY up to the next row. |
| `ref KEY MHZ` | Sets the reference key, and its pitch in thousandths of a hertz. |
| `inharm KEY` | Prints `KEY B`. |
| `target KEY` | Prints `KEY B CENTS HZ`. |
| `table` | Prints that for all 88 keys. |
| `beats KEY` | Prints the key, and the four beat rates of the octave above it. |

**Measure at least once in each treble octave.** Between measured keys, B is taken from a straight line,
but a real piano's B rises on a curve, and nothing warns you of the gap. With only `measure 49 700` and
`measure 88 20000`, key 61's target is 10.368 cents flat. Adding `measure 61 2000` and `measure 73 5600`
makes it 4.359 cents sharp.

### Shifting a note
To smooth an interval by ear, or to set an unequal temperament, shift a note in every octave. Targets,
beats and pulls all follow the shift.

| Operation | What it does |
|-|-|
| `sharpen KEY AMOUNT` | Shifts KEY's note up by AMOUNT, in thousandths of a cent, from 0 to 50000. |
| `flatten KEY AMOUNT` | Shifts it down by AMOUNT. |

    $ printf 'measure 49 0\nsharpen 40 1500\ntarget 88\n' | tmp/main
    ok
    ok
    88 0 1.500 4189.638

So every C is 1.5 cents higher. A shift replaces its note's last one, and 0 puts the note back.

**Enter a temperament as it's listed,** whichever note its list starts from. The reference key stays at
the pitch that you set, so its note's shift is taken off all twelve. That note is A, at start, so
sharpening A lowers the other eleven. The intervals are the same either way, and a note can move by up
to 100 cents.

### Raising a flat piano
A flat piano that's tuned straight to its targets sags again, so each key is first pulled past its
target by a share of its error. None of these operations moves a target.

| Operation | What it does |
|-|-|
| `reading KEY MHZ` | Records the pitch at which a key was found, in thousandths of a hertz. |
| `forget KEY` | Removes that key's reading. |
| `newpass` | Removes all readings. |
| `overpull KEY PERCENT LIMIT` | Sets that share, and its limit in cents, from KEY up to the next row. At start it's `25 20`. |
| `pull KEY` | Prints `KEY OFFSET PULL CENTS HZ`, then `limited` if the pull was cut to its limit, and then `suspect` if it rests on a suspect reading. |
| `pulls` | Prints that for all 88 keys. |

    $ printf 'measure 49 0\nreading 49 430000\npull 49\n' | tmp/main
    ok
    ok
    49 -39.800 9.950 9.950 442.536

So A4 is 39.8 cents flat, and is to be pulled 9.95 cents past its target, to 442.536 Hz. A key with no
reading takes its offset from the read keys on either side.

**When a pitch raise also changes the temperament, read each key that you're to pull.** An unread key's
offset leaves out its own note's shift, which suits a piano that's already in that temperament. Take one
in equal temperament at 438 Hz. After `measure 49 0`, `reading 49 438000` and `sharpen 40 15000`, key 52
is pulled 1.972 cents. With its own `reading 52 520873`, it's pulled 5.722.

**Don't tune to a line that ends with `suspect`.** It rests on a reading that's more than 600 cents from
its target, which was probably mistyped. Here A4's lacks a 0, so key 38 is pulled 20 cents and not 2:

    $ printf 'measure 49 0\nreading 37 219000\nreading 49 43800\npull 38\n' | tmp/main
    ok
    ok
    ok
    38 -340.080 20.000 20.000 235.790 limited suspect

Check that key's reading, or if it has none, the nearest one on each side. In `pulls`, the bad ones are
the keys that you read whose lines are marked. Enter each again, or `forget` it, since it's used until
you do. If the readings are right, check `ref` and your measurements, which set the targets.

**A smaller slip isn't caught.** A reading within 600 cents of its target gets no mark, such as 348000
for 438000, or one entered for the next key. So look over the offsets in `pulls` before you start.

## The library
These five functions are pure. `Settings.tuning`, in src/tuning.stet, shows how the middle three fit
together.

| Function | Module |
|-|-|
| `apply_measurement(measured, key, b)` | src/measurements.stet |
| `interpolate(measured, key)` | src/measurements.stet |
| `octave_stretch(lower_b, upper_b, weights)` | src/octaves.stet |
| `deviations(stretches, reference_key)` | src/curve.stet |
| `beat_rates(lower_note, upper_note, reference)` | src/pitch.stet |

`beat_rates` takes any deviation. Its rates are finite while neither note is more than 992 octaves
sharp (1,190,400,000,000 microcents), however flat they are. Past that, a partial overflows a float,
at a point that depends on the key, B and the reference, and its rate is infinite or NaN. Once either
note is 1,016 octaves sharp, no rate is finite. The driver's deviations stay under 11 octaves.

To use them in another Stet program, run `stet add DIR/src piano/tuning` there, where DIR is this
folder. Then import a module, as in `import piano/tuning/curve`. test/library.sh calls all five that way.

## What's proved
The proofs cover the whole-number arithmetic, and one line of input at a time. Three gaps apply to all
the rules below:
- **No hertz or beat rate is proved,** not even the reference key's. Only B and cents are.
- **`table` and `pulls` are only tested** to give the same lines as `target` and `pull`.
- **A whole session is only tested:** that it starts from the starting settings, carries them from line
  to line, and prints every answer once and in order.

A key's *deviation* is how far its target lies from equal temperament. The numbers in brackets are
SPEC.md's.

### The tuning
- A measurement is accepted exactly when it's within the limits. It replaces only that key's, and the
  list stays in key order. A refusal leaves the list as it was (P1).
- A measured key keeps its B. Any other key's is on a straight line between its measured neighbours,
  rounded, or is the nearest one's beyond the outermost. It's never outside the measured values (P2).
- An octave's stretch is the weighted average of what the four octave types ask for, rounded to a
  microcent (P3). It lies between the least and the most that the types with any weight ask for.
- Whatever the shifts, the reference key's deviation is zero, and each of the 76 octaves has exactly
  the stretch for its two keys and its weights row (P4).
- Before the shifts, the stretch of the octave below the reference key is spread evenly over its keys.
- Whichever key is the reference, the shifts change the interval between any two keys by exactly the
  difference of their notes' shifts (P12). So a key moves by its own note's shift, less that of the
  reference key's note, and with every shift at 0, no key moves. No shift changes a B (R17, R18).
- Every deviation is under 11 octaves.
- `inharm` and `target` answer with the key that you named and its B, and `target` with its deviation,
  rounded to a thousandth of a cent. They use the settings at that moment. `beats` answers with the
  key that you named.

### A pitch raise
- No line of a pitch raise changes a measurement, a weights row, a shift or the reference. The answers
  to `inharm`, `target`, `table` and `beats` depend on those alone (P8).
- A read key's offset is how far its reading lies from its shifted target. Turning the reading's hertz
  into cents is only tested, and every offset and pull depends on that.
- Any other key's offset comes from the read keys' on a straight line, as B does. It's never flatter
  than the flattest of theirs, nor sharper than the sharpest (R11).
- A pull is its row's share of the offset, rounded, and is cut only if that's more than the limit. It's
  never beyond the limit, nor on the side of the target where the offset is (P7).
- `pull` answers with the key that you named, its offset, its pull under its own overpull row, and its
  deviation plus that pull, each rounded to a thousandth of a cent. The line says `limited`
  exactly when the pull was cut.
- A `pull` line ends with `suspect` exactly when it rests on a reading whose offset is more than 600
  cents: the key's own, or if it has none, the nearest on either side (P13). So an offset of more than
  600 cents is always marked.

### Lines and exit codes
- A line's words and numbers are read as they're spelled, however long the line is. Only a CR just
  before the LF is dropped. This is proved for each byte that's added to a line. Finding where lines
  end is only tested.
- A line gets the first error word that applies, and is accepted if none does. A blank line or a
  comment prints nothing.
- The starting settings are those in SPEC.md (R2).
- An accepted `measure`, `weights`, `ref`, `sharpen`, `flatten`, `reading` or `overpull` prints `ok`,
  stores just what you entered, and leaves everything else alone. `forget` removes just its key's
  reading, and `newpass` just the readings. No other line changes anything (P9, P10).
- The exit code is 3 exactly when reading or writing failed, and no answer is printed after that. It's
  2 exactly when there's an argument, and then nothing is read or answered. Otherwise it's 0, and the
  input was read to its end. All this assumes that the program doesn't crash, which isn't proved: see
  "What's checked at run time".

The claims on lines are stated against src/fields.stet and src/line_rules.stet, which write out the
spec's words and limits again, apart from the code.

## What's only tested
- That the input is divided at each LF, wherever its chunks end, and that each line's answer is
  printed once and in order.
- That `table` is the 88 `target` lines and `pulls` the 88 `pull` lines, and how a number with
  decimals is written out.
- Hertz and beat rates, including that they follow the reference that was set, and that a `pull`
  line's hertz follow its pull. test/model.py compares whole sessions with a 50-digit model, to R8's
  bounds.
- The interval from the reference pitch to a reading, including that it's rounded the right way just
  over 0.001 microcent from a tie (R9).
- Where the library's beat rates stop being finite.
- That the reference key prints exactly its pitch (P5), that removing refused lines or swapping
  measurements or readings changes no answer (P6), that taking a pitch raise out of a whole session
  changes no other answer (P8), and that shifts which were put back to 0 change no later answer (P11),
  on generated sessions.
- The words `usage` and `io` on standard error, and that the lines before a failed read are answered.
- That real streams which fail are noticed: a full disk, a closed pipe and a socket that's reset.
- Lines of 100 MB, and a million lines of input.

## What's checked at run time
If either of these checks failed, the program would crash. No input is known that makes one fail.

That a frequency or a rate fits in a 64-bit integer is checked each time one is printed, since the
prover can't follow a float's power of two. A test prints them at the highest pitch, B and deviation,
where they're still millions of times smaller.

That a reading is within eight octaves of the reference pitch is checked each time its offset is
worked out, since the prover can't follow a logarithm either. A test tries the two pitches that are
furthest apart.
