# Stretch tuning calculator

A piano's strings are stiff, so their partials lie sharp, and its octaves have to be tuned a little
wide to sound right. You measure a few keys, and this program works out a target pitch for all 88, and
the beats to listen for in each octave. It can also set a temperament, and plan a pitch raise for a
piano that's flat. SPEC.md has the exact rules.

## Tuning a piano
`stet build` writes the program to tmp/main. It takes no arguments, and answers one operation on each
line of standard input. Keys are numbered from 1 (A0) to 88 (C8), so A4 is 49.

First measure some keys' **B**, with a tuning device or app. B is the inharmonicity coefficient, which
says how sharp a string's partials lie. Enter it in millionths, so 0.00075 is 750. This piano, whose
values are made up, was measured at every A:

    $ tmp/main <<'END'
    measure 1 250
    measure 13 110
    measure 25 130
    measure 37 300
    measure 49 750
    measure 61 2100
    measure 73 6000
    measure 85 16000
    # From A5 up, tune pure 2:1 octaves.
    weights 61 1 0 0 0
    target 37
    target 49
    target 88
    beats 37
    beats 61
    END
    ok
    ok
    ok
    ok
    ok
    ok
    ok
    ok
    ok
    37 300 -2.208 219.720
    49 750 0.000 440.000
    88 16000 38.161 4279.304
    37 0.36 0.13 -1.29 -4.52
    61 0.00 -12.89 -52.50 -134.61

A `target` line gives the key, its B, its *deviation* from equal temperament in cents, and its pitch in
hertz. So A3 (37) is to be 2.208 cents flat, at 219.720 Hz, and A4 stays at 440 Hz.

A `beats` line gives the beats per second of the octave above a key, for four **octave types**: 2:1,
4:2, 6:3 and 8:4. In 4:2, you listen to the lower key's fourth partial against the upper key's second,
and so on. A positive rate means wide. So A3 to A4 is slightly wide as 2:1 and 4:2, and narrow as 6:3
and 8:4. No octave can be pure in all four, so `weights` says how much each counts. At start the
weights are `1 1 1 0`.

| Operation | What it does |
|-|-|
| `measure KEY B` | Records a key's inharmonicity, in millionths. |
| `weights KEY W1 W2 W3 W4` | Weighs the octave types 2:1, 4:2, 6:3 and 8:4, from KEY up to the next row. No octave starts above key 76, so a row there has no effect. |
| `ref KEY MHZ` | Sets the reference key, and its pitch in thousandths of a hertz. At start it's `49 440000`. |
| `inharm KEY` | Prints `KEY B`. |
| `target KEY` | Prints `KEY B CENTS HZ`. |
| `table` | Prints that for all 88 keys. |
| `beats KEY` | Prints the key, and the four beat rates of the octave above it. |

**Measure at least once in each treble octave.** Between measured keys, B is taken from a straight line,
but a real piano's B rises on a curve, and nothing warns you of the gap. With only `measure 49 700` and
`measure 88 20000`, key 61's target is 10.368 cents flat. Adding `measure 61 2000` and `measure 73 5600`
makes it 4.359 cents sharp.

### When a line is refused
A refused line prints `error` and one word. It changes nothing, and the program goes on to the next.

| Word | What's wrong |
|-|-|
| `unknown` | There's no such operation. They're all in lower case. |
| `missing` | The line has too few numbers. |
| `malformed` | It has too many fields, or one that isn't just digits, such as `-1` or `430.5`. A `#` comment needs a line of its own. |
| `range` | A number is outside SPEC.md's limits. |
| `zero` | All four weights are 0. |
| `unmeasured` | You asked a question before measuring any key. |
| `unread` | You asked for a pull before entering any reading, or tried to forget a reading that isn't there. |

### Shifting a note
To smooth an interval by ear, or to set an unequal temperament, shift a note in every octave. Targets,
beats and pulls all follow the shift.

| Operation | What it does |
|-|-|
| `sharpen KEY AMOUNT` | Shifts KEY's note up by AMOUNT, in thousandths of a cent, from 0 to 50000. |
| `flatten KEY AMOUNT` | Shifts it down by AMOUNT. |

    $ printf 'measure 49 0\nsharpen 40 1500\ntarget 88\n' | tmp/main
    ok
    ok
    88 0 1.500 4189.638

So every C is 1.5 cents higher. A shift replaces its note's last one, and 0 puts the note back.

**Enter a temperament as it's listed,** whichever note its list starts from. The reference key stays at
the pitch that you set, so its note's shift is taken off all twelve. That note is A, at start, so
sharpening A lowers the other eleven. The intervals are the same either way, and a note can move by up
to 100 cents.

### Raising a flat piano
A flat piano that's tuned straight to its targets sags again, so each key is first pulled past its
target by a share of its error. None of these operations moves a target.

| Operation | What it does |
|-|-|
| `reading KEY MHZ` | Records the pitch at which a key was found, in thousandths of a hertz. |
| `forget KEY` | Removes that key's reading. |
| `newpass` | Removes all readings. |
| `overpull KEY PERCENT LIMIT` | Sets that share, and its limit in cents, from KEY up to the next row. At start it's `25 20`. |
| `pull KEY` | Prints `KEY OFFSET PULL CENTS HZ`, then `limited` if the pull was cut to its limit, and then `suspect` if it rests on a suspect reading. |
| `pulls` | Prints that for all 88 keys. |

    $ printf 'measure 49 0\nreading 49 430000\npull 49\n' | tmp/main
    ok
    ok
    49 -39.800 9.950 9.950 442.536

So A4 is 39.8 cents flat, and is to be pulled 9.95 cents past its target, to 442.536 Hz. A key with no
reading takes its offset from the read keys on either side.

**When a pitch raise also changes the temperament, read each key that you're to pull.** An unread key's
offset leaves out its own note's shift, which suits a piano that's already in that temperament. Take one
in equal temperament at 438 Hz. After `measure 49 0`, `reading 49 438000` and `sharpen 40 15000`, key 52
is pulled 1.972 cents. With its own `reading 52 520873`, it's pulled 5.722.

**Don't tune to a line that ends with `suspect`.** It rests on a reading that's more than 600 cents from
its target, which was probably mistyped. Here A4's lacks a 0, so key 38 is pulled 20 cents and not 2:

    $ printf 'measure 49 0\nreading 37 219000\nreading 49 43800\npull 38\n' | tmp/main
    ok
    ok
    ok
    38 -340.080 20.000 20.000 235.790 limited suspect

Check that key's reading, or if it has none, the nearest one on each side. In `pulls`, the bad ones are
the keys that you read whose lines are marked. Enter each again, or `forget` it, since it's used until
you do. If the readings are right, check `ref` and your measurements, which set the targets.

**A smaller slip isn't caught.** A reading within 600 cents of its target gets no mark, such as 348000
for 438000, or one entered for the next key. So look over the offsets in `pulls` before you start.

## The library
These five functions are pure. `Settings.tuning`, in src/tuning.stet, shows how the middle three fit
together.

| Function | Module |
|-|-|
| `apply_measurement(measured, key, b)` | src/measurements.stet |
| `interpolate(measured, key)` | src/measurements.stet |
| `octave_stretch(lower_b, upper_b, weights)` | src/octaves.stet |
| `deviations(stretches, reference_key)` | src/curve.stet |
| `beat_rates(lower_note, upper_note, reference)` | src/pitch.stet |

`beat_rates` takes any deviation. Its rates are finite while neither note is more than 992 octaves
sharp (1,190,400,000,000 microcents), however flat they are. Past that, a partial overflows a float,
at a point that depends on the key, B and the reference, and its rate is infinite or NaN. Once either
note is 1,016 octaves sharp, no rate is finite. The driver's deviations stay under 11 octaves.

To use them in another Stet program, run `stet add DIR/src piano/tuning` there, where DIR is this
folder. Then import a module, as in `import piano/tuning/curve`. test/library.sh calls all five that way.

## What's proved and what's only tested
The proofs cover the whole-number arithmetic, which is B and cents, and one line of input at a time.
**No hertz or beat rate is proved,** not even the reference key's. The numbers in brackets are SPEC.md's.

These are proved:
- **B.** A measured key keeps its B. Any other key's is on a straight line between its measured
  neighbours, or is the nearest one's beyond the outermost (P1, P2).
- **Octaves.** The reference key's deviation is zero. Every octave is stretched by the weighted average
  of what the four types ask for, to the nearest microcent, whatever the shifts (P3, P4).
- **Shifts.** They change the interval between any two keys by exactly the difference of their notes'
  shifts, whichever key is the reference (P12).
- **Pulls.** An unread key's offset is filled in as B is. A pull is its row's share of the offset, and
  is never beyond the limit, nor on the offset's side of the target (P7). `pull` says `limited` exactly
  when it was cut, and `suspect` exactly when it rests on an offset of more than 600 cents (P13).
- **Answers.** `inharm`, `target` and `pull` give those values for the key that you named, from the
  settings at that moment. No line of a pitch raise changes the tuning (P8).
- **Lines.** A line's words and numbers are read as they're spelled, and it gets the first error word
  that applies. An accepted change stores just what you entered, and no other line changes anything (P9, P10).
- **Exit codes.** Unless the program crashes, it exits with 2 exactly when there's an argument, with 3
  exactly when reading or writing failed, and otherwise with 0, having read all the input.

These are only tested:
- Hertz and beat rates are right, and the reference key prints exactly its pitch (P5). test/model.py
  compares whole sessions with a 50-digit model.
- A reading's hertz are turned into the right cents. Every offset, pull and mark depends on that.
- `table` and `pulls` give the same lines as `target` and `pull`, and decimals are written out rightly.
- A session starts from the starting settings, is divided at each LF, carries its settings from line to
  line, and prints every answer once and in order. P6, P8 and P11 are tried on generated sessions.
- Streams that fail are noticed and reported, and lines of 100 MB or a million lines are answered.
- The library's beat rates are finite as far as is said above.

Two things are checked on every call, since the prover can't follow floating point: that a printed
frequency or rate fits in a 64-bit integer, and that a reading is within eight octaves of the reference
pitch. If either failed, the program would crash. Tests try the extremes, and no known input fails.

## Working on it
Run `stet prove`, and then `stet test --scripts`. A line goes from src/lines.stet through
src/commands.stet to src/answers.stet, which hands it to src/changes.stet or src/queries.stet.

The tests of x.stet are in x.tests. Whole sessions are in src/cases/, by subject, and generated ones in
src/generated/. The scripts in test/ run the built program, and test/readme.py runs this page's examples.

Spec functions, the numbers in claims, src/line_rules.stet, src/fields.stet and test/model.py repeat the
code on purpose. Keep them apart from it, so that one slip can't change both.
