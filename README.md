# Stretch tuning calculator

From the inharmonicity of a few keys of a piano, this works out a target pitch for every key and the
beats to listen for in each octave. For a piano that's flat, it also says how far past its target to
pull each key. SPEC.md has the exact rules.

## Running it
`stet build` writes the program to tmp/main. It takes no arguments, and answers one operation on
each line of standard input:

    $ printf 'measure 49 100\ntarget 37\nbeats 37\n' | tmp/main
    ok
    37 100 -1.212 219.846
    37 0.24 0.09 -0.86 -3.00

So A3 is to be 1.212 cents flat, at 219.846 Hz. Its octave with A4 then beats slightly wide as 2:1
and 4:2, and narrow as 6:3 and 8:4.

| Operation | What it does |
|-|-|
| `measure KEY B` | Records a key's inharmonicity, in millionths. Keys are 1 (A0) to 88 (C8). |
| `weights KEY W1 W2 W3 W4` | Weighs the octave types 2:1, 4:2, 6:3 and 8:4, from KEY up to the next row. |
| `ref KEY MHZ` | Sets the reference key, and its pitch in thousandths of a hertz. |
| `inharm KEY` | Prints `KEY B`. |
| `target KEY` | Prints `KEY B CENTS HZ`. |
| `table` | Prints that for all 88 keys. |
| `beats KEY` | Prints the key, and the four beat rates of the octave above it. |

### Shifting a note
To smooth an interval by ear, or to set an unequal temperament, shift a note in every octave. Targets,
beats and pulls all follow the shift.

| Operation | What it does |
|-|-|
| `sharpen KEY AMOUNT` | Shifts KEY's note up by AMOUNT, in thousandths of a cent, from 0 to 50000. |
| `flatten KEY AMOUNT` | Shifts it down by AMOUNT. |

    $ printf 'measure 49 0\nsharpen 40 1500\ntarget 88\n' | tmp/main
    ok
    ok
    88 0 1.500 4189.638

So every C is 1.5 cents higher. A shift replaces its note's last one, and 0 puts the note back.

**The reference key's note doesn't move,** since the reference stays at the pitch that you set. That's
every A, at start. Its shift is kept, and applies once the reference is on another note. If a
temperament's list isn't 0 at the reference's note, take that note's cents off all twelve first.

### Raising a flat piano
A flat piano that's tuned straight to its targets sags again, so each key is first pulled past its
target by a share of its error. None of these operations moves a target.

| Operation | What it does |
|-|-|
| `reading KEY MHZ` | Records the pitch at which a key was found, in thousandths of a hertz. |
| `forget KEY` | Removes that key's reading. |
| `newpass` | Removes all readings. |
| `overpull KEY PERCENT LIMIT` | Sets that share, and its limit in cents, from KEY up to the next row. At start it's `25 20`. |
| `pull KEY` | Prints `KEY OFFSET PULL CENTS HZ`, and then `limited` if the pull was cut to its limit. |
| `pulls` | Prints that for all 88 keys. |

    $ printf 'measure 49 0\nreading 49 430000\npull 49\n' | tmp/main
    ok
    ok
    49 -39.800 9.950 9.950 442.536

So A4 is 39.8 cents flat, and is to be pulled 9.95 cents past its target, to 442.536 Hz. A key with no
reading takes its offset from the read keys on either side.

## The library
These five functions are pure. `Settings.tuning`, in src/tuning.stet, shows how the middle three fit
together.

| Function | Module |
|-|-|
| `apply_measurement(measured, key, b)` | src/measurements.stet |
| `interpolate(measured, key)` | src/measurements.stet |
| `octave_stretch(lower_b, upper_b, weights)` | src/octaves.stet |
| `deviations(stretches, reference_key)` | src/curve.stet |
| `beat_rates(lower_note, upper_note, reference)` | src/pitch.stet |

`beat_rates` takes any deviation. Its rates are finite while neither note is more than 992 octaves
sharp (1,190,400,000,000 microcents), however flat they are. Past that, a partial overflows a float,
at a point that depends on the key, B and the reference, and its rate is infinite or NaN. Once either
note is 1,016 octaves sharp, no rate is finite. The driver's deviations stay under 11 octaves.

To use them in another Stet program, run `stet add DIR/src piano/tuning` there, where DIR is this
folder. Then import a module, as in `import piano/tuning/curve`. test/library.sh calls all five that way.

## What's proved
- A measurement is accepted exactly when it's within the limits. It replaces only that key's, and
  the list stays in order. A refusal leaves the list as it was (P1).
- A measured key keeps its value, and any other gets R3's, which is never beyond the least or the
  greatest that was measured (P2).
- An octave's stretch is the weighted average of the types' ideal stretches, rounded to the nearest
  microcent with halves away from zero (P3). It's never beyond what the weighted types ask for.
- Whatever the stretches are, the reference key's deviation is zero, the octave below it is divided
  evenly, and all 76 octaves have exactly their stretch (P4).
- The tuning that's worked out from the settings gives each octave the stretch for its own two keys
  and the weights row in force there, and the reference key a deviation of zero, whatever the shifts.
- A key's deviation is R6's plus exactly its note's shift, except that nothing is added on the reference
  key's note (R17, R18). So with every shift at 0, it's R6's. No shift changes a B.
- A line gets the first error word that applies, and is accepted if none does. A blank line or a
  comment prints nothing.
- The settings start as R2 says. An accepted `measure`, `weights`, `ref`, `sharpen`, `flatten`,
  `reading` or `overpull` prints `ok`, stores just what was entered, and leaves everything else alone.
  `forget` removes just its key's reading, and `newpass` just the readings. No other line changes
  anything (P9, P10).
- The answer to `inharm`, `target` or `beats` starts with the key that was named. The B that's printed
  is R3's, and the cents are the key's deviation, rounded to a thousandth, both from the settings at
  that moment. The rest of a `target` or `beats` line is only tested.
- No line of a pitch raise changes a measurement, a weights row, a shift or the reference, and the
  answers to the other queries are worked out from those alone (P8).
- A read key's offset is the interval from the reference pitch to its reading, less the interval to its
  target. The first of those is a logarithm, which is only tested.
- Any other key's offset is R11's, which is never beyond the flattest or the sharpest read key's.
- A pull is its row's share of the offset, rounded, and is cut just when that's more than the limit.
  It's never beyond the limit, nor on the side of the target where the offset is (P7).
- The answer to `pull` has the key that was named, its offset, its pull under the row in force there,
  and its deviation plus that pull, each rounded to a thousandth of a cent. It ends with `limited`
  exactly when the pull was cut. Its hertz are only tested.
- Every deviation is under 11 octaves, and so is small enough to print.
- Each step of the scanner keeps a line's fields and numbers as its bytes spell them, and drops only
  a CR that's just before the LF. What it cuts from a very long line can't change the answer.
- The exit code is 3 exactly when reading the input or writing an answer failed, and no answer is
  printed after that. It's 2 exactly when there's an argument, and then nothing is read or answered.
  Otherwise it's 0, and the input was read to its end.

The claims on lines are stated against src/fields.stet and src/line_rules.stet, which write out the
spec's words and limits again, apart from the code. The scanner's proofs cover one byte at a time,
and the answers' one line at a time. The loops that join them are only tested.

## What's only tested
- That the input is divided at each LF, wherever its chunks end, and that each line's answer is
  printed once and in order.
- That `table` is the 88 `target` lines and `pulls` the 88 `pull` lines, and how a number with
  decimals is written out.
- Hertz and beat rates, including that they follow the reference that was set, and that a `pull`
  line's hertz follow its pull. test/model.py compares whole sessions with a 50-digit model, to R8's
  bounds.
- The interval from the reference pitch to a reading, including that it's rounded the right way just
  over 0.001 microcent from a tie (R9).
- Where the library's beat rates stop being finite.
- That the reference key prints exactly its pitch (P5), that removing refused lines or swapping
  measurements or readings changes no answer (P6), that taking a pitch raise out of a whole session
  changes no other answer (P8), and that shifts which were put back to 0 change no later answer (P11),
  on generated sessions.
- The words `usage` and `io` on standard error, and that the lines before a failed read are answered.
- That real streams which fail are noticed: a full disk, a closed pipe and a socket that's reset.
- Lines of 100 MB, and a million lines of input.

## What's checked at run time
That a frequency or a rate fits in a 64-bit integer is checked each time one is printed, since the
prover can't follow a float's power of two. A test prints them at the highest pitch, B and deviation,
where they're still millions of times smaller.

That a reading is within eight octaves of the reference pitch is checked each time its offset is
worked out, since the prover can't follow a logarithm either. A test tries the two pitches that are
furthest apart.
