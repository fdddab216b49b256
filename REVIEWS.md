# Reviews

## 2027-01-06, at b328818: no bug found

### What was tried
- 12,142 random sessions of all fifteen commands, against a 45-digit model newly written from SPEC.md.
  They had numbers at and past each limit, and lines with tabs, CRs, NULs, byte-order marks and bytes
  that aren't UTF-8. All three million answers agreed.
- Shifts together with `ref`, readings and limits, and the highest and lowest pitches that can be set.
- Input that comes a byte at a time, is cut short, or comes from a terminal or the program itself.
  Streams that are closed, full or non-blocking.
- An AMOUNT of 300 MB, and 200,000 each of `table`, `pulls` and `beats` with every key measured, read
  and shifted. The slowest of the three, `pulls`, took 5 s, and none took 20 MB.
- The five library functions from another program, with ties and with the largest arguments.

### For the owner to decide
Both follow SPEC.md, but could leave a piano mistuned with no warning.

1. **A shift on the reference key's note prints `ok` and moves nothing** (R18, and the open question in
   NOTES.md). The other notes do move, so a temperament that's entered as listed has wrong intervals.
   - After `measure 49 0`, `flatten 49 11730` and `flatten 44 9775`, `target 44` is at -9.775 cents and
     `target 49` at 0.000. The list puts E 1.955 cents above A's deviation, for a pure fifth. It comes
     out 9.775 below.
   - Moving `ref` does the same to a temperament that was right. After `measure 49 0` and
     `sharpen 40 11730`, key 52 is at 526.808 Hz and A4 at 440.000. `ref 52 526808` names the pitch that
     key 52 already has, yet A4 goes to 442.991.

   Should such a line warn or be refused, or should the program take that note's cents off all twelve?
2. **A mistyped reading changes the pulls of the unread keys around it** (R11). After `measure 49 0`,
   `reading 37 219000` and `reading 49 43800`, which lacks a 0, `pull 43` aims 20 cents sharp. With
   438000 it aims 1.972 sharp. The limit holds, and the only signs are `limited` and an offset of
   -2001.044. Should a reading that's octaves from its key's target be marked?

The other gaps that NOTES.md and README.md name behave as they say, and the owner's tickets have settled
those that matter: a CR that ends the input, `weights` above key 76, rounding after a pull's limit, and
beat rates that overflow in the library.

## 2027-01-06, at 5c0c0ab: no bug found

### What was tried
The code is the same as in the review above. Random sessions seldom land exactly on a tie or a limit, so
this one built such cases, and checked them against arithmetic written from SPEC.md.
- 1,000 pulls whose offsets are the last microcent that isn't `limited` and the first that is, sharp and
  flat, at every PERCENT from 1 to 50 and five limits.
- Every possible reading of the reference key, against 20, 440 and 5000 Hz: 15 million `pull` lines, of
  which 14,914 have an offset on a printing tie.
- 3,788 deviations on or within a microcent of a printing tie, some carried across zero by a shift.
- P5 at every possible reference pitch, with all twelve notes shifted.
- Weights of one octave type alone, with every reference key, extreme B and random shifts. That type's
  rate was `0.00` in all 69,312 octaves.
- Nine signals, both in the middle of a line and during a blocked write. A stopped program goes on with
  nothing lost, and a killed one never exits with 0. Neither a writer nor a reader that paused for five
  and a half minutes lost anything.
- Empty, huge and non-UTF-8 arguments, and odd environments, including the runtime's own variables.
- Reach, by tracing a session's system calls. It opens no file or socket. There's one `getrandom` at
  startup, which the program's own code doesn't ask for.

### For the owner to decide
All three follow SPEC.md. The two cases in the review above are still open too.

1. **Too few measurements in the treble give narrow octaves, with no warning** (R3). A real piano's B
   rises there on a curve, and a straight line lies far above it. After `measure 49 700` and
   `measure 88 20000`, A5 (61) gets a B of 6638 and a target 10.368 cents *flat*, and C8 is 236.300
   sharp. Adding `measure 61 2000` and `measure 73 5600` makes them 4.359 and 91.236 sharp. Should
   README.md say to measure at least once in each treble octave, or should B follow a curve?
2. **An unread key's offset leaves out its own note's shift** (R11, as the ticket asks). Take a piano in
   equal temperament at 438 Hz. After `measure 49 0`, `reading 49 438000` and `sharpen 40 15000`,
   `pull 52` gives an offset of -7.887 and a pull of 1.972. The key is really 22.886 cents below its
   target, and with `reading 52 520873` its pull is 5.722. Should README.md say to read the shifted keys
   when a pitch raise also changes the temperament?
3. **Appending the answers to the input file never ends.** `tmp/main < job >> job` reads its own answers,
   and adds `error unknown` for each. A two-line job grew until it met a 2 MB limit on file size, and
   then gave `io` and exit code 3. With no limit it would fill the disk. Should that be refused?
