# Reviews

## 2027-01-06, at b328818: no bug found

### What was tried
- 12,142 random sessions of all fifteen commands, against a 45-digit model newly written from SPEC.md.
  They had numbers at and past each limit, and lines with tabs, CRs, NULs, byte-order marks and bytes
  that aren't UTF-8. All three million answers agreed.
- Shifts together with `ref`, readings and limits, and the highest and lowest pitches that can be set.
- Input that comes a byte at a time, is cut short, or comes from a terminal or the program itself.
  Streams that are closed, full or non-blocking.
- An AMOUNT of 300 MB, and 200,000 each of `table`, `pulls` and `beats` with every key measured, read
  and shifted. The slowest of the three, `pulls`, took 5 s, and none took 20 MB.
- The five library functions from another program, with ties and with the largest arguments.

### For the owner to decide
Both follow SPEC.md, but could leave a piano mistuned with no warning.

1. **A shift on the reference key's note prints `ok` and moves nothing** (R18, and the open question in
   NOTES.md). The other notes do move, so a temperament that's entered as listed has wrong intervals.
   - After `measure 49 0`, `flatten 49 11730` and `flatten 44 9775`, `target 44` is at -9.775 cents and
     `target 49` at 0.000. The list puts E 1.955 cents above A's deviation, for a pure fifth. It comes
     out 9.775 below.
   - Moving `ref` does the same to a temperament that was right. After `measure 49 0` and
     `sharpen 40 11730`, key 52 is at 526.808 Hz and A4 at 440.000. `ref 52 526808` names the pitch that
     key 52 already has, yet A4 goes to 442.991.

   Should such a line warn or be refused, or should the program take that note's cents off all twelve?
2. **A mistyped reading changes the pulls of the unread keys around it** (R11). After `measure 49 0`,
   `reading 37 219000` and `reading 49 43800`, which lacks a 0, `pull 43` aims 20 cents sharp. With
   438000 it aims 1.972 sharp. The limit holds, and the only signs are `limited` and an offset of
   -2001.044. Should a reading that's octaves from its key's target be marked?

The other gaps that NOTES.md and README.md name behave as they say, and the owner's tickets have settled
those that matter: a CR that ends the input, `weights` above key 76, rounding after a pull's limit, and
beat rates that overflow in the library.
