# Notes

## Open questions about the spec
- Should a CR at the very end of the input be dropped? SPEC.md drops only a CR "just before LF", so
  this one is kept, and a last line `inharm 49<CR>` with no LF is `error malformed`.
- Should `weights` refuse keys 77 to 88? No octave starts there, so such a row never has an effect.
  The limits allow it, so it prints `ok`.
- Should the library's `beat_rates` limit the deviations that it takes? SPEC.md gives no limit, so it
  takes any. Past about 1,000 octaves a frequency overflows a float, and the rates are infinite or
  NaN. It could refuse those instead. The driver's deviations stay under 11 octaves.

## Rules that must always hold
1. My reference key sounds at exactly the pitch that I set, whatever else I change (P4, P5).
2. A measurement stays as I entered it until I replace it, and entering one loses no other (P1).
3. A key that I didn't measure gets a value in line with the keys that I did, and never one beyond
   them (P2).
4. Each octave is stretched by the compromise that my weights ask for, to the nearest microcent, and
   the targets keep that stretch in all 76 octaves (P3, P4).
5. The hertz and the beats that I read are the true ones, rounded, and a positive beat means a wide
   octave (R7, R8).
6. A line that's refused changes nothing, and the order in which I measure keys doesn't matter (P6).

## Other rules that a user would notice
- Only a space separates fields. A tab, a byte-order mark or any other byte is part of a field.
- A `#` starts a comment only at the start of a line, so `table # all` is `error malformed`.
- A line is answered as soon as its LF arrives, so another program can hold a dialogue with this one.
- If reading fails in the middle of a line, that line isn't answered.
- An output pipe that was closed counts as output that fails: `io`, and exit code 3.
