# Notes

## Rules that must always hold
1. My reference key's target is exactly the pitch that I set, whatever else I change (P4, P5). In a
   pitch raise it's pulled past that target like any other key (R15).
2. A measurement, a reading or a note's shift stays as I entered it until I replace it, and entering
   one loses no other. A reading also goes when I forget that one or start a new pass (P1, P9, P10).
3. A key that I didn't measure gets a value in line with the keys that I did, and never one beyond
   them (P2).
4. Each octave is stretched by the compromise that my weights ask for, to the nearest microcent, and
   the targets keep that stretch in all 76 octaves (P3, P4).
5. Whichever key is the reference, the shifts change the interval between any two keys by exactly
   the difference of their notes' shifts (P12).
6. The hertz and the beats that I read are the true ones, rounded, and a positive beat means a wide
   octave (R7, R8).
7. A line that's refused changes nothing, and the order in which I measure keys, or enter their
   readings, doesn't matter (P6).
8. A pitch raise never moves my tuning (P8).
9. I'm never told to aim a key further from its target than its row's limit, nor on the side of the
   target where its offset already puts it (P7).
10. A pull is marked `suspect` exactly when it rests on a reading that's more than 600 cents from its
    target (P13).

## Other rules that a user would notice
- Only a space separates fields. A tab, a byte-order mark or any other byte is part of a field.
- A CR at the very end of the input is kept, so a last line `inharm 49<CR>` with no LF is
  `error malformed`.
- A row's limit holds for the pull itself. CENTS and HZ are rounded afterward, so they can lie up to
  half of their last place beyond it: 20 cents above 440 Hz is 445.11255, which prints as 445.113.
- A line is answered as soon as its LF arrives, so another program can hold a dialogue with this one.
- If reading fails in the middle of a line, that line isn't answered.
- An output pipe that was closed counts as output that fails: `io`, and exit code 3.
