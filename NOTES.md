# Notes

## Open questions
- **What makes a damaged value safe to read?** The spec doesn't say. Reading every value as its
  nearest state would halve each separation, so a value is read as a state only where the required
  separations still hold afterward (rule 5). A state with no bits to spare has to match exactly.
- **How wide can a word be?** The spec gives no limit. A word is taken to be a machine word, of 1 to
  64 bits.
- **Should chosen values stay away from blank memory?** The spec doesn't say, so they only do if all
  zeros and all ones are shipped as states. With just `clear UNVERIFIED -> APPROVED`, widening makes
  APPROVED all zeros, and a caution says so. The alternative is to avoid blank memory whenever the
  requirements allow it, at the cost of narrower gaps.
- **Should a pair that can't be widened hold back the others with the same required gap?** It does
  now. With `apart * * 4` and one state squeezed between two shipped ones, a pair that could be 20
  bits apart may get 5. The alternative is to go on widening the rest, which takes more searching.

## Rules that must always hold
1. The constants that I'm given fit my word, are all different, and are at least as far apart as I
   asked.
2. A clear-only transition never needs a bit set.
3. A value that I've shipped never changes.
4. I'm told that no assignment exists only if none does. Running out of time is never reported that
   way.
5. If I read damaged values as I'm told to, no value is read as two states, and one state is never
   mistaken for another after fewer flips than I required between them.

## Other rules
- Two states with no `apart` line only have to differ, and count as 1 bit required.
- Lines may come in any order. Names are C identifiers, and their case matters.
- A line ends in LF or CR LF. A comment that has text after a lone CR is bad input, since an editor
  may show that text as a requirement on a line of its own.
- Underscores may group a value's digits. A decimal with a leading zero is refused, since C would
  read it as octal.
- A distance of 0 or more than the width, a shipped value that doesn't fit, and a state that's apart
  from itself or cleared to itself are bad input (exit code 2). A longer cycle of transitions is an
  impossible problem (exit code 1).
- Widening treats pairs with the same required gap together, so one that can't be widened stops the
  rest. A pair of shipped states is left out of that.
- Among pairs with equal bits to spare, the one with the larger requirement is the weaker.
- A state that has shipped as all zeros or all ones gets no caution for that, even if this program
  chose the value in an earlier run.
- A state never tolerates flips in half of the word's bits or more, even if it's the only state.
- If the time runs out while widening, the constants so far are printed with exit code 0, and a note
  goes to standard error. Nothing goes to standard output for exit codes 1 to 3.
- `--time` starts once the input is read, and the clock is looked at between slices of work. So even
  `0s` gets one slice, and with thousands of states the preparation can overrun it by seconds. It
  doesn't cover writing the report.
