# Notes

## Open questions
None.

## Rules that must always hold
1. The constants that I'm given fit my word, are all different, are at least as far apart as I
   asked, and keep my guards.
2. A clear-only transition never needs a bit set.
3. A value that I've shipped never changes.
4. I'm told that no assignment exists only if none meets my guards and other requirements together.
   Running out of time is never reported that way.
5. If I read damaged values as I'm told to, no value is read as two states, and one state is never
   mistaken for another after fewer flips than I required between them.
6. If I read values as I'm told to, blank memory (all zeros or all ones) is read as a state only if
   it's exactly that state's constant.
7. Blank memory needs a state's margin in flips to be read as it, unless it's that state's own
   constant or a caution gives the exact number. A state's margin is the smallest gap required
   between it and another state, leaving out pairs that no `apart` line covers, or 1 if none is
   left.
8. Avoiding blank memory and widening never cost me a requirement or an answer, and unless the clock
   cuts a search short, the same input gives the same constants.
9. If I read values as I'm told to, then wherever a guarded transition is cut, it takes at least the
   guard's number of flips for the word to be read as the guarded state.
10. "Damaged values", the cautions and `--read` always agree about how a word is read, and a state
    that a `tolerate` line covers is read by that line's number.
11. Adding a state that no `apart` line covers changes no margin.
12. A margin is never a requirement, and lowering an `apart` number never turns a report into "no
    assignment exists".

## Other rules
- A word has 1 to 64 bits.
- A damaged value is safe to read only where the required separations still hold afterward, so a
  state with no bits to spare and no `tolerate` line has to match exactly.
- A state that no `tolerate` line covers gets less than its usual tolerance where that would overlap
  the words that a line gives to another state (rule 5).
- `tolerate` lines change no state's margin, and "to spare" still counts from the `apart` or `guard`
  line, though some of those bits may be taken by a tolerance.
- Widening adds its bits on top of what a `tolerate` line takes.
- Where states compete for room to reach their margins, they gain a bit each in turn, largest margin
  first. An odd bit may go to either blank value's side. A gap to blank memory is then widened as if
  the margin had been required, but a pair that no `apart` line covers still shows "1 required".
- A chosen state aims for its margin plus its own `tolerate` bits from a shipped blank value. The
  room for the shipped state's `tolerate` bits counts toward that, and isn't added to it.
- Cautions about all zeros come first, then all ones, each in the states' order, including the one
  for a state that had to be given that value. Then come interrupted transitions, and last the
  guards that cover nothing, in line order.
- Two states with no `apart` line only have to differ, and show as 1 bit required. Unlike
  `apart A B 1`, that doesn't count toward their margins.
- Lines may come in any order. Names are C identifiers, and their case matters.
- A line ends in LF or CR LF. A comment that has text after a lone CR, U+2028, U+2029, U+0085, a
  vertical tab or a form feed is bad input, since an editor may show that text as a requirement on a
  line of its own. Spaces, tabs and more of those breaks don't count as text.
- Underscores may group a value's digits. A decimal with a leading zero is refused, since C would
  read it as octal.
- A distance of 0 or more than the width, a shipped value that doesn't fit, and a state that's apart
  from itself or cleared to itself are bad input (exit code 2). A longer cycle of transitions is an
  impossible problem (exit code 1).
- A transition that's listed twice counts once, in guards, in the report and for `--read`.
- A guard that names a state on the way, or that three shipped values break, is the reason that's
  given for an impossible problem, unless the transitions have a cycle or a chain that's too long,
  the shipped transition would itself set a bit, or a tolerance needs more bits than the word has.
- The distances in other reasons include what guards imply, since a guarded state has to be at least
  its guard from both ends of the transition. They also include the room for `tolerate` lines, and
  the message then says so.
- A guard is widened in the same turn as the pairs that require as many bits.
- Only so many searches go to finding out which pairs and guards can't be widened. With dozens of
  states or a hundred guards, some may be left that could have gained a bit.
- Among pairs with equal bits to spare, the one with the larger requirement is the weaker.
- A state that has shipped as all zeros or all ones gets no caution for that, even if this program
  chose the value in an earlier run.
- A state never tolerates flips in half of the word's bits or more, even if it's the only state.
- If the time runs out while avoiding blank memory or widening, the constants so far are printed
  with their cautions and exit code 0, and a note goes to standard error. Nothing goes to standard
  output for exit codes 1 to 3.
- `--time` starts once the input is read, and the clock is looked at between slices of work. So even
  `0s` gets one slice, and with thousands of states the preparation can overrun it by seconds. It
  doesn't cover writing the report.
