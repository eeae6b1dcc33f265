# Notes

## Open questions
None.

## Rules that must always hold
- **The constants meet my requirements.** They fit my word, are all different, are at least as far
  apart as I asked, and keep my guards. A clear-only transition never needs a bit set, and a value
  that I've shipped never changes.
- **I'm told that no assignment exists only if none meets all of my requirements together.** Running
  out of time is never reported that way, and lowering an `apart` number never turns a report into
  that.
- **Reading values as I'm told to is safe.** No value is read as two states. It takes at least the
  flips that I required for one state to be mistaken for another, or for a guarded transition,
  wherever it's cut, to be read as the guarded state.
- **There's one way to read a word.** "Damaged values", the cautions and `--read` always agree, and
  a state that a `tolerate` line covers is read by that line's number.
- **Blank memory doesn't pass for a state.** All zeros or all ones is read as a state only if it's
  exactly that state's constant. For any other state it needs that state's margin in flips, or a
  caution gives the exact number. A margin is the smallest gap among the state's pairs that `apart`
  lines cover, or else 1, so adding a state that none covers changes no margin. It's never a
  requirement.
- **Avoiding blank memory and widening never cost me a requirement or an answer.**
- **The same input gives the same constants,** unless the clock cuts a search short.

## Other rules
### Input
- A line ends in LF or CR LF. A comment that has text after a lone CR, U+2028, U+2029, U+0085, a
  vertical tab or a form feed is bad input, since an editor may show that text as a requirement on a
  line of its own. Spaces, tabs and more of those breaks don't count as text.
- Underscores may group a value's digits. A decimal with a leading zero is refused, since C would
  read it as octal.
- A distance of 0 or more than the width, a shipped value that doesn't fit, and a state that's apart
  from itself or cleared to itself are bad input (exit code 2). A longer cycle of transitions is an
  impossible problem (exit code 1).
- A `tolerate` line may be repeated, but not with another number.
- A transition that's listed twice counts once, in guards, in the report and for `--read`.

### Choosing constants
- A chosen state aims for its margin plus its own `tolerate` bits from each blank value that was
  avoided or has shipped. The room for a shipped blank state's `tolerate` bits counts toward that,
  and isn't added to it. No state aims for its margin from a blank value that had to be chosen.
- Where states compete for room to reach their margins, they gain a bit each in turn, largest margin
  first. An odd bit may go to either blank value's side.
- Widening adds a bit at a time, on top of what a `tolerate` line takes. Pairs, guards and margins
  that ask for as many bits are widened in the same turn, and if one can't be, the rest go on.
- Only so many searches go to finding out which pairs and guards can't be widened. With dozens of
  states or a hundred guards, some may be left that could have gained a bit.

### The report
- A pair that no `apart` line covers shows "1 required", even if one of the two is a blank value
  that the other has a margin from.
- Among pairs with equal bits to spare, the one with the larger requirement is the weaker.
- A state never tolerates flips in half of the word's bits or more, even if it's the only state. One
  that no `tolerate` line covers gets less than its usual tolerance where that would overlap the
  words that a line gives to another state.
- Cautions about all zeros come first, then all ones, each in the states' order, including the one
  for a state that had to be given that value. Then come interrupted transitions, and last the
  guards that cover nothing, in line order.
- A state that has shipped as all zeros or all ones gets no caution for that, even if this program
  chose the value in an earlier run.
- A guard line that's outranked by a larger number still covers something, and gets no caution.

### Reasons for an impossible problem
- A guard that names a state on the way, or that three shipped values break, is the reason that's
  given, unless the transitions have a cycle or a chain that's too long, the shipped transition
  would itself set a bit, or a tolerance needs more bits than the word has.
- The distances in other reasons include what guards imply, since a guarded state has to be at least
  its guard from both ends of the transition. They also include the room for `tolerate` lines, and
  the message then says so.

### Time
- If the time runs out while avoiding blank memory or widening, the constants so far are printed
  with their cautions and exit code 0, and a note goes to standard error. Nothing goes to standard
  output for exit codes 1 to 3.
- `--time` starts once the input is read, and the clock is looked at between slices of work. So even
  `0s` gets one slice, and with thousands of states the preparation can overrun it by seconds. It
  doesn't cover writing the report.
