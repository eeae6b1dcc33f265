# far-apart

Chooses bit patterns for firmware states, so that the most dangerous mix-ups need the most flipped
bits. It keeps shipped values as they are, respects transitions that may only clear flash bits,
guards states against writes that are cut short, and stays away from blank memory.

    stet build -o tmp/far-apart
    tmp/far-apart examples/update.txt --pairs 3 --read 0x2D0C580B

## Input

It reads a file, or standard input. This is examples/update.txt:

    # The state of a firmware image in a car's update controller.
    width 32

    state ERASED = 0xFFFFFFFF   # what blank flash holds
    state ZEROED = 0x00000000   # what cleared memory holds
    state FACTORY = 0x5AC3A53C  # already in cars
    state UNVERIFIED
    state APPROVED
    state REJECTED

    apart * * 6
    apart APPROVED * 10
    apart APPROVED UNVERIFIED 12

    clear ERASED -> UNVERIFIED -> APPROVED
    clear UNVERIFIED -> REJECTED

| Line | Meaning |
|-|-|
| `width BITS` | The word has 1 to 64 bits. |
| `state NAME` | Choose a value for this state. |
| `state NAME = VALUE` | This value has shipped. Write it as `0x1F`, `0b101` or `31`. |
| `apart A B BITS` | A and B differ in at least this many bits. `*` is every state. If several lines cover a pair, the largest number counts. |
| `clear A -> B -> C` | Each step has to work by only clearing bits. |
| `guard STATE BITS during A -> B` | Every value that this step can leave, if it's interrupted, is at least this many bits from the state. `*` is every state. |
| `guard STATE BITS` | The same for every step of every `clear` line. |
| `tolerate STATE BITS` | The firmware reads any word within this many bits of the state's constant as that state. `*` is every state that no such line names. |

## Output

    Constants
      state ERASED     = 0xFFFFFFFF  # shipped
      state ZEROED     = 0x00000000  # shipped
      state FACTORY    = 0x5AC3A53C  # shipped
      state UNVERIFIED = 0xADFDDBEF
      state APPROVED   = 0x2D0C5809
      state REJECTED   = 0x80F082E6

    Weakest pairs (3 of 15)
      ZEROED      APPROVED    11 bits apart  10 required  1 to spare
      ERASED      UNVERIFIED  7 bits apart   6 required   1 to spare
      UNVERIFIED  APPROVED    14 bits apart  12 required  2 to spare

    Damaged values
      within 1 bit of   0xFFFFFFFF  read as ERASED
      within 1 bit of   0x00000000  read as ZEROED
      within 7 bits of  0x5AC3A53C  read as FACTORY
      within 1 bit of   0xADFDDBEF  read as UNVERIFIED
      within 1 bit of   0x2D0C5809  read as APPROVED
      within 5 bits of  0x80F082E6  read as REJECTED
      anything else                 reject

    Values that you asked about
      0x2D0C580B  read as APPROVED, with 1 bit flipped

- **Constants** meet every requirement. Bits that are left over go first to avoiding blank memory
  (see below), and then to widening the gaps, a bit at a time and most dangerous first. If a pair
  can't be widened, the rest go on. That gives good constants but not always the best. Once they've
  shipped, paste these lines over the `state` lines of your input.
- **Weakest pairs** have the fewest bits to spare. `--pairs` says how many to list (10 by default).
- **Weakest guards** follow if there are any guards, and `--pairs` limits them separately.
- **Damaged values** are corrected only as far as your separations still hold afterward. Above, it
  takes at least 12 flips to make UNVERIFIED into anything that's read as APPROVED. If your
  firmware's numbers are already fixed, give them in `tolerate` lines (see below).
- **Cautions** are listed if a blank value had to be chosen for a state, if a blank value needs
  fewer flips than a state's margin to be read as it and isn't its constant, if an interrupted
  transition could be read as the wrong state, or if a guard covers nothing.
- **Values that you asked about** are read as firmware would. For one that's rejected, it lists the
  transitions that could have left it, guarded or not.

`--time` limits the search (10s by default). The clock can cut a search short, and the program says
so when it does. Otherwise the same input always gives the same constants.

| Exit code | Meaning |
|-|-|
| 0 | The constants were printed. |
| 1 | No assignment exists, and the message says why. |
| 2 | The input or an option is wrong. |
| 3 | The time ran out. An assignment may still exist. |
| 4 | The output couldn't be written. |

## Firmware that's already written

Without a `tolerate` line, a state's tolerance follows from the constants, and may move when you add
a state. With one, its row in "Damaged values" gives your number, and `--read` and the cautions go
by it too. BITS runs from 0 to less than half the width. A line may be repeated, but not with
another number.

The line is a requirement, for shipped states too. Constants are chosen so that correcting those
bits is safe, and if that can't be done, no assignment exists. A state that tolerates N bits has to
be:
- N bits farther from each other state than `apart` asks, and so far that no word is read as both.
- N bits farther from an interrupted transition than its guard asks.
- More than N bits from a blank value that no state holds.

Its margin is never a requirement. A chosen state aims for N bits beyond its margin from blank
memory, and any state that's nearer gets a caution. That leaves out the N bits, and so says "only 1
bit from being read as APPROVED" in place of "only 3 bits from APPROVED".

The "required" numbers stay those of your `apart` and `guard` lines. A state that no line covers
gets its usual tolerance, or less if that would overlap one that you gave.

## Power cuts

An interrupted transition may have cleared any subset of its bits, including none or all. A guard
keeps all of those values away from a state. examples/power-cut.txt has `guard * 4` and
`guard APPROVED 8`, and gives these rows:

    Weakest guards (3 of 9)
      ERASED -> UNVERIFIED  APPROVED    13 bits apart  8 required  5 to spare
      ERASED -> REJECTED    APPROVED    13 bits apart  8 required  5 to spare
      ERASED -> APPROVED    UNVERIFIED  9 bits apart   4 required  5 to spare

- Guards are requirements, for shipped states too, and spare bits widen them as they do pairs. They
  don't change a pair's required gap or a state's margin.
- If several lines cover a state and a transition, the largest number counts. A transition is never
  guarded against its own two ends.
- Transitions that no `clear` line lists are never guarded. A guard line that covers no state during
  any transition gets a caution, as in "the guard on line 5 covers nothing". One that's outranked by
  a larger number still covers something.
- With A -> M -> B and also A -> B, that last write can always leave exactly M. So `*` skips a state
  on any path from A to B, and its caution stays. If a line names it, no assignment exists.
- A state's tolerance is at most the bits that each of its guards has to spare.
- `during` has to give one listed step, which doesn't have the named state as an end.

## Blank memory

Wiped or erased memory holds all zeros or all ones. A state's *margin* is the smallest gap that's
required between it and another state, leaving out pairs that no `apart` line covers, or 1 if none
is left. It applies to each blank value that isn't the state's own constant, whether or not another
state holds that value.

- Neither blank value is chosen if the requirements can be met without. If only one can be avoided,
  it's all zeros where possible.
- Chosen states are then brought as near as they can be to their margins from each blank value that
  was avoided or has shipped, and those gaps are widened along with the others. Where a blank value
  had to be chosen, the other states don't aim for their margins from it.
- A state's tolerance is at most its distance from a blank value minus its margin, and never
  below 0. That goes for shipped states too, but not for a number that a `tolerate` line gives.

The first two are preferences. A short search may give up on them, and they never cause exit code 1
or 3. To require a distance from blank memory, ship it as a state and cover it with an `apart` line,
as the example does.

## How it searches

Counting arguments first rule out hopeless problems (src/bounds.stet). Then a complete backtracking
search (src/backtrack.stet) takes turns with a local one (src/repair.stet), and with a second
backtracking that begins with the states that give the local one most trouble. A tight problem can
stay undecided, even a small one. Short runs of the same searches then avoid blank memory and widen
the gaps (src/widen.stet). A dozen states usually take a tenth of a second or less, or up to a
quarter with guards, and 1,000 states 8 bits apart in 32 take under a second.

## What's proved and what's tested

**Checked on every run.** The searches only propose values, and a check comes before any report.
It's proved that nothing is reported without that check, and that it accepts exactly the values that
fit the word, meet every distance and guard, leave the room for each `tolerate` line, never set a
bit in a clear-only transition and leave shipped values unchanged. It follows that no two states
share a value.

**Proved.** These hold for every width and any number of states. The proofs cover what the program
works out, and the last one covers the text of two tables' rows. Turning the rest into the printed
report, including the cautions and the `--read` lines, is only tested.
- *The problem is the one that you wrote.* If a file is accepted, the program works on just its
  width, states, shipped values, transitions, distances, guards and tolerances. Where lines overlap,
  the largest distance or guard counts, and a state's own `tolerate` line outranks `*`. A guard's
  `*` skips just a transition's ends and the states on a path between them. A line with a misspelled
  keyword, an unknown name or a missing word is never accepted. src/meaning.stet says what each line
  means.
- *Just the guard lines that cover nothing are found,* for a caution.
- *"No assignment exists" is true.* That message and exit code 1 are only given if no values at all
  would pass the check above. A search that runs out of time exits with 3.
- *Lowering an `apart` number never turns a report into "no assignment exists",* since the same
  values still pass the check.
- *Damaged values are safe to read.* No value is within the tolerance of two states. A value that's
  read as one state is at least the required number of flips from every other state.
- *There's one decoder.* A state with a `tolerate` line has just that tolerance. "Damaged values",
  `--read` and the check for interrupted transitions all go by the same tolerances.
- *A power cut doesn't pass for a guarded state.* Anything that's read as a state is at least its
  guard's number of flips from every value that the guarded transition can leave. Without a guard,
  an interrupted transition can be read as a third state. Every such case is found, for a caution.
- *Undamaged blank memory is only read as a state whose constant it is.*
- *Damaged blank memory takes a state's margin in flips to be read as that state, or it's found for
  a caution,* unless that blank value is the state's own constant. The caution's number is the
  distance to the constant less its tolerance, and no fewer flips will do. A constant that's within
  its margin has to match exactly unless it has a `tolerate` line.
- *A margin depends only on the pairs that `apart` lines cover.* It's the smallest of the state's
  gaps among those, or else 1, so adding a state that no line covers doesn't change it.
- *Widening never costs an answer, unless it crashes or hangs.* Once the requirements are met, the
  program writes a report and exits with 0, or with 4 if the write fails. Lost `--help` exits with 4
  too, and nothing else goes to standard output.
- *The rows of "Constants" and "Damaged values" are right.* Each has its state's name and value. A
  row of "Damaged values" also has its state's tolerance, or "exactly" for 0, and the last row
  rejects everything else.

**Only tested.**
- That a solvable problem gets solved, and an impossible one is found out. The proofs would allow a
  search that never decides, or one whose answer fails the check, which stops the program with exit
  code 101. The searches are compared with a plain one on thousands of problems of up to 6 bits and
  5 states, with the known sizes of the largest codes, and with planted solutions of up to 64 bits
  and 40 states. Each of 1,000 planted problems and 2,000 everyday ones has to be decided in about a
  tenth of the default time, and so do 500 planted problems and 300 life cycles with guards, and 500
  planted and 500 everyday problems with tolerances, apart from one that gets a quarter of it.
- That the reason which follows "no assignment exists" names the right states and numbers.
- That a valid file is accepted, in any order and layout, that the states and transitions keep
  their order, and that a malformed or out-of-range number, a malformed name, or text after a line
  break inside a comment is refused with the right message.
- Laying the rows out as tables and joining those into the report. Tests read the printed "Damaged
  values" table as firmware would, and check it against the printed constants and the required
  separations and guards.
- That blank values are avoided, that margins are reached, and how much widening gains. On problems
  of up to 6 bits, a plain search has to find no better choice of blank values to avoid, and no gap
  or guard that could gain a bit unless another lost one.
- That the same input gives the same constants, that widening never crashes or hangs, and that the
  searches stop when the time is up.
- The weakest pairs and guards, the wording and order of the cautions, those about a chosen blank
  value, the `# shipped` marks, and the lines that `--read` prints.
