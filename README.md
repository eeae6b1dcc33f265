# far-apart

Firmware often stores its state in one word of flash, and a flipped bit must never turn an
unverified image into an approved one. far-apart chooses a constant for each state, so that the most
dangerous mix-ups need the most flipped bits. You list your states and how far apart they have to
be. It prints the constants, and tells you which damaged values your firmware can safely read as
which state.

## An example

The file examples/update.txt describes six states. Three of them have shipped, so their values can't
change, and the program chooses the other three.

    # The state of a firmware image in a car's update controller.
    width 32

    state ERASED = 0xFFFFFFFF   # what blank flash holds
    state ZEROED = 0x00000000   # what cleared memory holds
    state FACTORY = 0x5AC3A53C  # already in cars
    state UNVERIFIED
    state APPROVED
    state REJECTED

    apart * * 6
    apart APPROVED * 10
    apart APPROVED UNVERIFIED 12

    clear ERASED -> UNVERIFIED -> APPROVED
    clear UNVERIFIED -> REJECTED

Build the program, and run it on that file:

    stet build -o tmp/far-apart
    tmp/far-apart examples/update.txt --pairs 3 --read 0x2D0C580B

It prints this report:

    Constants
      state ERASED     = 0xFFFFFFFF  # shipped
      state ZEROED     = 0x00000000  # shipped
      state FACTORY    = 0x5AC3A53C  # shipped
      state UNVERIFIED = 0xADFDDBEF
      state APPROVED   = 0x2D0C5809
      state REJECTED   = 0x80F082E6

    Weakest pairs (3 of 15)
      ZEROED      APPROVED    11 bits apart  10 required  1 to spare
      ERASED      UNVERIFIED  7 bits apart   6 required   1 to spare
      UNVERIFIED  APPROVED    14 bits apart  12 required  2 to spare

    Damaged values
      within 1 bit of   0xFFFFFFFF  read as ERASED
      within 1 bit of   0x00000000  read as ZEROED
      within 7 bits of  0x5AC3A53C  read as FACTORY
      within 1 bit of   0xADFDDBEF  read as UNVERIFIED
      within 1 bit of   0x2D0C5809  read as APPROVED
      within 5 bits of  0x80F082E6  read as REJECTED
      anything else                 reject

    Values that you asked about
      0x2D0C580B  read as APPROVED, with 1 bit flipped

Once the new constants have shipped, paste the lines under "Constants" over the `state` lines of
your file, so that they never change.

## Writing the input

The program reads a file, or standard input if you name none. The lines may come in any order, and
`#` starts a comment. What a line requires applies to shipped states too.

| Line | Meaning |
|-|-|
| `width BITS` | The word has this many bits, from 1 to 64. |
| `state NAME` | The program chooses a value for this state. A name is a C identifier, and its case matters. |
| `state NAME = VALUE` | This value has shipped. Write it as `0x1F`, `0b101` or `31`. |
| `apart A B BITS` | A and B differ in at least this many bits, which is their *gap*. `*` is every state. If several lines cover a pair, the largest number counts. If none does, the two only have to differ. |
| `clear A -> B -> C` | Each of these transitions has to work by only clearing bits, as flash can without an erase. |
| `guard STATE BITS during A -> B` | Every value that this transition can leave, if it's interrupted, is at least this many bits from the state. `*` is every state. |
| `guard STATE BITS` | The same holds for every transition of every `clear` line. |
| `tolerate STATE BITS` | The firmware reads any word within this many bits of the state's constant as that state. `*` is every state that no such line names. |

### Guarding against power cuts

If the power fails during a transition, any of its bits may have been cleared, including none or
all. A guard keeps all of those values away from a state. There's an example in
examples/power-cut.txt.

- Only the transitions that a `clear` line lists are guarded, and never against their own two ends.
  So `during` has to give one listed step, which doesn't have the named state as an end.
- If several lines cover a state and a transition, the largest number counts.
- If you list A -> M -> B and also A -> B, that last write can always leave exactly M. So `*` skips
  any state on a path from A to B, and if a guard names such a state, no assignment exists.

### Firmware that already corrects bits

A state's *tolerance* is how many bits of its constant may flip for it still to be read as that
state. The program usually works that out from the constants, so it may move when you add a state.
If your firmware's number is already fixed, give it in a `tolerate` line. It has to be less than
half of the width, and may be 0.

The constants then leave room to correct those bits. A state that tolerates N bits has to be:
- N bits farther from each other state than their gap, and so far that no word is read as both.
- N bits farther from an interrupted transition than its guard asks.
- More than N bits from all zeros and from all ones, unless that's its own constant.

## Blank memory and margins

Wiped or erased memory holds all zeros or all ones. These two *blank values* shouldn't pass for a
state by accident, so the program avoids choosing them. If it can only avoid one, it prefers to
avoid all zeros.

It also tries to keep each state some way from both. That distance is the state's *margin*, which is
the smallest gap among its pairs that an `apart` line covers, or 1 if there's none. In the example,
APPROVED has a margin of 10. A margin applies to each blank value that isn't the state's own
constant, even if another state holds that value.

These are preferences, and the program may give up on them. It then prints a caution, and never
refuses the input for it. To require a distance from blank memory, ship the blank value as a state
and cover it with an `apart` line, as the example does.

## Reading the report

**Constants** meet every requirement. Bits that are left over go first to avoiding blank memory,
then to the margins, and then to widening the gaps, margins and guards, most dangerous first. That
gives good constants, but not always the best.

**Weakest pairs** and **Weakest guards** are those with the fewest bits to spare. They count from
the numbers in your `apart` and `guard` lines, so a `tolerate` line may use up some of those bits.

**Damaged values** gives each state's tolerance, and is the table to write your firmware from. A
state with a `tolerate` line gets your number. Any other only tolerates the bits that it has to
spare beyond its gaps, its guards and its margin, and has to match exactly if it has none. So in the
example, it still takes at least 12 flips to make UNVERIFIED into anything that's read as APPROVED.

**Cautions** point out dangers that your requirements don't rule out.

| A caution such as | Means that |
|-|-|
| blank memory holds 0x00, which is read as OK | A blank value had to be chosen for a state. |
| blank memory holds 0x00, which is only 2 bits from OK | A blank value takes fewer flips than the state's margin to be read as it. |
| blank memory holds 0x00, which is only 1 bit from being read as OK | The same is true of a state whose `tolerate` line corrects some bits. The number leaves those out. |
| an interrupted A -> B can leave 0x0F, which is read as OK | A power cut could be taken for a third state. |
| the guard on line 5 covers nothing | The line covers no state during any transition, perhaps because a `clear` line is missing. |

**Values that you asked about** are read as your firmware would read them. For one that's rejected,
the report lists the transitions that could have left it, whether or not they're guarded.

## Options and exit codes

| Option | Meaning |
|-|-|
| `--pairs N` | List this many of the weakest pairs, and as many guards. The default is 10. |
| `--read VALUE` | Also say how this value is read. You can repeat it. |
| `--time TIME` | Stop searching after this long. The default is `10s`. |

The same input always gives the same constants, unless the time runs out, and then the program says
so. A dozen states usually take a quarter of a second or less, and 1,000 states that are 8 bits
apart in 32 take under a second. But a tight problem can stay undecided, even a small one.

| Exit code | Meaning |
|-|-|
| 0 | The constants were printed. |
| 1 | No assignment exists, and the message says why. |
| 2 | The input or an option is wrong. |
| 3 | The time ran out. An assignment may still exist. |
| 4 | The output couldn't be written. |

NOTES.md has the finer rules.

## What's proved and what's tested

**The constants are checked on every run.** The searches only propose values. It's proved that no
report is printed without a check, and that the check accepts exactly the values that meet all of
your requirements.

**These are proved,** for every width and any number of states:
- *The program works on the problem that you wrote.* If it accepts a file, no requirement is lost
  and none is made up. src/meaning.stet says what each line means.
- *"No assignment exists" is true.* It's never said because the time ran out, or because you lowered
  an `apart` number. Once the requirements are met, avoiding blank memory and widening can't cost
  you the report, unless they crash or hang.
- *Damaged values are safe to read.* No word is read as two states. To be read as a state, it takes
  the gap in flips from any other state, and the guard in flips from a guarded transition.
  Undamaged blank memory is only read as a state whose constant it is.
- *These dangers are always found:* a blank value that takes fewer flips than a state's margin, with
  the exact number, an interrupted transition that can be read as a third state, and a guard line
  that covers nothing.
- *The rows of "Constants" and "Damaged values" are right,* and `--read` and the cautions go by the
  same tolerances. A `tolerate` line's number is used as it is.

**These are only tested:**
- That a solvable problem gets solved, and an impossible one is found out. The proofs would allow a
  search that never decides, or one whose answer fails the check, which exits with 101. The searches
  are compared with a plain one on thousands of small problems, and have to decide thousands of
  larger ones well within the default time.
- That blank values are avoided, that margins are reached, and how much widening gains.
- That the same input gives the same constants, that widening never crashes or hangs, and that the
  searches stop when the time is up.
- That a valid file is accepted, and that a refusal gives the right message or reason.
- The rest of the printed report: its layout, the weakest pairs and guards, the lines for `--read`,
  turning each danger into a caution, and the caution about a blank value that had to be chosen.

## Finding your way in the code

| Files in src/ | What they do |
|-|-|
| parse.stet and its parts | They read the input into a `Problem`. |
| solve.stet | It finds values. Counting arguments (bounds.stet) rule out hopeless problems, and then a complete search (backtrack.stet) takes turns with a local one (repair.stet). |
| assignment.stet | It checks the values that a search proposes. |
| widen.stet and widen/ | They spend the spare bits, by short runs of the same searches. |
| reading.stet, hazards.stet and report.stet | They work out the tolerances and the cautions, and write the report. |
| proofs/ | These are the longer proofs. |
| main.tests and command/ | They test the whole command, by topic. |
| plain.tests, generate.tests and vary.tests | They hold the plain model, and make problems for the tests. |

To check a change, run `stet prove --thorough` and then `stet test --thorough --scripts`.
