# Reviews

## 2027-01-09, at b152347
No bug was found.

### What was tried
- 21,000 generated problems with `tolerate` lines, of 1 to 64 bits and up to 12 states, against a
  separate model. It checked the constants, the tolerances and the cautions about near blank values
  and interrupted transitions, and then pasted the constants back and checked `--read` at the edge
  of each tolerance. Where the chosen values had 16 bits or fewer in all, brute force checked "no
  assignment exists". Six tight problems were undecided after 2 s.
- 6,320 problems built from a known answer, with a tolerance for each state. All were solved, and
  kept off blank memory and at their margins wherever the known answer did.
- 1,800 problems with no `tolerate` line, against a build from before the ticket. The output was the
  same, and the total time was within 3%.
- Hamming, Golay and Reed-Muller codes, 10,000 states, a million guards and 2,000 `--read` values.
- Malformed `tolerate` lines and extreme options. A file cut at every byte, given twice, in UTF-16,
  with CR LF and through a link, the report piped back in, and a full disk.

### For the owner to decide
README.md or NOTES.md allows each of these, but they could hurt a user. The worst is first, and `/`
stands for a new line.

1. **One flip of wiped memory can approve an image, while the caution says 3 bits.**
   `width 16 / state UNVERIFIED / state APPROVED / apart * * 8 / clear UNVERIFIED -> APPROVED /
   tolerate * 2` exits with 0, chooses APPROVED = 0x5004, and cautions that 0x0000 "is only 3 bits
   from APPROVED". But `--read 0x0004` is read as APPROVED. The caution counts to the constant, and
   leaves out the bits that the firmware corrects. Without the `tolerate` line it takes 4 flips, and
   the caution says 4. Should the caution give the flips that it really takes?
2. **Asking for more can turn "no assignment exists" into a report.** This is the second open
   question in NOTES.md. `width 16 / state A = 0x000F / state B = 0x3FC0 / tolerate A 1` exits with
   0 given `apart * * 3`, with 1 given `apart * * 4`, and with 0 again given `apart * * 5`. The
   reason can mislead too. `width 8 / state A = 0x01 / state B = 0x3C / apart * * 4 / tolerate A 1`
   says that A is 1 bit from blank memory "and needs 5", yet A = 0x03 is accepted with a caution.
3. **All zeros can be chosen when it's easy to avoid.** Take `width 16`, `state S0 = 0xFFFF`, states
   S1 to S19 and `apart * * 8`. It chooses S16 = 0x0000, with a caution, and stops after 0.4 s even
   with `--time 5m`. Adding `state Z = 0` is solved in 0.2 s, so the same 20 states can keep off it.
   The same happens with 36, 40 or 60 states 16 bits apart in 32. Once the constants are pasted
   back as shipped, the caution goes, though wiped memory is still read as S16.
4. **"Weakest pairs" can show bits to spare where a tolerance has taken them all.** `width 32 /
   state A = 0x0000FFFF / state B = 0x00FF00FF / state C = 0x0F0F0F0F / apart * * 8 / apart A B 12 /
   apart A C 13 / tolerate * 0 / tolerate B 4` lists A and C first, with 3 to spare, and gives A and
   B 4 to spare. But just 12 flips make A read as B, so that pair has none. With `--pairs 1`, it
   isn't listed at all.
5. **A tolerance can leave a tight problem undecided.** In 32 bits, all ones and ten more states
   with `apart * * 15` and `tolerate * 2` exit with 3. So do 128 states in 64 bits with
   `apart * * 17` and `tolerate * 15`, although the Reed-Muller code meets that.

## 2027-01-09, second review, at cd63bc8
No bug was found. The first review was mostly about `tolerate`, so this one looked at transitions,
guards, the reasons for impossible problems, and how the command is run.

### What was tried
- 12,000 generated life cycles of 8 to 64 bits and up to 30 states, most with no `tolerate` line.
  Every line of each report matched a separate model, including the order of the weakest pairs and
  guards, the cautions, and `--read` in 6,600 of them. About 1,400 reasons for "no assignment
  exists" were checked for their states and numbers.
- A separate annealing search on 4,000 of those. It solved none of the 67 that were undecided after
  1 s. Where there was no `tolerate` line, it got rid of the cautions about blank memory just once,
  in a case of the first review's gap 3.
- 2,822 problems built from a known answer, with merging transitions, stages of up to 16
  alternatives, shipped states in mid-chain and tight guards. All were solved within 2 s. On about
  500, moving the `width`, `apart` and `guard` lines and raising `--time` changed nothing.
- Stars and trees of transitions with up to 3,000 states, and chains that use all 64 bits, with and
  without `guard *`.
- Closed and non-blocking streams, a full standard error, input that stalls for two minutes, a slow
  reader, signals during the search, broken UTF-8 in comments, and keywords as names.

### For the owner to decide
README.md or NOTES.md allows each of these, but they could hurt a user. The worst is first, and `/`
stands for a new line.

1. **Adding an unrelated state lets one flip of wiped memory approve an image, with no caution.**
   `width 16 / state UNVERIFIED / state APPROVED / apart UNVERIFIED APPROVED 8 /
   clear UNVERIFIED -> APPROVED` keeps APPROVED 4 flips from 0x0000, and cautions about that. Add
   `state IDLE` after APPROVED, and it chooses APPROVED = 0x5004 and says to read anything within 2
   bits as that. So `--read 0x0004` is read as APPROVED, and the cautions are gone. IDLE has no
   `apart` line, which makes every margin 1. Should a margin leave out pairs that no line covers?
2. **A guard that covers nothing is accepted in silence.** `width 16 / state ERASED = 0xFFFF /
   state UNVERIFIED = 0x0FF0 / state APPROVED = 0x3FF3 / guard APPROVED 4` exits with 0, and doesn't
   mention the guard. Yet a cut while writing UNVERIFIED can leave exactly APPROVED. With the
   forgotten `clear ERASED -> UNVERIFIED`, it exits with 1. Should such a line get a caution?
3. **A tolerance can make erased flash the constant for APPROVED.** `width 8 / state UNVERIFIED /
   state APPROVED / apart * * 4 / tolerate * 2` chooses 0x00 and 0xFF, with cautions. The safer 0x1F
   and 0xE3 give "no assignment exists", since 0x1F is 5 bits from 0x00 "and needs 6". This is
   another side of the second open question in NOTES.md.
4. **Spare bits aren't spent on power cuts that have no guard.** `width 32 /
   state ERASED = 0xFFFFFFFF / state A / state B / state C / apart * * 2 / apart B * 11 /
   clear ERASED -> A / clear ERASED -> B / clear ERASED -> C` cautions that an interrupted
   ERASED -> A can be read as C. With `guard * 1` there's no caution, the weakest pair is as strong,
   and no tolerance is smaller. The report doesn't suggest a guard.
5. **A comment can hide a requirement.** If `state B = 0x0FF1 # shipped` ends in U+2028, and
   `apart A B 8` follows, then some editors show two lines, but the second is dropped. With
   `width 16` and `state A = 0x0FF0`, that exits with 0. A lone CR there is refused for this reason.
