# Reviews

## 2027-01-09, at b152347
No bug was found.

### What was tried
- 21,000 generated problems with `tolerate` lines, of 1 to 64 bits and up to 12 states, against a
  separate model. It checked the constants, the tolerances and the cautions about near blank values
  and interrupted transitions, and then pasted the constants back and checked `--read` at the edge
  of each tolerance. Where the chosen values had 16 bits or fewer in all, brute force checked "no
  assignment exists". Six tight problems were undecided after 2 s.
- 6,320 problems built from a known answer, with a tolerance for each state. All were solved, and
  kept off blank memory and at their margins wherever the known answer did.
- 1,800 problems with no `tolerate` line, against a build from before the ticket. The output was the
  same, and the total time was within 3%.
- Hamming, Golay and Reed-Muller codes, 10,000 states, a million guards and 2,000 `--read` values.
- Malformed `tolerate` lines and extreme options. A file cut at every byte, given twice, in UTF-16,
  with CR LF and through a link, the report piped back in, and a full disk.

### For the owner to decide
README.md or NOTES.md allows each of these, but they could hurt a user. The worst is first, and `/`
stands for a new line.

1. **One flip of wiped memory can approve an image, while the caution says 3 bits.**
   `width 16 / state UNVERIFIED / state APPROVED / apart * * 8 / clear UNVERIFIED -> APPROVED /
   tolerate * 2` exits with 0, chooses APPROVED = 0x5004, and cautions that 0x0000 "is only 3 bits
   from APPROVED". But `--read 0x0004` is read as APPROVED. The caution counts to the constant, and
   leaves out the bits that the firmware corrects. Without the `tolerate` line it takes 4 flips, and
   the caution says 4. Should the caution give the flips that it really takes?
2. **Asking for more can turn "no assignment exists" into a report.** This is the second open
   question in NOTES.md. `width 16 / state A = 0x000F / state B = 0x3FC0 / tolerate A 1` exits with
   0 given `apart * * 3`, with 1 given `apart * * 4`, and with 0 again given `apart * * 5`. The
   reason can mislead too. `width 8 / state A = 0x01 / state B = 0x3C / apart * * 4 / tolerate A 1`
   says that A is 1 bit from blank memory "and needs 5", yet A = 0x03 is accepted with a caution.
3. **All zeros can be chosen when it's easy to avoid.** Take `width 16`, `state S0 = 0xFFFF`, states
   S1 to S19 and `apart * * 8`. It chooses S16 = 0x0000, with a caution, and stops after 0.4 s even
   with `--time 5m`. Adding `state Z = 0` is solved in 0.2 s, so the same 20 states can keep off it.
   The same happens with 36, 40 or 60 states 16 bits apart in 32. Once the constants are pasted
   back as shipped, the caution goes, though wiped memory is still read as S16.
4. **"Weakest pairs" can show bits to spare where a tolerance has taken them all.** `width 32 /
   state A = 0x0000FFFF / state B = 0x00FF00FF / state C = 0x0F0F0F0F / apart * * 8 / apart A B 12 /
   apart A C 13 / tolerate * 0 / tolerate B 4` lists A and C first, with 3 to spare, and gives A and
   B 4 to spare. But just 12 flips make A read as B, so that pair has none. With `--pairs 1`, it
   isn't listed at all.
5. **A tolerance can leave a tight problem undecided.** In 32 bits, all ones and ten more states
   with `apart * * 15` and `tolerate * 2` exit with 3. So do 128 states in 64 bits with
   `apart * * 17` and `tolerate * 15`, although the Reed-Muller code meets that.
