# Notes

## Open questions
- **What makes a damaged value safe to read?** The spec doesn't say. Reading every value as its
  nearest state would halve each separation, so a value is read as a state only where the required
  separations still hold afterward (rule 5). A state with no bits to spare has to match exactly.
- **How wide can a word be?** The spec gives no limit. A word is taken to be a machine word, of 1 to
  64 bits.

## Rules that must always hold
1. The constants that I'm given fit my word, are all different, and are at least as far apart as I
   asked.
2. A clear-only transition never needs a bit set.
3. A value that I've shipped never changes.
4. I'm told that no assignment exists only if none does. Running out of time is never reported that
   way.
5. If I read damaged values as I'm told to, no value is read as two states, and one state is never
   mistaken for another after fewer flips than I required between them.
