// Finds the values that one state can take, in rising order, once the states before it have theirs.
//
// Bits are decided from the top down. After each, population counts say whether every distance can
// still be reached, and if not, all the values that begin that way are skipped together.
import ./word { Width }

// The value has to differ from `word` in at least this many bits.
pub data Limit { word: u64, bits: Bits }
type Bits = Int where 0 <= it <= 64

pub data Candidates {
  width: Width,
  must_set: u64 = 0,
  must_clear: u64 = 0,
  limits: List<Limit> = [],
  followers: [u64; 64] = [0; 64],  // If a bit is set, these lower bits have to be set too.
}

// After a pause, the scan can start again from the value that it holds.
pub type Scan = found(u64) | none_left | paused(u64)

// Looks for the least value that's no less than `start`. It takes the work that it does from
// `fuel`, and pauses when that's gone, though never before it has moved on from `start`.
pub simd fn Candidates.scan(self, start: u64, edit fuel: Int) -> Scan {
  require word.fits(start, @width)

  all = word.low_bits(@width)
  if not @can_reach_limits(@must_set, all & ~(@must_set | @must_clear)) { return :none_left }

  // ones[bit] has the bits that are known to be set, once that bit and those above it are decided.
  var ones = [u64(0); 65], value = start, bit = Int(@width) - 1
  ones[@width] = @must_set
  loop {
    lower = word.low_bits(bit)
    mask = lower + 1
    set = if value & mask == 0 { ones[bit + 1] } else { ones[bit + 1] | mask | @followers[bit] }
    clear = @must_clear | (all & ~value & ~lower)
    is_new = (ones[bit + 1] | @must_clear) & mask == 0
    fuel -= if is_new { 4 + @limits.size } else { 4 }
    if set & clear == 0 and (not is_new or @can_reach_limits(set, lower & ~(set | clear))) {
      if bit == 0 { return :found(value) }
      ones[bit] = set
      bit -= 1
    } else {
      if value | lower == all { return :none_left }
      value = (value | lower) + 1
      bit = value.trailing_zeros()
      if fuel <= 0 { return :paused(value) }
    }
  }
}

// Returns false if no choice of the open bits can meet the limits. With none open, it's exact.
inline fn Candidates.can_reach_limits(self, set: u64, open: u64) -> Bool {
  var tightest: u64 = 0, least_spare = 64
  for limit in @limits {
    spare = limit.spare(set, open)
    if spare < 0 { return false }
    if spare < least_spare { (tightest, least_spare) = (limit.word, spare) }
  }

  // An open bit where two words differ has to agree with one of them, and so costs it a spare bit.
  @limits.all(
    limit => limit.spare(set, open) + least_spare >= ((limit.word ^ tightest) & open).count_ones()
  )
}

// Returns the bits to spare if every open bit were made to differ from the word.
inline fn Limit.spare(self, set: u64, open: u64) -> Int {
  ((set ^ @word) | open).count_ones() - @bits
}
