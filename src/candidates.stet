// Finds the values that one state can take, in rising order, once the states before it have theirs.
//
// Bits are decided from the top down. After each, population counts say whether every distance can
// still be reached, and if not, all the values that begin that way are skipped together.
part proofs/pruning

import ./blank
import ./problem { Flips }
import ./word { Width }

// The value has to differ from `word` in at least this many bits.
pub data Limit { word: u64, bits: Distance }

// The same, where only the bits in `among` count. These are kept apart, since masking every limit
// slows down the problems that have no guards.
pub data MaskedLimit { word: u64, bits: Distance, among: u64 }

type Distance = Int where 0 <= it <= 64

pub data Candidates {
  width: Width,
  must_set: u64 = 0,
  must_clear: u64 = 0,
  limits: List<Limit> = [],
  masked_limits: List<MaskedLimit> = [],
  given_tolerance: Flips = 0,
  followers: [u64; 64] = [0; 64],  // If a bit is set, these lower bits have to be set too.
}

pub spec fn Candidates.admits(self, value: u64) -> Bool {
  word.fits(value, @width)
    and @must_set & ~value == 0
    and @must_clear & value == 0
    and @is_far_enough(value)
    and blank.is_safe(value, @given_tolerance, @width)
    and has_followers(value, @followers)
}

pub spec fn Candidates.is_far_enough(self, value: u64) -> Bool {
  (every limit in @limits { word.distance(value, limit.word) >= limit.bits })
    and every limit in @masked_limits { limit.is_met_by(value) }
}

pub spec fn MaskedLimit.is_met_by(self, value: u64) -> Bool {
  ((value ^ @word) & @among).count_ones() >= @bits
}

pub spec fn has_followers(value: u64, followers: [u64; 64]) -> Bool {
  every bit in 0..64 { not word.has_bit(value, bit) or followers[bit] & ~value == 0 }
}

pub spec fn Candidates.admits_none_in(self, start: Int, end: Int) -> Bool {
  every value: u64 { not (start <= value < end and @admits(value)) }
}

// After a pause, the scan can start again from the value that it holds.
pub type Scan = found(u64) | none_left | paused(u64)

// Looks for the least value that's no less than `start`. It takes the work that it does from
// `fuel`, and pauses when that's gone, though never before it has moved on from `start`.
pub simd fn Candidates.scan(self, start: u64, edit fuel: Int) -> Scan {
  require word.fits(start, @width)

  // It never passes over a value that would do.
  claim match result {
    :found(value) | :paused(value) => @admits_none_in(start, value)
    :none_left => @admits_none_in(start, 1 << 64)
  }

  all = word.low_bits(@width)
  if not @can_reach_limits(@must_set, all & ~(@must_set | @must_clear)) { return :none_left }

  // ones[bit] has the bits that are known to be set, once that bit and those above it are decided.
  var ones = [u64(0); 65], value = start, bit = Int(@width) - 1
  ones[@width] = @must_set
  loop {
    // Nothing that would do has been passed over.
    invariant 0 <= bit < @width and word.fits(value, @width) and @admits_none_in(start, value)

    // Each entry of `ones` that's in use is right for the way that the value now begins.
    invariant every above in bit + 1..@width + 1 { @implies(value, above, ones[above]) }

    lower = word.low_bits(bit)
    mask = lower + 1
    set = if value & mask == 0 { ones[bit + 1] } else { ones[bit + 1] | mask | @followers[bit] }
    clear = @must_clear | (all & ~value & ~lower)
    proof next_bit_is_implied(self, value, bit, ones[bit + 1], set)
    is_new = (ones[bit + 1] | @must_clear) & mask == 0
    fuel -= if is_new { 4 + @limits.size + @masked_limits.size } else { 4 }
    if set & clear == 0
        and (not is_new or @can_reach_limits(set, lower & ~(set | clear)))
        and (bit > 0 or blank.is_safe(value, @given_tolerance, @width)) {
      if bit == 0 { return :found(value) }
      ones[bit] = set
      bit -= 1
    } else {
      prove every other: u64 { not (begins_like(other, value, bit) and @admits(other)) } by {
        what_is_open(self, value, bit, set, clear, other)
      }

      proof skip_prefix(self, start, value, bit)
      prove @admits_none_in(all + 1, 1 << 64)
      if value | lower == all { return :none_left }
      proof carry_keeps_higher_bits(self, value, bit, ones)
      value = (value | lower) + 1
      bit = value.trailing_zeros()
      if fuel <= 0 { return :paused(value) }
    }
  }
}

// Returns false if no choice of the open bits can meet the limits. With none open, it's exact.
inline fn Candidates.can_reach_limits(self, set: u64, open: u64) -> Bool {
  claim result or every value: u64 { not (value & ~open == set and @is_far_enough(value)) }

  for limit in @masked_limits {
    if (((set ^ limit.word) | open) & limit.among).count_ones() < limit.bits { return false }
  }

  var tightest: u64 = 0, least_spare = 64
  for limit in @limits {
    invariant least_spare == 64 or any known in @limits {
      known.word == tightest and known.spare(set, open) == least_spare
    }

    spare = limit.spare(set, open)
    if spare < 0 { return false }
    if spare < least_spare { (tightest, least_spare) = (limit.word, spare) }
  }

  prove every value: u64 {
    if value & ~open == set and @is_far_enough(value) {
      every limit in @limits {
        limit.spare(set, open) + least_spare >= ((limit.word ^ tightest) & open).count_ones()
      }
    }
  } by {
    prove every limit in @limits {
      limit.spare(set, open) + least_spare >= ((limit.word ^ tightest) & open).count_ones()
    } by {
      open_bits_are_shared(value, set, open, limit.word, tightest)
      open_bits_at_best(value, set, open, limit.word)
    }
  }

  // An open bit where two words differ has to agree with one of them, and so costs it a spare bit.
  @limits.all(
    limit => limit.spare(set, open) + least_spare >= ((limit.word ^ tightest) & open).count_ones()
  )
}

// Returns the bits to spare if every open bit were made to differ from the word.
inline fn Limit.spare(self, set: u64, open: u64) -> Int {
  ((set ^ @word) | open).count_ones() - @bits
}
