// Why the scan only skips values that wouldn't do.
part of candidates

// The two words agree in this bit and all above it.
spec fn begins_like(a: u64, b: u64, bit: Int) -> Bool {
  require 0 <= bit <= 64

  (a ^ b) & ~word.low_bits(bit) == 0
}

// `set` has the ones that `value` begins with, down to this bit, and what they force to be set.
spec fn Candidates.implies(self, value: u64, bit: Int, set: u64) -> Bool {
  0 <= bit <= 64 and value & ~word.low_bits(bit) & ~set == 0 and every other: u64 {
    if begins_like(other, value, bit) and @admits(other) { set & ~other == 0 }
  }
}

proof fn next_bit_is_implied(wanted: Candidates, value: u64, bit: Int, before: u64, set: u64) {
  require 0 <= bit < 64, wanted.implies(value, bit + 1, before)
  require set
    == if value & (word.low_bits(bit) + 1) == 0 {
      before
    } else {
      before | (word.low_bits(bit) + 1) | wanted.followers[bit]
    }

  claim wanted.implies(value, bit, set)

  prove every other: u64 {
    if begins_like(other, value, bit) and wanted.admits(other) { set & ~other == 0 }
  } by {
    prove begins_like(other, value, bit + 1)
    prove word.has_bit(other, bit) == (value & (word.low_bits(bit) + 1) != 0)
    prove not word.has_bit(other, bit) or (word.low_bits(bit) + 1) & ~other == 0
  }
}

proof fn what_is_open(wanted: Candidates, value: u64, bit: Int, set: u64, clear: u64, other: u64) {
  require 0 <= bit < 64, wanted.implies(value, bit, set)
  require clear == wanted.must_clear | (word.low_bits(wanted.width) & ~value & ~word.low_bits(bit))
  claim if begins_like(other, value, bit) and wanted.admits(other) {
    set & clear == 0 and other & ~(word.low_bits(bit) & ~(set | clear)) == set
  }
}

proof fn skip_prefix(wanted: Candidates, start: u64, value: u64, bit: Int) {
  require 0 <= bit < 64, wanted.admits_none_in(start, value)
  require every other: u64 {
    not (begins_like(other, value, bit) and wanted.admits(other))
  }

  claim wanted.admits_none_in(start, (value | word.low_bits(bit)) + 1)

  prove every other: u64 {
    if value <= other <= value | word.low_bits(bit) { begins_like(other, value, bit) }
  }
}

// Moving on to the next prefix leaves the bits above the carry as they were.
proof fn carry_keeps_higher_bits(wanted: Candidates, value: u64, bit: Int, ones: [u64; 65]) {
  require 0 <= bit < wanted.width, word.fits(value, wanted.width)
  require value | word.low_bits(bit) != word.low_bits(wanted.width)
  require every above in bit + 1..wanted.width + 1 { wanted.implies(value, above, ones[above]) }

  spec next = (value | word.low_bits(bit)) +% 1
  claim word.fits(next, wanted.width) and bit <= next.trailing_zeros() < wanted.width
  claim every above in next.trailing_zeros() + 1..wanted.width + 1 {
    wanted.implies(next, above, ones[above])
  }

  prove bit <= next.trailing_zeros() < wanted.width by bits
  prove every above in next.trailing_zeros() + 1..wanted.width + 1 {
    wanted.implies(next, above, ones[above])
  } by {
    prove begins_like(next, value, above) by bits
    same_prefix_implies_same(wanted, value, next, above, ones[above])
  }
}

proof fn same_prefix_implies_same(wanted: Candidates, value: u64, next: u64, bit: Int, set: u64) {
  require wanted.implies(value, bit, set), begins_like(next, value, bit)
  claim wanted.implies(next, bit, set)
}

proof fn open_bits_at_best(value: u64, set: u64, open: u64, a: u64) {
  claim if value & ~open == set { word.distance(value, a) <= ((set ^ a) | open).count_ones() }
}

proof fn open_bits_are_shared(value: u64, set: u64, open: u64, a: u64, b: u64) {
  require value & ~open == set
  claim word.distance(value, a) + word.distance(value, b) + ((a ^ b) & open).count_ones()
    <= ((set ^ a) | open).count_ones() + ((set ^ b) | open).count_ones()
}
