// Words of up to 64 bits, and the distance between two of them.

pub type Width = Int where 1 <= it <= 64

// Returns the word whose lowest `count` bits are set.
pub inline fn low_bits(count: Int) -> u64 {
  require 0 <= count <= 64

  if count == 64 { u64.max_value() } else { (u64(1) << count) - 1 }
}

pub fn fits(value: u64, width: Width) -> Bool {
  claim result == every bit in 0..64 { bit < width or not has_bit(value, bit) } by bits

  value & ~low_bits(width) == 0
}

// Returns how many bits have to flip to turn one word into the other.
pub inline fn distance(a: u64, b: u64) -> Int {
  claim 0 <= result <= 64

  (a ^ b).count_ones()
}

// Says whether flash can go from one word to the other without an erase.
pub fn only_clears(from: u64, to: u64) -> Bool {
  claim result == every bit in 0..64 { has_bit(from, bit) or not has_bit(to, bit) } by bits

  to & ~from == 0
}

// If the power fails during a transition, any subset of its bits may have been cleared.
pub fn can_leave(from: u64, to: u64, value: u64) -> Bool {
  only_clears(from, value) and only_clears(value, to)
}

// Returns the distance from a value to the nearest one that a transition can leave. Only the bits
// in which it differs from both ends count, since the transition can leave the others either way.
pub inline fn clearance(value: u64, from: u64, to: u64) -> Int {
  claim 0 <= result <= 64

  ((value ^ from) & (value ^ to)).count_ones()
}

// Every claim about guards uses `clearance`, so this says what it means.
pub proof fn clearance_is_to_nearest(value: u64, from: u64, to: u64, left: u64) {
  claim if can_leave(from, to, left) { distance(value, left) >= clearance(value, from, to) }

  spec nearest = (value & from) | to
  claim if only_clears(from, to) {
    can_leave(from, to, nearest) and distance(value, nearest) == clearance(value, from, to)
  }
}

pub proof fn clearance_from_distances(value: u64, from: u64, to: u64) {
  claim 2 * clearance(value, from, to)
    == distance(value, from) + distance(value, to) - distance(from, to)
}

pub proof fn ends_are_no_nearer(value: u64, from: u64, to: u64) {
  claim clearance(value, from, to) <= min(distance(from, value), distance(to, value))
}

// No bit is cleared twice, so the distances along a chain of transitions add up.
pub proof fn chains_add_up(from: u64, middle: u64, to: u64) {
  require only_clears(from, middle), only_clears(middle, to)
  claim only_clears(from, to)
  claim distance(from, to) == distance(from, middle) + distance(middle, to)
}

pub proof fn no_shortcut(from: u64, middle: u64, to: u64) {
  claim distance(from, to) <= distance(middle, from) + distance(middle, to)
}

pub proof fn no_distance_means_equal(a: u64, b: u64) { claim (distance(a, b) == 0) == (a == b) }

pub proof fn distance_is_within_width(a: u64, b: u64, width: Width) {
  require fits(a, width), fits(b, width)
  claim distance(a, b) <= width
}

// Writes a word as C does, with a digit for every four bits of the width.
pub fn hex(value: u64, width: Width) -> Text {
  claim spells(result, value)

  digits = value.hex(width.ceil_div(4))
  proof same_digits_same_value(digits, digits.upper_ascii())
  "0x{digits.upper_ascii()}"
}

pub spec fn spells(text: [u8], value: u64) -> Bool {
  text.size > 2 and text[..2] == "0x".bytes and value_of_digits(text[2..], 16) == value
}

proof fn same_digits_same_value(a: [u8], b: [u8]) {
  require a.size == b.size, every i in 0..a.size { digit_of(a[i]) == digit_of(b[i]) }
  claim value_of_digits(a, 16) == value_of_digits(b, 16)

  if a.size > 0 { same_digits_same_value(a[..a.size - 1], b[..b.size - 1]) }
}

pub fn bits_text(count: Int) -> Text { count.with_noun("bit", "bits") }

pub spec fn has_bit(value: u64, bit: Int) -> Bool { 0 <= bit < 64 and (value >> bit) & 1 == 1 }

// The distance in just the lowest `count` bits. Proofs use it to go through a word a bit at a time.
pub spec fn flips_below(a: u64, b: u64, count: Int) -> Int {
  claim result >= 0

  if count <= 0 { return 0 }
  flips_below(a, b, count - 1) + Int(has_bit(a, count - 1) != has_bit(b, count - 1))
}

pub proof fn flips_below_width(a: u64, b: u64, width: Width) {
  require fits(a, width), fits(b, width)
  claim flips_below(a, b, width) == distance(a, b)

  flips_below_are_masked(a, b, width)
}

proof fn flips_below_are_masked(a: u64, b: u64, count: Int) {
  require 0 <= count <= 64
  claim flips_below(a, b, count) == ((a ^ b) & low_bits(count)).count_ones()

  if count > 0 {
    flips_below_are_masked(a, b, count - 1)
    next_bit_adds_to_count(a ^ b, count - 1)
  }
}

proof fn next_bit_adds_to_count(value: u64, bit: Int) {
  require 0 <= bit < 64
  claim (value & low_bits(bit + 1)).count_ones()
    == (value & low_bits(bit)).count_ones() + Int(has_bit(value, bit))
}

// Every claim about gaps uses `distance`, so this says what it means.
pub proof fn distance_counts_flips(a: u64, b: u64) {
  claim distance(a, b) == range_list(0, 64).count(bit => has_bit(a, bit) != has_bit(b, bit))
}

test "a distance counts the places where two words differ" (a: u64, b: u64) {
  var places = 0
  for bit in 0..64 {
    if (a >> bit) & 1 != (b >> bit) & 1 { places += 1 }
  }

  expect distance(a, b) == places
}

expect distance(0, u64.max_value()) == 64
expect hex(0x1a, 9) == "0x01A"
expect hex(u64.max_value(), 64) == "0xFFFFFFFFFFFFFFFF"
