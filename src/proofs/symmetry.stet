// Why the backtracking may skip rearrangements. Whenever a solution breaks one of its rules,
// there's a smaller solution, which the search would have come to first.
part of backtrack

// The values are a solution, in which the first turns have these placed values.
spec fn completes(asked: Demands, turns: [Turn], placed: [u64], values: [u64]) -> Bool {
  asked.allows(values) and placed.size <= turns.size and every at, value in placed {
    0 <= turns[at].state < values.size and values[turns[at].state] == value
  }
}

// No solution with these placed values gives the state a value that's less than `end`.
spec fn none_below(asked: Demands, turns: [Turn], placed: [u64], state: Int, end: Int) -> Bool {
  0 <= state < asked.size() and every values: List<u64> {
    if completes(asked, turns, placed, values) { values[state] >= end }
  }
}

// The value keeps the rules about swapping and inverting bit positions.
spec fn Backtracker.is_tidy(self, value: u64) -> Bool {
  has_followers(value, @groups[@placed.size])
    and (value == 0 or not (@starts_at_zero and @placed.is_empty()))
}

// Only an untidy value of a solution can be missing from the candidates.
spec fn Backtracker.is_described(self, asked: Demands, state: Int, wanted: Candidates) -> Bool {
  0 <= state < asked.size() and every values: List<u64> {
    if completes(asked, @turns, @placed, values)
        and (asked.shipped[state] is not none or @is_tidy(values[state])) {
      wanted.admits(values[state])
    }
  }
}

// Each value that's known is its state's in every solution with these placed values.
spec fn Backtracker.has_placed(self, asked: Demands, known: [u64?]) -> Bool {
  known.size == asked.size() and every values: List<u64> {
    if completes(asked, @turns, @placed, values) {
      every state, value in known { value is none or value == values[state] }
    }
  }
}

// It's safe to rearrange bits, since that leaves the placed values alone.
spec fn Backtracker.has_placed_all_shipped(self, asked: Demands) -> Bool {
  every at in @placed.size..@turns.size { asked.shipped.get(@turns[at].state) is some(none) }
}

proof fn Backtracker.rule_out(
  self,
  asked: Demands,
  state: Int,
  wanted: Candidates,
  start: Int,
  end: Int,
) {
  require is_plan(asked, @turns, @starts_at_zero), @is_described(asked, state, wanted)
  require asked.shipped[state] is not none or @has_placed_all_shipped(asked)
  require none_below(asked, @turns, @placed, state, start), wanted.admits_none_in(start, end)
  claim none_below(asked, @turns, @placed, state, end)

  prove every values: List<u64> {
    if completes(asked, @turns, @placed, values) { values[state] >= end }
  } by {
    @rule_out_one(asked, state, wanted, start, end, values)
  }
}

// Tidying makes a value smaller, so it ends at a value that the search has already ruled out.
proof fn Backtracker.rule_out_one(
  self,
  asked: Demands,
  state: Int,
  wanted: Candidates,
  start: Int,
  end: Int,
  values: [u64],
) {
  require is_plan(asked, @turns, @starts_at_zero), @is_described(asked, state, wanted)
  require asked.shipped[state] is not none or @has_placed_all_shipped(asked)
  require none_below(asked, @turns, @placed, state, start), wanted.admits_none_in(start, end)
  require completes(asked, @turns, @placed, values)
  decreases Int(values[state])
  claim values[state] >= end

  value = values[state]
  if asked.shipped[state] is not none or @is_tidy(value) {
    // It's a candidate, so it isn't among the values that the scan passed over.
    prove wanted.admits(value)
  } else if value != 0 and @starts_at_zero and @placed.is_empty() {
    inverting_keeps_solution(asked, values, value)
    @rule_out_one(asked, state, wanted, start, end, values.map(each => each ^ value))
  } else {
    groups = @groups[@placed.size]
    high = untidy_bit(value, groups, 64)
    low = (groups[high] & ~value).trailing_zeros()
    prove is_group(groups[high], high, @placed)
    swapping_down_is_smaller(value, groups[high], high, asked.width)

    @swapping_bits_completes(asked, values, high, low)
    @rule_out_one(asked, state, wanted, start, end, values.map(each => swapped(each, high, low)))
  }
}

proof fn inverting_keeps_solution(asked: Demands, values: [u64], mask: u64) {
  require asked.allows(values), can_invert(asked), word.fits(mask, asked.width)
  claim asked.allows(values.map(each => each ^ mask))
}

// Returns a bit below `end` that's set without all of its followers, or -1.
spec fn untidy_bit(value: u64, groups: [u64; 64], end: Int) -> Int {
  require 0 <= end <= 64
  claim -1 <= result < end
  claim if result >= 0 {
    word.has_bit(value, result) and groups[result] & ~value != 0
  } else {
    every bit in 0..end { not word.has_bit(value, bit) or groups[bit] & ~value == 0 }
  }

  if end == 0 { return -1 }
  if word.has_bit(value, end - 1) and groups[end - 1] & ~value != 0 { return end - 1 }
  untidy_bit(value, groups, end - 1)
}

spec fn swapped(value: u64, high: Int, low: Int) -> u64 {
  require 0 <= low < high < 64

  if word.has_bit(value, high) == word.has_bit(value, low) {
    value
  } else {
    value ^ (u64(1) <<% high) ^ (u64(1) <<% low)
  }
}

proof fn swapping_down_is_smaller(value: u64, group: u64, high: Int, width: word.Width) {
  require 0 <= high < 64, group & ~word.low_bits(high) == 0, word.fits(value, width)
  require word.has_bit(value, high), group & ~value != 0

  spec low = (group & ~value).trailing_zeros()
  claim low < high < width and word.has_bit(group, low)
  claim swapped(value, high, low) < value
}

proof fn Backtracker.swapping_bits_completes(
  self,
  asked: Demands,
  values: [u64],
  high: Int,
  low: Int,
) {
  require is_plan(asked, @turns, @starts_at_zero), @has_placed_all_shipped(asked)
  require completes(asked, @turns, @placed, values), 0 <= low < high < asked.width
  require every value in @placed { swapped(value, high, low) == value }
  claim completes(asked, @turns, @placed, values.map(each => swapped(each, high, low)))

  prove every state, value in values {
    asked.shipped[state] is none or swapped(value, high, low) == value
  } by {
    prove @turns.map(turn => turn.state).has(state)
  }

  swapping_bits_keeps_solution(asked, values, high, low)
}

proof fn swapping_bits_keeps_solution(asked: Demands, values: [u64], high: Int, low: Int) {
  require asked.allows(values), 0 <= low < high < asked.width
  require every state, value in values {
    asked.shipped[state] is none or swapped(value, high, low) == value
  }

  spec after = values.map(each => swapped(each, high, low))
  claim asked.allows(after)

  prove every a in 0..values.size {
    every b in 0..values.size { asked.allows_pair(a, b, after[a], after[b]) }
  } by {
    swapping_keeps_pair(values[a], values[b], high, low)
  }

  prove every step in asked.guarded {
    every state, bits in step.bits {
      word.clearance(after[state], after[step.from], after[step.to]) >= bits
    }
  } by {
    swapping_keeps_clearance(values[state], values[step.from], values[step.to], high, low)
  }

  prove every state, value in after {
    blank.is_safe(value, asked.given_tolerances[state], asked.width)
  } by {
    swapping_keeps_blank_distances(values[state], asked.width, high, low)
  }
}

proof fn swapping_keeps_blank_distances(value: u64, width: word.Width, high: Int, low: Int) {
  require 0 <= low < high < width

  spec all = word.low_bits(width)
  claim word.distance(swapped(value, high, low), 0) == word.distance(value, 0)
  claim word.distance(swapped(value, high, low), all) == word.distance(value, all)

  swapping_keeps_pair(value, 0, high, low)
  swapping_keeps_pair(value, all, high, low)
}

proof fn swapping_keeps_clearance(value: u64, from: u64, to: u64, high: Int, low: Int) {
  require 0 <= low < high < 64
  claim word.clearance(swapped(value, high, low), swapped(from, high, low), swapped(to, high, low))
    == word.clearance(value, from, to)

  // A clearance follows from three distances, both before the swap and after it.
  word.clearance_from_distances(value, from, to)
  word.clearance_from_distances(
    swapped(value, high, low),
    swapped(from, high, low),
    swapped(to, high, low),
  )
  swapping_keeps_pair(value, from, high, low)
  swapping_keeps_pair(value, to, high, low)
  swapping_keeps_pair(from, to, high, low)
}

proof fn swapping_keeps_pair(a: u64, b: u64, high: Int, low: Int) {
  require 0 <= low < high < 64
  claim word.distance(swapped(a, high, low), swapped(b, high, low)) == word.distance(a, b)
  claim if word.only_clears(a, b) {
    word.only_clears(swapped(a, high, low), swapped(b, high, low))
  }

  prove swapped(a, high, low) ^ swapped(b, high, low) == swapped(a ^ b, high, low) by bits

  flipping_changes_count(a ^ b, high)
  flipping_changes_count(a ^ b ^ (u64(1) <<% high), low)
  prove word.has_bit(a ^ b ^ (u64(1) <<% high), low) == word.has_bit(a ^ b, low) by bits
}

proof fn flipping_changes_count(value: u64, bit: Int) {
  require 0 <= bit < 64
  claim (value ^ (u64(1) <<% bit)).count_ones()
    == value.count_ones() + if word.has_bit(value, bit) { -1 } else { 1 }
}
