// Why a crowded group has no solution.
part of bounds

// The sum of a state's gaps to the members of a group.
spec fn total_gap(asked: Demands, state: Int, group: [Int], has_parity_bit: Bool) -> Int {
  row = asked.gaps.get(state) else return 0
  group.sum(other => rounded(row.get(other) else 0, has_parity_bit))
}

proof fn plotkin_bound(asked: Demands, values: [u64], group: [Int], has_parity_bit: Bool) {
  require asked.allows(values), every state in group { 0 <= state < asked.size() }
  claim group.sum(state => total_gap(asked, state, group, has_parity_bit))
    <= 2 * (asked.width + Int(has_parity_bit)) * (group.size * group.size / 4)

  words = group.map(state => values[state])
  prove every state in group {
    total_gap(asked, state, group, has_parity_bit)
      <= total_flips(values[state], words, asked.width, has_parity_bit)
  } by {
    gaps_within_flips(asked, values, state, group, has_parity_bit)
  }

  flips_are_limited(words, asked.width, has_parity_bit)
}

// The sum of one word's distances to some others.
spec fn total_flips(a: u64, words: [u64], width: Int, has_parity_bit: Bool) -> Int {
  in_parity_bit = if has_parity_bit { words.count(b => is_odd(a) != is_odd(b)) } else { 0 }
  words.sum(b => word.flips_below(a, b, width)) + in_parity_bit
}

spec fn is_odd(value: u64) -> Bool { value.count_ones() % 2 == 1 }

proof fn gaps_within_flips(
  asked: Demands,
  values: [u64],
  state: Int,
  group: [Int],
  has_parity_bit: Bool,
) {
  require asked.allows(values), 0 <= state < asked.size()
  require every other in group { 0 <= other < asked.size() }
  claim total_gap(asked, state, group, has_parity_bit)
    <= total_flips(values[state], group.map(other => values[other]), asked.width, has_parity_bit)

  if group.last() is some(other) {
    gaps_within_flips(asked, values, state, group[..group.size - 1], has_parity_bit)
    word.flips_below_width(values[state], values[other], asked.width)
    parity_makes_even(values[state], values[other])
  }
}

proof fn flips_are_limited(words: [u64], width: Int, has_parity_bit: Bool) {
  require width >= 0
  claim words.sum(a => total_flips(a, words, width, has_parity_bit))
    <= 2 * (width + Int(has_parity_bit)) * (words.size * words.size / 4)

  positions_add_up(words, width)
  in_word = words.sum(a => words.sum(b => word.flips_below(a, b, width)))
  if has_parity_bit {
    one_position_splits(words, value => is_odd(value))
    prove words.sum(a => total_flips(a, words, width, true))
      == in_word + words.sum(a => words.count(b => is_odd(a) != is_odd(b)))
  } else {
    prove words.sum(a => total_flips(a, words, width, false)) == in_word
  }
}

proof fn parity_makes_even(a: u64, b: u64) {
  claim (word.distance(a, b) + Int(is_odd(a) != is_odd(b))) % 2 == 0
}

// Each pair is counted twice, once from each end.
proof fn positions_add_up(words: [u64], positions: Int) {
  require positions >= 0
  claim words.sum(a => words.sum(b => word.flips_below(a, b, positions)))
    <= 2 * positions * (words.size * words.size / 4)

  if positions > 0 {
    bit = positions - 1
    positions_add_up(words, bit)
    one_position_splits(words, value => word.has_bit(value, bit))
    prove every a in words {
      words.sum(b => word.flips_below(a, b, positions))
        == words.sum(b => word.flips_below(a, b, bit))
          + words.count(b => word.has_bit(a, bit) != word.has_bit(b, bit))
    }

    prove words.sum(a => words.sum(b => word.flips_below(a, b, positions)))
      == words.sum(a => words.sum(b => word.flips_below(a, b, bit)))
        + words.sum(a => words.count(b => word.has_bit(a, bit) != word.has_bit(b, bit)))
  }
}

// One position separates the most pairs when it's set in half of the words.
proof fn one_position_splits(words: [u64], is_set: fn(u64) -> Bool) {
  claim words.sum(a => words.count(b => is_set(a) != is_set(b)))
    <= 2 * (words.size * words.size / 4)

  ones = words.count(a => is_set(a))
  zeros = words.size - ones
  prove every a in words {
    words.count(b => is_set(a) != is_set(b)) == if is_set(a) { zeros } else { ones }
  }

  sum_of_two_kinds(words, is_set, zeros, ones)
}

proof fn sum_of_two_kinds(words: [u64], is_set: fn(u64) -> Bool, if_set: Int, if_clear: Int) {
  spec ones = words.count(a => is_set(a))
  claim words.sum(a => if is_set(a) { if_set } else { if_clear })
    == ones * if_set + (words.size - ones) * if_clear

  if words.size > 0 {
    sum_of_two_kinds(words[..words.size - 1], is_set, if_set, if_clear)
  }
}
