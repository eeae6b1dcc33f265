// What the backtracking takes for granted about its turns and its groups of bits.
part of backtrack

spec fn is_plan(asked: Demands, turns: [Turn], starts_at_zero: Bool) -> Bool {
  is_order(asked, turns.map(turn => turn.state))
    and (every turn in turns { turn.follows_from(asked) })
    and (every at, turn in turns {
      not turn.follows_twin or (at > 0 and can_swap(asked, turns[at - 1].state, turn.state))
    })
    and (not starts_at_zero or can_invert(asked))
}

// Every state has one turn, and the shipped ones have theirs first.
spec fn is_order(asked: Demands, order: [Int]) -> Bool {
  order.size == asked.size()
    and (every state in order { 0 <= state < asked.size() })
    and (every state in 0..asked.size() { order.has(state) })
    and every later in 0..order.size {
      every earlier in 0..later {
        order[earlier] != order[later]
          and (asked.shipped[order[later]] is none or asked.shipped[order[earlier]] is not none)
      }
    }
}

// In every solution, the state has as many ones and zeros as its turn asks for.
spec fn Turn.follows_from(self, asked: Demands) -> Bool {
  0 <= @state < asked.size() and every values: List<u64> {
    if asked.allows(values) {
      word.distance(values[@state], 0) >= @least_ones
        and word.distance(values[@state], word.low_bits(asked.width)) >= @least_zeros
    }
  }
}

proof fn chains_need_room(asked: Demands, turn: Turn) {
  require 0 <= turn.state < asked.size()
  require turn.least_ones == 0 or any other in 0..asked.size() {
    asked.ranks[turn.state][other] == :above and asked.gaps[turn.state][other] == turn.least_ones
  }

  require turn.least_zeros == 0 or any other in 0..asked.size() {
    asked.ranks[turn.state][other] == :below and asked.gaps[turn.state][other] == turn.least_zeros
  }

  claim turn.follows_from(asked)

  all = word.low_bits(asked.width)
  prove every values: List<u64> {
    if asked.allows(values) {
      word.distance(values[turn.state], 0) >= turn.least_ones
        and word.distance(values[turn.state], all) >= turn.least_zeros
    }
  } by {
    value = values[turn.state]
    prove every other in 0..asked.size() {
      if asked.ranks[turn.state][other] == :above {
        word.distance(value, 0) >= asked.gaps[turn.state][other]
      }
    } by {
      word.chains_add_up(value, values[other], 0)
    }

    prove every other in 0..asked.size() {
      if asked.ranks[turn.state][other] == :below {
        word.distance(value, all) >= asked.gaps[turn.state][other]
      }
    } by {
      word.chains_add_up(all, values[other], value)
    }
  }
}

// The demands don't tell these two states apart.
spec fn can_swap(asked: Demands, a: Int, b: Int) -> Bool {
  0 <= a < asked.size()
    and 0 <= b < asked.size()
    and asked.shipped[a] is none
    and asked.shipped[b] is none
    and asked.ranks[a][b] == :unrelated
    and asked.given_tolerances[a] == asked.given_tolerances[b]
    and (every step in asked.guarded {
      step.from != a
        and step.from != b
        and step.to != a
        and step.to != b
        and step.bits[a] == step.bits[b]
    })
    and every other in 0..asked.size() {
      other == a
        or other == b
        or (asked.gaps[a][other] == asked.gaps[b][other]
          and asked.ranks[a][other] == asked.ranks[b][other])
    }
}

// The demands don't tell a one from a zero.
spec fn can_invert(asked: Demands) -> Bool {
  every a in 0..asked.size() {
    asked.shipped[a] is none
      and asked.given_tolerances[a] == 0
      and every b in 0..asked.size() { asked.ranks[a][b] != :above }
  }
}

spec fn are_groups(groups: [u64; 64], placed: [u64]) -> Bool {
  every bit in 0..64 { is_group(groups[bit], bit, placed) }
}

// These bits are below `bit`, and no placed value tells any of them from it.
spec fn is_group(lower: u64, bit: Int, placed: [u64]) -> Bool {
  require 0 <= bit < 64

  lower & ~word.low_bits(bit) == 0 and every value in placed { agrees(value, lower, bit) }
}

spec fn agrees(value: u64, lower: u64, bit: Int) -> Bool {
  value & lower == if word.has_bit(value, bit) { lower } else { 0 }
}

proof fn split_group(lower: u64, bit: Int, placed: [u64], value: u64) {
  require 0 <= bit < 64, is_group(lower, bit, placed)

  spec kept = lower & if (value >> bit) & 1 == 1 { value } else { ~value }
  claim is_group(kept, bit, placed + [value])

  prove every earlier in placed { agrees(earlier, kept, bit) } by {
    fewer_still_agree(earlier, lower, kept, bit)
  }

  prove agrees(value, kept, bit) by bits
}

proof fn fewer_still_agree(value: u64, lower: u64, kept: u64, bit: Int) {
  require agrees(value, lower, bit), kept & ~lower == 0
  claim agrees(value, kept, bit) by bits
}
