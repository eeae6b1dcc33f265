// Why the backtracking has ruled out everything that it has gone past.
part of backtrack

// No solution comes before where the search has got to, comparing values in the order of the turns.
spec fn has_missed_nothing(asked: Demands, turns: [Turn], placed: [u64], next_value: u64) -> Bool {
  placed.size <= turns.size
    and (every at, value in placed {
      none_below(asked, turns, placed[..at], turns[at].state, value)
    })
    and (placed.size == turns.size
      or none_below(asked, turns, placed, turns[placed.size].state, next_value))
}

proof fn placing_misses_nothing(asked: Demands, before: Backtracker, value: u64, next_value: u64) {
  spec turns = before.turns
  spec placed = before.placed

  require before.is_for(asked), placed.size < turns.size
  require none_below(asked, turns, placed, turns[placed.size].state, value)
  require next_value == 0
    or (next_value == value and turns.get(placed.size + 1) is some(turn) and turn.follows_twin)

  claim has_missed_nothing(asked, turns, placed + [value], next_value)

  if next_value != 0 {
    first = turns[placed.size].state
    second = turns[placed.size + 1].state

    // If the second twin had the smaller value, the first could have had it.
    prove every values: List<u64> {
      if completes(asked, turns, placed + [value], values) { values[second] >= value }
    } by {
      swapping_states_keeps_solution(asked, values, first, second)
    }
  }
}

spec fn with_states_swapped(values: [u64], a: Int, b: Int) -> [u64] {
  require 0 <= a < values.size, 0 <= b < values.size

  values.with_item_at(a, values[b]).with_item_at(b, values[a])
}

proof fn swapping_states_keeps_solution(asked: Demands, values: [u64], a: Int, b: Int) {
  require asked.allows(values), can_swap(asked, a, b)

  spec after = with_states_swapped(values, a, b)
  claim asked.allows(after)

  prove every x in 0..values.size {
    every y in 0..values.size { asked.allows_pair(x, y, after[x], after[y]) }
  }
}

// The current turn has no value left, and the turns from `kept` on already had the last value.
proof fn going_back_misses_nothing(asked: Demands, before: Backtracker, kept: Int) {
  spec turns = before.turns
  spec placed = before.placed

  require before.is_for(asked), 0 <= kept <= placed.size < turns.size
  require none_below(asked, turns, placed, turns[placed.size].state, 1 << 64)
  require every at in kept..placed.size { placed[at] >= word.low_bits(asked.width) }

  claim if kept == 0 {
    asked.allows_nothing()
  } else {
    none_below(asked, turns, placed[..kept - 1], turns[kept - 1].state, placed[kept - 1] + 1)
  }

  prove every values: List<u64> { not completes(asked, turns, placed[..kept], values) } by {
    last_values_are_forced(asked, before, kept, values)
  }
}

proof fn last_values_are_forced(asked: Demands, before: Backtracker, kept: Int, values: [u64]) {
  spec turns = before.turns
  spec placed = before.placed

  require before.is_for(asked),
    0 <= kept <= placed.size,
    completes(asked, turns, placed[..kept], values)
  require every at in kept..placed.size { placed[at] >= word.low_bits(asked.width) }
  decreases placed.size - kept

  claim completes(asked, turns, placed, values)

  if kept < placed.size {
    prove values[turns[kept].state] == placed[kept]
    last_values_are_forced(asked, before, kept + 1, values)
  }
}
