// Quick arguments that no assignment exists. They settle problems that the search would never
// finish, and tell the engineer which requirement to look at.
part proofs/plotkin, proofs/spheres

import ./backtrack
import ./blank
import ./demands { Demands }
import ./obstacle { Obstacle }
import ./word

// This much work takes about ten milliseconds.
const stranded_state_budget = 5_000_000

// None only means that these arguments don't apply.
pub fn find_obstacle(asked: Demands) -> Obstacle? {
  claim result is none or asked.allows_nothing()

  shipped_conflict(asked)
    else shipped_near_blank(asked)
    else too_many_states(asked)
    else crowded_group(asked)
    else backtrack.stranded_state(asked, stranded_state_budget)
      .map(state => Obstacle.stranded(state))
}

fn shipped_conflict(asked: Demands) -> Obstacle? {
  claim result is none or asked.allows_nothing()

  for a, first in asked.shipped {
    from = first else continue
    for b, second in asked.shipped {
      to = second else continue
      if asked.ranks[a][b] == :above and not word.only_clears(from, to) {
        return :shipped_needs_set(a, b, to & ~from)
      }

      bits = word.distance(from, to)
      if bits < asked.gaps[a][b] { return :shipped_too_close(a, b, bits, asked.gaps[a][b]) }
    }
  }

  none
}

fn shipped_near_blank(asked: Demands) -> Obstacle? {
  claim result is none or asked.allows_nothing()

  for state, given in asked.given_tolerances {
    constant = asked.shipped[state] else continue
    for value in blank.values(asked.width) {
      bits = word.distance(constant, value)
      if not blank.is_safe_distance(bits, given) {
        return :shipped_near_blank(state, value, bits, given + 1)
      }
    }
  }

  none
}

// The sphere-packing bound. The words that are less than half a gap from a state belong to it
// alone, and there have to be enough words to go around.
fn too_many_states(asked: Demands) -> Obstacle? {
  claim result is none or asked.allows_nothing()

  var gap = Int(asked.width)
  for state, row in asked.gaps {
    invariant every a in 0..state {
      every b in 0..a { gap <= asked.gaps[a][b] }
    }

    for earlier in row[..state] { gap = min(gap, Int(earlier)) }
  }

  // With an even gap, one bit can be dropped from every word without shrinking the spheres.
  bits = if gap % 2 == 0 { asked.width - 1 } else { asked.width }
  var sphere: i128 = 0, shell: i128 = 1
  for flips in 0..=(gap - 1) / 2 {
    invariant sphere == volume(bits, flips - 1) and shell == choose(bits, flips)

    proof next_choice(bits, flips)
    sphere += shell
    shell = shell * (bits - flips) / (flips + 1)
  }

  prove every values: List<u64> {
    if asked.allows(values) { asked.size() * sphere <= 1 << bits }
  } by {
    sphere_packing_bound(asked, values, gap, bits)
  }

  most = (i128(1) << bits) / sphere
  if asked.size() > most { :too_many_states(gap) } else { none }
}

// Plotkin's bound. One bit position can at best split a group in half, which limits the total of
// the group's distances. This tries all the states, and then drops the least demanding each time.
fn crowded_group(asked: Demands) -> Obstacle? {
  claim result is none or asked.allows_nothing()

  crowded_with(asked, has_parity_bit: false) else crowded_with(asked, has_parity_bit: true)
}

// Adding a parity bit to any solution makes all of its distances even, so odd gaps can be rounded
// up at the cost of one more position.
fn crowded_with(asked: Demands, has_parity_bit: Bool) -> Obstacle? {
  claim result is none or asked.allows_nothing()

  positions = asked.width + Int(has_parity_bit)
  var group = List.filled_by(asked.size(), state => state)
  var totals = asked.gaps.map(row => row.sum(gap => rounded(gap, has_parity_bit)))
  while group.find_min_by(state => totals[state]) is some(easiest) {
    invariant every state, total in totals {
      total == total_gap(asked, state, group, has_parity_bit)
    }

    needed = group.sum(state => totals[state]) / 2
    if needed > positions * (group.size * group.size / 4) {
      prove every values: List<u64> { not asked.allows(values) } by {
        plotkin_bound(asked, values, group, has_parity_bit)
      }

      return :crowded(group)
    }

    dropped = group.remove(easiest)
    for state, gap in asked.gaps[dropped] {
      invariant totals.size == asked.size()

      totals[state] -= rounded(gap, has_parity_bit)
    }
  }

  none
}

fn rounded(gap: u8, has_parity_bit: Bool) -> Int {
  if has_parity_bit { Int(gap).round_up(2) } else { gap }
}
