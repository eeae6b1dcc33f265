// The complete search. It gives the states their values one at a time, and goes back when one has
// none left, so if it runs out of choices then no assignment exists.
//
// It skips assignments that are only rearrangements of others. Each of these three rules holds for
// the least assignment in such a family, comparing values in the order that they're placed, so
// together they never lose a whole family:
// - Bit positions in which all the placed values agree can be swapped. So a new value sets the
//   lowest ones of each such group.
// - Two states with the same demands can be swapped. So their values rise.
// - With no shipped values, transitions or given tolerances, a position can be inverted. So the
//   first value is 0.
part proofs/plan, proofs/symmetry, proofs/progress

import ./blank
import ./candidates { Candidates, Limit, MaskedLimit, has_followers }
import ./demands { Demands }
import ./problem { Bits }
import ./word

pub type Progress = found(List<u64>) | exhausted | paused

// What's known about a state before the search starts.
data Turn { state: Int, least_ones: Int, least_zeros: Int, follows_twin: Bool }

pub type Backtracker {
  turns: List<Turn>,
  starts_at_zero: Bool,
  placed: List<u64> = [],   // These are the values of the first turns.
  groups: List<[u64; 64]>,  // For each turn so far and each bit, the lower bits of its group.
  next_value: u64 = 0,      // The current turn has tried everything below this.
}
  claim @groups.size == @placed.size + 1
  claim every count, groups in @groups { are_groups(groups, @placed[..count]) }

// The search was made for these demands, and hasn't gone past any solution to them.
pub spec fn Backtracker.is_for(self, asked: Demands) -> Bool {
  is_plan(asked, @turns, @starts_at_zero)
    and @placed.size <= @turns.size
    and has_missed_nothing(asked, @turns, @placed, @next_value)
}

// Takes the states that need the largest gaps to be the hardest.
pub fn Backtracker.new(asked: Demands) -> Backtracker {
  claim result.is_for(asked)
  claim result.placed.is_empty() and result.next_value == 0

  Backtracker.by_difficulty(asked, asked.gaps.map(row => row.sum(gap => Int(gap) * Int(gap))))
}

// `difficulty` has a number for each state. It only changes how soon the search has its answer.
pub fn Backtracker.by_difficulty(asked: Demands, difficulty: [Int]) -> Backtracker {
  require difficulty.size == asked.size()
  claim result.is_for(asked)
  claim result.placed.is_empty() and result.next_value == 0

  order = hardest_first(asked, difficulty)
  turns = List.filled_by(order.size, at => Turn {
    state: order[at],
    least_ones: asked.longest_chain(order[at], :above),
    least_zeros: asked.longest_chain(order[at], :below),
    follows_twin: at > 0 and are_twins(asked, order[at - 1], order[at]),
  })

  prove every turn in turns { turn.follows_from(asked) } by { chains_need_room(asked, turn) }

  var one_group = [u64(0); 64]
  for bit in 0..64 { one_group[bit] = word.low_bits(bit) }
  starts_at_zero = asked.shipped.all(value => value is none)
    and turns.all(turn => turn.least_ones == 0)
    and asked.given_tolerances.all(flips => flips == 0)
  Backtracker { turns, starts_at_zero, groups: [one_group] }
}

// Carries on for about as much work as `budget` allows.
pub fn Backtracker.advance(edit self, asked: Demands, budget: Int) -> Progress {
  proved require @is_for(asked)
  claim @is_for(asked)
  claim if result is :exhausted { asked.allows_nothing() }

  // Using up the budget is never mistaken for having no choices left.
  claim if result is :exhausted {
    @placed.is_empty() and last Candidates.scan returned :none_left
  }

  var fuel = budget, wanted = Candidates { width: asked.width }
  while @placed.size < @turns.size {
    invariant @is_for(asked) and wanted.width == asked.width

    if fuel <= 0 { return :paused }
    fuel -= 64 + 2 * @placed.size + 2 * asked.guarded.size
    @describe(@turns[@placed.size], asked, edit wanted)
    spec before = self
    spec state = @turns[@placed.size].state
    match wanted.scan(@next_value, edit fuel) {
      :found(value) => {
        proof @rule_out(asked, state, wanted, @next_value, value)
        @place(value)
        proof placing_misses_nothing(asked, before, value, @next_value)
      }
      :paused(value) => {
        proof @rule_out(asked, state, wanted, @next_value, value)
        @next_value = value
      }
      :none_left => {
        proof @rule_out(asked, state, wanted, @next_value, 1 << 64)
        if not @go_back(word.low_bits(asked.width)) {
          proof going_back_misses_nothing(asked, before, 0)
          return :exhausted
        }

        proof going_back_misses_nothing(asked, before, @placed.size + 1)
      }
    }
  }

  var values = List.filled(@turns.size, u64(0))
  for at, turn in @turns { values[turn.state] = @placed[at] }
  :found(values)
}

// Returns a state that has no possible value even if only the shipped ones are in its way. The
// search itself might not reach that state until it had tried every choice for the others.
pub fn stranded_state(asked: Demands, budget: Int) -> Int? {
  claim result is none or asked.allows_nothing()

  var search = Backtracker(asked), wanted = Candidates { width: asked.width }
  spec turns = search.turns
  for at, turn in copy search.turns {
    invariant search.turns == turns and is_plan(asked, turns, search.starts_at_zero)
    invariant wanted.width == asked.width and search.placed.size <= at
    invariant every done, value in search.placed { asked.shipped[turns[done].state] == value }
    invariant every done in search.placed.size..at { asked.shipped[turns[done].state] is none }

    if asked.shipped[turn.state] is some(value) {
      search.place(value)
    } else {
      var fuel = budget / asked.size()
      search.describe(turn, asked, edit wanted)
      if wanted.scan(0, edit fuel) is :none_left {
        proof search.rule_out(asked, turn.state, wanted, 0, 1 << 64)
        return turn.state
      }
    }
  }

  none
}

// Says which values a state could take next, given those that are placed.
fn Backtracker.describe(self, turn: Turn, asked: Demands, edit wanted: Candidates) {
  proved require is_plan(asked, @turns, @starts_at_zero), @placed.size <= @turns.size
  proved require turn.follows_from(asked), wanted.width == asked.width
  claim wanted.width == asked.width and @is_described(asked, turn.state, wanted)

  all = word.low_bits(asked.width)
  wanted.must_set = 0
  wanted.must_clear = if @starts_at_zero and @placed.is_empty() { all } else { 0 }
  wanted.given_tolerance = asked.given_tolerances[turn.state]
  wanted.followers = @groups[@placed.size]
  if asked.shipped[turn.state] is some(value) {
    (wanted.must_set, wanted.must_clear) = (value, all & ~value)
    wanted.followers = [0; 64]
  }

  // The latest values come first, since they rule out the most of what's left to scan.
  wanted.limits.clear()
  wanted.masked_limits.clear()
  for at, value in reverse @placed {
    invariant @is_described(asked, turn.state, wanted)

    other = @turns[at].state
    wanted.limits.push(Limit { word: value, bits: asked.gaps[turn.state][other] })
    match asked.ranks[turn.state][other] {
      :above => wanted.must_set |= value
      :below => wanted.must_clear |= all & ~value
      :unrelated => {}
    }
  }

  if turn.least_ones > 0 { wanted.limits.push(Limit { word: 0, bits: turn.least_ones }) }
  if turn.least_zeros > 0 {
    wanted.limits.push(Limit { word: all, bits: turn.least_zeros })
  }

  if not asked.guarded.is_empty() { @describe_guards(turn.state, asked, edit wanted) }
}

// A guard is about three states, and limits whichever of them is placed last.
fn Backtracker.describe_guards(self, state: Int, asked: Demands, edit wanted: Candidates) {
  proved require is_plan(asked, @turns, @starts_at_zero), @placed.size <= @turns.size
  proved require @is_described(asked, state, wanted)
  claim wanted.width == old wanted.width and @is_described(asked, state, wanted)

  var known = List<u64?>.filled(asked.size(), none)
  for at, value in @placed {
    invariant @has_placed(asked, known)

    known[@turns[at].state] = value
  }

  for step in asked.guarded {
    invariant @is_described(asked, state, wanted)

    if state == step.from or state == step.to {
      other_end = known[if state == step.from { step.to } else { step.from }] else continue
      for guarded, bits in step.bits {
        if bits > 0 and known[guarded] is some(value) {
          wanted.masked_limits.push(limit_on_end(value, other_end, bits))
        }
      }
    } else if step.bits[state] > 0
        and known[step.from] is some(from)
        and known[step.to] is some(to) {
      wanted.masked_limits.push(limit_on_guarded(from, to, step.bits[state]))
    }
  }
}

fn limit_on_guarded(from: u64, to: u64, bits: Bits) -> MaskedLimit {
  claim every value: u64 {
    result.is_met_by(value) == (word.clearance(value, from, to) >= bits)
  }

  MaskedLimit { word: from, bits, among: ~(from ^ to) }
}

fn limit_on_end(guarded: u64, other_end: u64, bits: Bits) -> MaskedLimit {
  claim every end: u64 {
    result.is_met_by(end) == (word.clearance(guarded, end, other_end) >= bits)
      and result.is_met_by(end) == (word.clearance(guarded, other_end, end) >= bits)
  }

  MaskedLimit { word: guarded, bits, among: guarded ^ other_end }
}

fn Backtracker.place(edit self, value: u64) {
  claim @turns == old @turns and @starts_at_zero == old @starts_at_zero
  claim @placed == old @placed + [value]
  claim @next_value == 0
    or (@next_value == value and @turns.get(@placed.size) is some(turn) and turn.follows_twin)

  var groups = @groups[@placed.size]
  for bit in 0..64 {
    invariant every done in 0..bit { is_group(groups[done], done, @placed + [value]) }

    proof split_group(groups[bit], bit, @placed, value)
    groups[bit] &= if (value >> bit) & 1 == 1 { value } else { ~value }
  }

  @groups.push(groups)
  @placed.push(value)
  @next_value = if @turns.get(@placed.size) is some(turn) and turn.follows_twin { value } else { 0 }
}

// Takes back the latest value that has any above it. Returns false if there's none.
fn Backtracker.go_back(edit self, last_value: u64) -> Bool {
  claim @turns == old @turns and @starts_at_zero == old @starts_at_zero
  claim @placed.is_prefix_of(old @placed) and (result or @placed.is_empty())
  claim if result {
    @placed.size < old @placed.size and @next_value == (old @placed)[@placed.size] + 1
  }

  claim every at in @placed.size + Int(result)..old @placed.size { (old @placed)[at] >= last_value }

  while @placed.pop() is some(value) {
    _ = @groups.pop()
    if value < last_value {
      @next_value = value + 1
      return true
    }
  }

  false
}

// Shipped states have to come first, because they fix which bit is which.
fn hardest_first(asked: Demands, difficulty: [Int]) -> List<Int> {
  claim is_order(asked, result)

  List
    .filled_by(asked.size(), state => state)
    .sorted_by(state => (asked.shipped[state] is none, -difficulty[state]))
}

fn are_twins(asked: Demands, a: Int, b: Int) -> Bool {
  claim if result { can_swap(asked, a, b) }

  if asked.shipped[a] is not none or asked.shipped[b] is not none { return false }
  if asked.given_tolerances[a] != asked.given_tolerances[b] { return false }
  for other in 0..asked.size() {
    if other == a or other == b { continue }
    if asked.gaps[a][other] != asked.gaps[b][other] { return false }
    if asked.ranks[a][other] != asked.ranks[b][other] { return false }
  }

  // The ends of a guarded transition have 0 bits in it, but can't stand in for other such states.
  for step in asked.guarded {
    if step.from == a or step.from == b or step.to == a or step.to == b { return false }
    if step.bits[a] != step.bits[b] { return false }
  }

  asked.ranks[a][b] == :unrelated
}
