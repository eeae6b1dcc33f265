// A problem in the form that the searches use: square tables, with all that its transitions imply.
//
// If A is cleared to B and B to C, then A can be cleared to C. No bit is cleared twice, so A and C
// are as far apart as both steps together.
//
// An interrupted transition can leave either of its ends, so a guard is also a gap to each of them.
//
// The flips that firmware corrects are added to the gaps and guards here.
part proofs/room

import ./assignment { is_impossible, is_solution }
import ./blank
import ./obstacle { Obstacle }
import ./problem { Bits, Flips, GuardedStep, Problem }
import ./word { Width }

// How one state's bits relate to another's. A state is above those that it can be cleared to.
pub type Rank = unrelated | above | below

pub type Demands {
  pub readonly width: Width,
  pub readonly shipped: List<u64?>,
  pub readonly gaps: List<List<u8>>,  // A state's gap to itself is 0.
  pub readonly ranks: List<List<Rank>>,
  pub readonly guarded: List<GuardedStep>,
  pub readonly given_tolerances: List<Flips>,  // These keep the states away from blank memory.
}
  claim @given_tolerances.size == @shipped.size
  claim every step in @guarded { step.is_for(@shipped.size) }
  claim @gaps.size == @shipped.size and every row in @gaps { row.size == @shipped.size }
  claim @ranks.size == @shipped.size and every row in @ranks { row.size == @shipped.size }
  claim every a, row in @gaps {
    every b, gap in row { gap == @gaps[b][a] and (gap == 0) == (a == b) }
  }
  claim every a, row in @ranks {
    every b, rank in row { (rank == :above) == (@ranks[b][a] == :below) }
  }

// Says whether the values, one for each state, meet all of the demands.
pub spec fn Demands.allows(self, values: [u64]) -> Bool {
  values.size == @shipped.size
    and (every value in values { word.fits(value, @width) })
    and (every state, value in values {
      if @shipped[state] is some(shipped) { value == shipped }
    })
    and (every step in @guarded { step.is_kept(values) })
    and (every state, value in values { blank.is_safe(value, @given_tolerances[state], @width) })
    and every a in 0..values.size {
      every b in 0..values.size { @allows_pair(a, b, values[a], values[b]) }
    }
}

pub spec fn Demands.allows_pair(self, a: Int, b: Int, first: u64, second: u64) -> Bool {
  require 0 <= a < @shipped.size, 0 <= b < @shipped.size

  word.distance(first, second) >= @gaps[a][b]
    and (@ranks[a][b] != :above or word.only_clears(first, second))
}

pub spec fn Demands.allows_nothing(self) -> Bool {
  every values: List<u64> { not @allows(values) }
}

// No solution has been lost in going from `before` to `after`.
spec fn keeps_solutions(before: Demands, after: Demands) -> Bool {
  every values: List<u64> {
    if before.allows(values) { after.allows(values) }
  }
}

pub spec fn Demands.follow_from(self, problem: Problem) -> Bool {
  every values: List<u64> {
    if is_solution(problem, values) { @allows(values) }
  }
}

// Fails with an Obstacle if the transitions can't be made at all, or a guard or a tolerance plainly
// can't be kept.
pub fn Demands.of(problem: Problem) -> Demands {
  // Nothing is demanded that a solution doesn't have.
  claim if succeeds { result.follow_from(problem) } else { is_impossible(problem) }

  size = problem.size()
  var demands = Demands {
    width: problem.width,
    shipped: problem.states.map(state => state.shipped),
    gaps: List.filled_by(size, a => List.filled_by(size, b => if a == b {
      u8(0)
    } else {
      u8(problem.gap(a, b))
    })),
    ranks: List.filled(size, List.filled(size, Rank.unrelated)),
    guarded: problem.guarded,
    given_tolerances: List.filled(size, Flips(0)),
  }

  for state in 0..size {
    invariant demands.stand_for(problem)

    if problem.given_tolerance(state) > 0 { demands.make_room(problem, state) }
  }

  for step in problem.transitions { demands.put_above(step.from, step.to) }

  // The first pass finds every ordered pair, so that the second can add in those pairs' own gaps.
  // A guard is looked at before its gaps are, so that it gets the blame if it can't be kept.
  for middle in 0..size { demands.join_chains_at(middle) }
  if demands.hopeless_guard() is some(reason) { fail reason }
  demands.add_gaps_for_guards()
  for middle in 0..size { demands.join_chains_at(middle) }
  demands
}

pub fn Demands.size(self) -> Size { @shipped.size }

// Returns the most bits that one chain of transitions has to clear on its way to a state (if it's
// :below the others) or from it (if it's :above them).
pub fn Demands.longest_chain(self, state: Int, rank: Rank) -> Int {
  proved require 0 <= state < @size()
  claim result == 0 or any other in 0..@size() {
    @ranks[state][other] == rank and @gaps[state][other] == result
  }

  claim every other in 0..@size() {
    @ranks[state][other] != rank or @gaps[state][other] <= result
  }

  var longest = 0
  for other, gap in @gaps[state] {
    if @ranks[state][other] == rank { longest = max(longest, Int(gap)) }
  }

  longest
}

// Leaves room for the flips that firmware corrects in this state.
fn Demands.make_room(edit self, problem: Problem, state: Int) {
  proved require 0 <= state < problem.size(), problem.given_tolerance(state) > 0
  proved require @stand_for(problem)
  claim if succeeds { @stand_for(problem) } else { is_impossible(problem) }

  for other in 0..@size() {
    invariant @stand_for(problem)

    if other == state { continue }
    bits = problem.gap_with_tolerances(state, other)
    prove every values: List<u64> {
      if is_solution(problem, values) {
        bits <= word.distance(values[state], values[other]) <= problem.width
      }
    } by {
      pair_has_room(problem, values, state, other)
    }

    if bits > problem.width { fail Obstacle.wide_pair(state, other, bits) }
    @separate(state, other, u8(bits))
  }

  for at, step in problem.guarded {
    if step.bits[state] == 0 { continue }
    bits = Int(step.bits[state]) + problem.given_tolerance(state)
    prove every values: List<u64> {
      if is_solution(problem, values) {
        bits <= word.clearance(values[state], values[step.from], values[step.to]) <= problem.width
      }
    } by {
      guard_has_room(problem, values, step, state)
    }

    if bits > problem.width { fail Obstacle.wide_guard(state, step.from, step.to, bits) }
    @guarded[at].bits[state] = Bits(bits)
  }

  prove every values: List<u64> {
    if is_solution(problem, values) {
      blank.is_safe(values[state], problem.given_tolerance(state), problem.width)
    }
  } by {
    // It has to be safe from both blank values.
    blank_has_room(problem, values, state, 0)
    blank_has_room(problem, values, state, word.low_bits(problem.width))
  }

  @given_tolerances[state] = Flips(problem.given_tolerance(state))
}

fn Demands.put_above(edit self, from: Int, to: Int) {
  proved require 0 <= from < @size(), 0 <= to < @size(), from != to
  claim identical(self, Demands { ..old self, ranks: @ranks })
  claim every values: List<u64> {
    if (old self).allows(values) and word.only_clears(values[from], values[to]) {
      succeeds and @allows(values)
    }
  }

  if @ranks[from][to] == :below { fail Obstacle.cycle(min(from, to), max(from, to)) }
  @ranks[from][to] = :above
  @ranks[to][from] = :below
}

fn Demands.hopeless_guard(self) -> Obstacle? {
  claim result is none or @allows_nothing()

  for step in @guarded {
    for state, required in step.bits {
      if required == 0 { continue }
      if @ranks[step.from][state] == :above and @ranks[step.to][state] == :below {
        prove every values: List<u64> { not @allows(values) } by {
          @cut_on_the_way(values, step, state)
        }

        return :guarded_on_the_way(state, step.from, step.to)
      }

      (some(value), some(from), some(to)) =
        (@shipped[state], @shipped[step.from], @shipped[step.to]) else continue
      bits = word.clearance(value, from, to)
      if bits < required and word.only_clears(from, to) {
        return :shipped_breaks_guard(state, step.from, step.to, bits, required)
      }
    }
  }

  none
}

proof fn Demands.cut_on_the_way(self, values: [u64], step: GuardedStep, state: Int) {
  require @guarded.has(step), 0 <= state < @size(), step.bits[state] > 0
  require @ranks[step.from][state] == :above, @ranks[step.to][state] == :below
  claim not @allows(values)

  if @allows(values) {
    prove @allows_pair(state, step.to, values[state], values[step.to])
    word.clearance_is_to_nearest(values[state], values[step.from], values[step.to], values[state])
  }
}

fn Demands.add_gaps_for_guards(edit self) {
  claim @size() == (old self).size() and keeps_solutions(old self, self)

  for step in copy @guarded {
    for state, bits in step.bits {
      if bits == 0 { continue }
      prove every values: List<u64> {
        if (old self).allows(values) {
          word.distance(values[step.from], values[state]) >= bits
            and word.distance(values[step.to], values[state]) >= bits
        }
      } by {
        word.ends_are_no_nearer(values[state], values[step.from], values[step.to])
      }

      @separate(step.from, state, bits)
      @separate(step.to, state, bits)
    }
  }
}

fn Demands.separate(edit self, a: Int, b: Int, gap: u8) {
  proved require 0 <= a < @size(), 0 <= b < @size(), a != b
  claim identical(self, Demands { ..old self, gaps: @gaps })
  claim every values: List<u64> {
    if (old self).allows(values) and word.distance(values[a], values[b]) >= gap { @allows(values) }
  }

  if gap <= @gaps[a][b] { return }
  @gaps[a][b] = gap
  @gaps[b][a] = gap
}

// This is one step of the Floyd-Warshall algorithm, for the longest paths.
fn Demands.join_chains_at(edit self, middle: Int) {
  proved require 0 <= middle < @size()
  claim @size() == (old self).size()
  claim if succeeds { keeps_solutions(old self, self) } else { (old self).allows_nothing() }

  ends = @states_where(middle, :above)
  for from in @states_where(middle, :below) {
    invariant @size() == (old self).size() and keeps_solutions(old self, self)

    for to in ends {
      bits = Int(@gaps[from][middle]) + Int(@gaps[middle][to])

      // Most pairs are already known, and writing down a table's column is slow.
      if @ranks[from][to] == :above and bits <= @gaps[from][to] { continue }
      prove every values: List<u64> {
        if (old self).allows(values) {
          word.only_clears(values[from], values[to])
            and bits <= word.distance(values[from], values[to]) <= @width
        }
      } by {
        word.chains_add_up(values[from], values[middle], values[to])
        word.distance_is_within_width(values[from], values[to], @width)
      }

      @put_above(from, to)
      if bits > @width { fail Obstacle.long_chain(from, to, bits) }
      @gaps[from][to] = max(@gaps[from][to], u8(bits))
      @gaps[to][from] = @gaps[from][to]
    }
  }
}

// Returns the states that this one has the given rank to.
fn Demands.states_where(self, state: Int, rank: Rank) -> List<Int> {
  proved require 0 <= state < @size()
  claim every other in result { 0 <= other < @size() and @ranks[state][other] == rank }

  var others = List<Int>()
  for other, found in @ranks[state] {
    if found == rank { others.push(other) }
  }

  others
}
