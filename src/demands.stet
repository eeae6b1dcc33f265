// A problem in the form that the searches use: square tables, with all that its transitions imply.
//
// If A is cleared to B and B to C, then A can be cleared to C. No bit is cleared twice, so A and C
// are as far apart as both steps together.
import ./obstacle { Obstacle }
import ./problem { Problem }
import ./word { Width }

// How one state's bits relate to another's. A state is above those that it can be cleared to.
pub type Rank = unrelated | above | below

pub type Demands {
  pub readonly width: Width,
  pub readonly shipped: List<u64?>,
  pub readonly gaps: List<List<u8>>,  // A state's gap to itself is 0.
  pub readonly ranks: List<List<Rank>>,
}

// Fails with an Obstacle if the transitions can't be made at all.
pub fn Demands.of(problem: Problem) -> Demands {
  size = problem.size()
  var demands = Demands {
    width: problem.width,
    shipped: problem.states.map(state => state.shipped),
    gaps: List.filled_by(size, a => List.filled_by(size, b => if a == b {
      u8(0)
    } else {
      u8(problem.gap(a, b))
    })),
    ranks: List.filled(size, List.filled(size, Rank.unrelated)),
  }

  for step in problem.transitions { demands.put_above(step.from, step.to) }

  // The first pass finds every ordered pair, so that the second can add in those pairs' own gaps.
  for _ in 0..2 {
    for middle in 0..size { demands.join_chains_at(middle) }
  }

  demands
}

pub fn Demands.size(self) -> Size { @shipped.size }

// Returns the most bits that one chain of transitions has to clear on its way to a state (if it's
// :below the others) or from it (if it's :above them).
pub fn Demands.longest_chain(self, state: Int, rank: Rank) -> Int {
  var longest = 0
  for other, gap in @gaps[state] {
    if @ranks[state][other] == rank { longest = max(longest, Int(gap)) }
  }

  longest
}

fn Demands.put_above(edit self, from: Int, to: Int) {
  if @ranks[from][to] == :below { fail Obstacle.cycle(min(from, to), max(from, to)) }
  @ranks[from][to] = :above
  @ranks[to][from] = :below
}

// This is one step of the Floyd-Warshall algorithm, for the longest paths.
fn Demands.join_chains_at(edit self, middle: Int) {
  ends = @states_where(middle, :above)
  for from in @states_where(middle, :below) {
    for to in ends {
      bits = Int(@gaps[from][middle]) + Int(@gaps[middle][to])

      // Most pairs are already known, and writing down a table's column is slow.
      if @ranks[from][to] == :above and bits <= @gaps[from][to] { continue }
      @put_above(from, to)
      if bits > @width { fail Obstacle.long_chain(from, to, bits) }
      @gaps[from][to] = max(@gaps[from][to], u8(bits))
      @gaps[to][from] = @gaps[from][to]
    }
  }
}

// Returns the states that this one has the given rank to.
fn Demands.states_where(self, state: Int, rank: Rank) -> List<Int> {
  var others = List<Int>()
  for other, found in @ranks[state] {
    if found == rank { others.push(other) }
  }

  others
}
