// What an engineer asks for. States are referred to by their position in the list.
import ./word { Width }

// The least number of bits in which two states have to differ.
pub type Gap = u8 where 1 <= it <= 64

// How many flipped bits firmware corrects. That's less than half of the widest word.
pub type Flips = u8 where it <= 31

// A given tolerance comes from a `tolerate` line, and is a requirement. The one that's printed is
// `reading.tolerance`, which works one out from the values if none was given.
pub data State { name: Text, shipped: u64? = none, given_tolerance: Flips? = none }

// A change of state that has to work by only clearing bits.
pub data Transition { from: Size, to: Size }

// For each state, how far it has to be from every value that a transition can leave. That's 0 for
// a state that isn't guarded.
pub data GuardedStep { from: Size, to: Size, bits: List<Bits> }
pub type Bits = u8 where it <= 64

pub spec fn GuardedStep.is_for(self, state_count: Int) -> Bool {
  @bits.size == state_count
    and @from < state_count
    and @to < state_count
    and @from != @to
    and @bits[@from] == 0
    and @bits[@to] == 0
}

pub spec fn GuardedStep.is_kept(self, values: [u64]) -> Bool {
  @is_for(values.size) and every state, bits in @bits {
    word.clearance(values[state], values[@from], values[@to]) >= bits
  }
}

pub type Problem {
  pub readonly width: Width,
  pub readonly states: List<State>,
  pub readonly transitions: List<Transition>,
  pub readonly guarded: List<GuardedStep> = [],
  gaps: List<List<Bits>>,  // Each state has a row, with its listed gap to every earlier state.
}
  claim @gaps.size == @states.size and every state, row in @gaps { row.size == state }
  claim every step in @transitions { step.from < @states.size and step.to < @states.size }
  claim every step in @transitions { step.from != step.to }
  claim every step in @guarded { step.is_for(@states.size) }

// At first the states only have to differ.
pub fn Problem.new(width: Width, take states: List<State>) -> Problem {
  claim result.width == width and result.states == old states and result.transitions.is_empty()
  claim result.guarded.is_empty()
  claim every a in 0..result.size() {
    every b in 0..result.size() { a == b or result.listed_gap(a, b) == 0 }
  }

  gaps = List.filled_by(states.size, state => List.filled(state, Bits(0)))
  Problem { width, states, transitions: [], gaps }
}

pub fn Problem.size(self) -> Size { @states.size }

pub fn Problem.name(self, state: Int) -> Str {
  require 0 <= state < @size()

  @states[state].name
}

pub fn Problem.state_shipped_as(self, value: u64) -> Int? {
  @states.find_where(state => state.shipped == value)
}

// Returns 0 if none was given, since the values then have to leave no room for it.
pub inline fn Problem.given_tolerance(self, state: Int) -> Int {
  require 0 <= state < @size()

  Int(@states[state].given_tolerance else 0)
}

// Returns each transition once, in the order that they were first listed.
pub fn Problem.distinct_transitions(self) -> List<Transition> {
  claim every step in result { @transitions.has(step) }
  claim every step in @transitions { result.has(step) }

  Set.of(@transitions).keys()
}

pub fn Problem.transition_name(self, from: Int, to: Int) -> Text {
  require 0 <= from < @size(), 0 <= to < @size()

  "{@name(from)} -> {@name(to)}"
}

// Returns the largest gap that was asked for between two states, or 0 if none was.
pub fn Problem.listed_gap(self, a: Int, b: Int) -> Bits {
  require 0 <= a < @size(), 0 <= b < @size(), a != b

  @gaps[max(a, b)][min(a, b)]
}

// Two states have to differ even if no gap is listed.
pub fn Problem.gap(self, a: Int, b: Int) -> Gap {
  require 0 <= a < @size(), 0 <= b < @size(), a != b

  Gap(max(@listed_gap(a, b), 1))
}

// Returns how far apart two states have to be, for their gap to hold after either is corrected, and
// for no word to be corrected to both.
pub inline fn Problem.gap_with_tolerances(self, a: Int, b: Int) -> Int {
  require 0 <= a < @size(), 0 <= b < @size(), a != b

  (first, second) = (@given_tolerance(a), @given_tolerance(b))
  max(Int(@gap(a, b)) + max(first, second), first + second + 1)
}

// Requires a gap between two states. If they already have a larger one, that stays.
pub fn Problem.separate(edit self, a: Int, b: Int, gap: Gap) {
  require 0 <= a < @size(), 0 <= b < @size(), a != b
  claim @width == old @width and @states == old @states and @transitions == old @transitions
  claim @guarded == old @guarded and @gap(a, b) >= gap
  claim every later in 0..@size() {
    every earlier in 0..later { @gap(later, earlier) >= (old self).gap(later, earlier) }
  }

  // It asks for no more than that.
  claim every x in 0..@size() {
    every y in 0..@size() {
      is_named = (x == a and y == b) or (x == b and y == a)
      x == y
        or @listed_gap(x, y) == max((old self).listed_gap(x, y), if is_named { gap } else { 0 })
    }
  }

  @gaps[max(a, b)][min(a, b)] = max(@listed_gap(a, b), gap)
}

// At first the new state only has to differ from the others.
pub fn Problem.add_state(edit self, take state: State) {
  @gaps.push(List.filled(@states.size, Bits(0)))
  for edit step in @guarded { step.bits.push(0) }
  @states.push(state)
}

pub fn Problem.add_transition(edit self, from: Size, to: Size) {
  require from < @size(), to < @size(), from != to
  claim identical(self, Problem { ..old self, transitions: @transitions })
  claim @transitions == old @transitions + [Transition { from, to }]

  @transitions.push(Transition { from, to })
}

pub fn Problem.add_guards(edit self, take step: GuardedStep) {
  proved require step.is_for(@size())
  claim identical(self, Problem { ..old self, guarded: @guarded })
  claim @guarded == old @guarded + [old step]

  @guarded.push(step)
}

// Adds a bit to a state's guard. `step` is a position among the guarded transitions.
pub fn Problem.widen_guard(edit self, step: Int, state: Int) {
  require 0 <= step < @guarded.size, 0 <= state < @size(), 0 < @guarded[step].bits[state] < 64

  @guarded[step].bits[state] += 1
}

test "a pair keeps its largest gap, whichever way round it's named" {
  var problem = Problem(8, ["A", "B", "C"].map(name => State { name }))
  problem.separate(0, 2, 5)
  problem.separate(2, 0, 3)
  expect problem.gap(0, 2) == 5 and problem.gap(2, 0) == 5 and problem.gap(0, 1) == 1
}
