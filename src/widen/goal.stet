// What widening has gained so far. A goal starts as what was asked and only gets harder, and it
// always has values that meet it. The room for a given tolerance comes on top of each of its gaps.
//
// The searches only know about states. So a blank value that's avoided gets a stand-in, which is
// one more state that has shipped with that value.
import /src/assignment { Assignment }
import /src/backtrack { Backtracker }
import /src/bounds
import /src/demands { Demands }
import /src/problem { Problem, State }
import /src/repair { Repairer }
import /src/solve
import /src/word
import ./invert

// Something that can be widened. It's cramped if the values have no bit to spare for it.
pub type Separation =
  | pair(a: Int, b: Int)
  | margin(state: Int, holder: Int)  // The holder comes from `Goal.holder_of`.
  | guard(step: Int, state: Int)     // The step is a position among the guarded transitions.

pub type Goal {
  problem: Problem,
  values: List<u64>,
  real_states: Size,  // The stand-ins come after these.
  tries_inverting: Bool,
}

// A search fails with this when it's told to stop, and leaves the goal as it was.
pub data Stopped {}

pub fn Goal.new(start: Assignment, tries_inverting: Bool) -> Goal {
  Goal {
    problem: start.problem,
    values: start.values,
    real_states: start.values.size,
    tries_inverting,
  }
}

pub fn Goal.real_values(self) -> [u64] { @values[..@real_states] }

// Returns how many slices of work it takes to look at every pair this many times.
pub fn Goal.slices_for_passes(self, passes: Int) -> Int {
  passes * @values.size * @values.size / solve.slice
}

// Returns the shipped state or the stand-in that keeps the chosen states off a blank value. There's
// none if that value couldn't be avoided.
pub fn Goal.holder_of(self, blank_value: u64) -> Int? { @problem.state_shipped_as(blank_value) }

// Keeps every chosen state off a blank value, if a search finds a way to.
pub fn Goal.avoid(edit self, blank_value: u64, should_stop: fn() -> Bool) {
  if @holder_of(blank_value) is not none { return }
  var harder = copy @problem
  harder.add_state(State { name: "blank", shipped: blank_value })

  // This matters most, and is tried just once for each blank value, so it gets a long search.
  slices = 100 + @slices_for_passes(16)
  _ = @move_to(harder, @values + [blank_value], slices, should_stop)
}

// Returns the bits that the goal asks for. A margin's are the flips from the blank value to being
// read as the state, and the room for the holder's own tolerance counts toward those.
pub inline fn Goal.bits_for(self, separation: Separation) -> Int {
  match separation {
    :pair(a, b) => @problem.gap(a, b)
    :margin(state, holder) => @problem.gap(state, holder)
      + max(@problem.given_tolerance(holder) - @problem.given_tolerance(state), 0)
    :guard(step, state) => @problem.guarded[step].bits[state]
  }
}

// Adds a bit to the goal if the values are already that far apart. Returns false if it's cramped.
pub inline fn Goal.gain_spare_bit(edit self, separation: Separation) -> Bool {
  is_cramped = match separation {
    :pair(a, b) | :margin(a, b) => {
      bits = word.distance(@values[a], @values[b])
      bits - max(@problem.given_tolerance(a), @problem.given_tolerance(b)) == @problem.gap(a, b)
    }
    :guard(at, state) => {
      step = @problem.guarded[at]
      bits = word.clearance(@values[state], @values[step.from], @values[step.to])
      bits - @problem.given_tolerance(state) == step.bits[state]
    }
  }

  if not is_cramped { add_bit(edit @problem, separation) }
  not is_cramped
}

// Adds a bit for all of the group, if a search finds values for that. Otherwise returns false.
pub fn Goal.gain_bit_by_search(
  edit self,
  group: [Separation],
  slices: Int,
  should_stop: fn() -> Bool,
) -> Bool {
  if should_stop() { fail Stopped {} }
  var harder = copy @problem
  for separation in group { add_bit(edit harder, separation) }
  @move_to(harder, copy @values, slices, should_stop)
}

inline fn add_bit(edit problem: Problem, separation: Separation) {
  match separation {
    :pair(a, b) | :margin(a, b) => problem.separate(a, b, problem.gap(a, b) + 1)
    :guard(step, state) => problem.widen_guard(step, state)
  }
}

// Makes this problem the goal, if a search that starts from the guess can meet it.
fn Goal.move_to(
  edit self,
  take harder: Problem,
  guess: [u64],
  slices: Int,
  should_stop: fn() -> Bool,
) -> Bool {
  inverted = if @tries_inverting { invert.away_from_shipped(harder, guess) } else { none }
  @values = search(harder, inverted else copy guess, slices, should_stop) else return false
  @problem = harder
  true
}

fn search(problem: Problem, guess: [u64], slices: Int, should_stop: fn() -> Bool) -> List<u64>? {
  if Assignment.of(problem, guess) is not none { return copy guess }
  needed = Demands.of(problem) catch _ { return none }
  if bounds.find_obstacle(needed) is not none { return none }
  var repairer = Repairer(needed, guess), backtracker = Backtracker(needed)
  for _ in 0..slices {
    if repairer.advance(needed, solve.slice) is some(found) { return found }
    match backtracker.advance(needed, solve.slice / 8) {
      :found(found) => return found
      :exhausted => return none
      :paused => {}
    }

    if should_stop() { fail Stopped {} }
  }

  none
}
