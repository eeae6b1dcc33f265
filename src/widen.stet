// Spends the bits that are left over once the requirements are met.
//
// Pairs with the same required gap form a tier. The tiers take turns to gain one more bit, most
// dangerous first. A pair that a short search can't widen keeps the gap that it has, and the rest
// of its tier go on. So the result is good, but isn't known to be the best.
//
// All of the limits here are counts. A count, unlike a time, gives the same constants on every
// machine.
import ./assignment { Assignment }
import ./backtrack { Backtracker }
import ./bounds
import ./demands { Demands }
import ./problem { Gap, Problem }
import ./repair { Repairer }
import ./solve
import ./word

// A search gets enough work to look at every pair several times, and more if it has more to mend.
fn slices_per_turn(state_count: Int, cramped_count: Int) -> Int {
  min(2 * cramped_count, 20) + 16 * state_count * state_count / solve.slice
}

// If that fails, quicker searches on parts of the tier find out which pairs are stuck.
fn slices_per_retry(state_count: Int) -> Int { 1 + 8 * state_count * state_count / solve.slice }

// In the end every pair is stuck, and with many states it would take too long to try each. The
// tiers share these retries, which take about a second at most.
fn total_retries(state_count: Int) -> Int { 800 / (slices_per_retry(state_count) + 1) }

pub data Widened { best: Assignment, was_stopped: Bool }

data Tier {
  required: Gap,
  reached: Gap,  // The pairs that aren't stuck have this gap in the goal.
  retries: Size,
  is_searched: Bool = true,  // After it fails with no retries left, it only takes spare bits.
}

data Pair { a: Int, b: Int }

// The values always meet the goal, which starts as what was asked and only gets harder.
data Widener { goal: Problem, values: List<u64> }

type Stopped {}

pub fn widen(start: Assignment, should_stop: fn() -> Bool) -> Widened {
  claim result.best.problem == start.problem

  asked = start.problem
  var widener = Widener { goal: asked, values: start.values }, was_stopped = false
  widener.take_turns(asked, tiers(asked), should_stop) catch Stopped(_) { was_stopped = true }
  Widened { best: solve.checked(asked, widener.values), was_stopped }
}

// Returns a tier for each gap that's required of a pair that can move, largest first.
fn tiers(asked: Problem) -> Deque<Tier> {
  var is_used = [false; 65]
  each_movable_pair(asked, (a, b) => { is_used[asked.gap(a, b)] = true })
  count = is_used.count(used => used)
  var found = Deque<Tier>()
  for gap in reverse 1..65 {
    if not is_used[gap] { continue }
    retries = total_retries(asked.size()) / count
    found.push_back(Tier { required: Gap(gap), reached: Gap(gap), retries })
  }

  found
}

inline fn each_movable_pair(asked: Problem, visit: fn(Int, Int)) {
  for a, first in asked.states {
    for b, second in asked.states[..a] {
      if first.shipped is none or second.shipped is none { visit(a, b) }
    }
  }
}

fn Widener.take_turns(
  edit self,
  asked: Problem,
  take turns: Deque<Tier>,
  should_stop: fn() -> Bool,
) {
  while turns.pop_front() is some(next) {
    if next.reached == asked.width { continue }
    if should_stop() { fail Stopped {} }
    var tier = next, is_alive = false, cramped = List<Pair>()
    each_movable_pair(asked, (a, b) => {
      if asked.gap(a, b) != tier.required or @goal.gap(a, b) != tier.reached { return }
      is_alive = true
      if not @gain_spare_bit(a, b) { cramped.push(Pair { a, b }) }
    })

    if not is_alive { continue }
    if tier.is_searched { @make_room(edit tier, cramped, should_stop) }
    tier.reached += 1
    turns.push_back(tier)
  }
}

// Adds a bit to the pair's goal if its values are already that far apart.
inline fn Widener.gain_spare_bit(edit self, a: Int, b: Int) -> Bool {
  gap = @goal.gap(a, b)
  if word.distance(@values[a], @values[b]) == gap { return false }
  @goal.separate(a, b, gap + 1)
  true
}

// Searches for one more bit for all of the pairs, or failing that for each half of them, and so on.
fn Widener.make_room(edit self, edit tier: Tier, pairs: [Pair], should_stop: fn() -> Bool) {
  size = @values.size
  if pairs.is_empty() { return }
  if @gain_bit(pairs, slices_per_turn(size, pairs.size), should_stop) { return }
  tier.is_searched = tier.retries > 0
  var groups = halves(pairs)
  while groups.pop() is some(group) {
    cramped = group.filter(pair => not @gain_spare_bit(pair.a, pair.b))
    if cramped.is_empty() or tier.retries == 0 { continue }
    tier.retries -= 1
    if not @gain_bit(cramped, slices_per_retry(size), should_stop) {
      groups.append(halves(cramped))
    }
  }
}

// A single pair has no halves. If it failed by itself, it's stuck.
fn halves(pairs: [Pair]) -> List<List<Pair>> {
  if pairs.size == 1 { return [] }
  [copy pairs[pairs.size / 2..], copy pairs[..pairs.size / 2]]
}

fn Widener.gain_bit(edit self, pairs: [Pair], slices: Int, should_stop: fn() -> Bool) -> Bool {
  var wider = copy @goal
  for pair in pairs {
    wider.separate(pair.a, pair.b, @goal.gap(pair.a, pair.b) + 1)
  }

  @values = attempt(wider, @values, slices, should_stop) else return false
  @goal = wider
  true
}

// Looks for values that meet the goal, starting from the ones that are given.
fn attempt(goal: Problem, values: [u64], slices: Int, should_stop: fn() -> Bool) -> List<u64>? {
  needed = Demands.of(goal) catch _ { return none }
  if bounds.find_obstacle(needed) is not none { return none }
  var repairer = Repairer(needed, values), backtracker = Backtracker(needed)
  for _ in 0..slices {
    invariant backtracker.is_for(needed)

    if repairer.advance(needed, solve.slice) is some(found) { return found }
    match backtracker.advance(needed, solve.slice / 8) {
      :found(found) => return found
      :exhausted => return none
      :paused => {}
    }

    if should_stop() { fail Stopped {} }
  }

  none
}
