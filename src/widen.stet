// Spends the bits that are left over once the requirements are met. First it moves the states off
// blank memory, then as far from it as their margins, and then it widens all of the gaps. A blank
// value that's avoided counts as one more shipped state. A state's margin counts as its required
// gap to that, or to a blank value that really shipped. The room for a given tolerance comes on top
// of each gap.
//
// Pairs and guards with the same required gap form a tier. The tiers take turns to gain one more
// bit, most dangerous first. One that a short search can't widen keeps the gap that it has, and the
// rest of its tier go on. So the result is good, but isn't known to be the best.
//
// All of the limits here are counts. A count, unlike a time, gives the same constants on every
// machine.
import ./assignment { Assignment }
import ./backtrack { Backtracker }
import ./blank
import ./bounds
import ./demands { Demands }
import ./problem { Gap, Problem, State }
import ./repair { Repairer }
import ./solve
import ./widen/invert
import ./widen/margins { Margin, needed_from, of_chosen_states }
import ./word

// A search gets enough work to look at every pair several times, and more if it has more to mend.
fn slices_per_turn(state_count: Int, cramped_count: Int) -> Int {
  min(2 * cramped_count, 20) + 16 * state_count * state_count / solve.slice
}

// Getting off a blank value matters most, and is tried just twice.
fn slices_to_avoid(state_count: Int) -> Int { 100 + 16 * state_count * state_count / solve.slice }

// If a turn fails, quicker searches on parts of the tier find out which pairs are stuck.
fn slices_per_retry(state_count: Int) -> Int { 1 + 8 * state_count * state_count / solve.slice }

// In the end every pair is stuck, and with many states it would take too long to try each. The
// tiers share these retries, which take about a second at most.
fn total_retries(state_count: Int) -> Int { 800 / (slices_per_retry(state_count) + 1) }

pub data Widened { best: Assignment, was_stopped: Bool }

data Tier {
  required: Gap,
  reached: Gap,  // The pairs that aren't stuck have this gap in the goal.
  last: Gap,     // It stops at this gap.
  retries: Size = 0,
  is_searched: Bool = true,  // After it fails with no retries left, it only takes spare bits.
}

// What's widened. It's cramped if its values are no farther apart than the goal asks.
type Separation = pair(a: Int, b: Int) | guard(step: Int, state: Int)

// A chosen state, and the position in the goal of a blank value that it keeps its margin from.
data BlankGap { state: Int, holder: Int, margin: Gap }

// The values always meet the goal, which starts as what was asked and only gets harder. Avoided
// blank values come after the real states.
data Widener {
  margins: List<Margin>,
  can_invert: Bool,
  goal: Problem,
  values: List<u64>,
  blank_gaps: List<BlankGap> = [],
}

type Stopped {}

pub fn widen(start: Assignment, should_stop: fn() -> Bool) -> Widened {
  claim result.best.problem == start.problem

  asked = start.problem
  margins = of_chosen_states(asked)
  can_invert = invert.is_worthwhile(asked, margins)
  var widener = Widener { margins, can_invert, goal: asked, values: start.values }
  var was_stopped = false
  {
    for value in blank.values(asked.width) { widener.avoid(value, should_stop) }
    widener.list_blank_gaps(asked)
    widener.take_turns(asked, widener.margin_tiers(), should_stop)
    widener.take_turns(asked, widener.widening_tiers(asked), should_stop)
  } catch Stopped(_) {
    was_stopped = true
  }

  Widened { best: solve.checked(asked, widener.values[..asked.size()]), was_stopped }
}

// Adds a blank value to the goal, if every state can be kept off it.
fn Widener.avoid(edit self, value: u64, should_stop: fn() -> Bool) {
  if @goal.state_shipped_as(value) is not none { return }
  var wider = copy @goal
  wider.add_state(State { name: "blank", shipped: value })
  _ = @reach(wider, @values + [value], slices_to_avoid(@values.size), should_stop)
}

fn Widener.list_blank_gaps(edit self, asked: Problem) {
  for value in blank.values(asked.width) {
    holder = @goal.state_shipped_as(value) else continue
    for margin in needed_from(value, asked, @margins) {
      @blank_gaps.push(BlankGap { state: margin.state, holder, margin: margin.bits })
    }
  }
}

// These take the chosen states from 1 bit away from blank memory to their margins.
fn Widener.margin_tiers(self) -> List<Tier> {
  var is_used = [false; 65]
  for margin in @margins {
    if margin.bits > 1 { is_used[margin.bits] = true }
  }

  largest_first(is_used).map(margin => Tier { required: margin, reached: 1, last: margin })
}

fn Widener.widening_tiers(self, asked: Problem) -> List<Tier> {
  var is_used = [false; 65]
  each_movable_pair(asked.states, (a, b) => { is_used[asked.gap(a, b)] = true })
  for gap in @blank_gaps { is_used[gap.margin] = true }
  each_movable_guard(asked, (_, _, required) => { is_used[required] = true })
  largest_first(is_used).map(gap => Tier { required: gap, reached: gap, last: Gap(asked.width) })
}

fn largest_first(is_used: [Bool; 65]) -> List<Gap> {
  var gaps = List<Gap>()
  for gap in reverse 1..65 {
    if is_used[gap] { gaps.push(Gap(gap)) }
  }

  gaps
}

// Visits each pair once, with its later state first.
inline fn each_movable_pair(states: [State], visit: fn(Int, Int)) {
  for a, first in states {
    for b, second in states[..a] {
      if first.shipped is none or second.shipped is none { visit(a, b) }
    }
  }
}

// Visits each guard with its transition's position, its state and the bits that it requires.
inline fn each_movable_guard(asked: Problem, visit: fn(Int, Int, Int)) {
  for at, step in asked.guarded {
    for state, bits in step.bits {
      if bits > 0 and [state, step.from, step.to].any(one => asked.states[one].shipped is none) {
        visit(at, state, bits)
      }
    }
  }
}

// Returns the flips that the goal asks for, from the blank value to being read as the state. The
// room for the holder's own tolerance counts toward those.
fn Widener.reached(self, gap: BlankGap) -> Int {
  room = max(@goal.corrected(gap.holder) - @goal.corrected(gap.state), 0)
  @goal.gap(gap.state, gap.holder) + room
}

// In a turn, each member of the tier gains a bit in the goal, or else is left behind for good.
fn Widener.take_turns(edit self, asked: Problem, tiers: [Tier], should_stop: fn() -> Bool) {
  blank_gaps = copy @blank_gaps
  var turns = Deque<Tier>()
  for tier in tiers {
    turns.push_back(Tier { ..tier, retries: total_retries(@values.size) / tiers.size })
  }

  while turns.pop_front() is some(next) {
    if next.reached == next.last { continue }
    if should_stop() { fail Stopped {} }
    var tier = next, is_alive = false, cramped = List<Separation>()
    each_movable_pair(asked.states, (a, b) => {
      if @goal.gap(a, b) != tier.reached or asked.gap(a, b) != tier.required { return }
      is_alive = true
      if not @gain_spare_bit(:pair(a, b)) { cramped.push(:pair(a, b)) }
    })

    for gap in blank_gaps {
      if gap.margin != tier.required or @reached(gap) < tier.reached { continue }
      is_alive = true
      if @reached(gap) > tier.reached { continue }  // It waits for the tier to catch up.
      pair = Separation.pair(gap.state, gap.holder)
      if not @gain_spare_bit(pair) { cramped.push(pair) }
    }

    each_movable_guard(asked, (step, state, required) => {
      if @goal.guarded[step].bits[state] != tier.reached or required != tier.required { return }
      is_alive = true
      if not @gain_spare_bit(:guard(step, state)) { cramped.push(:guard(step, state)) }
    })

    if not is_alive { continue }
    if tier.is_searched { @make_room(edit tier, cramped, should_stop) }
    tier.reached += 1
    turns.push_back(tier)
  }
}

// Adds a bit to the goal if the values are already that far apart.
inline fn Widener.gain_spare_bit(edit self, separation: Separation) -> Bool {
  is_cramped = match separation {
    :pair(a, b) => {
      bits = word.distance(@values[a], @values[b])
      bits - max(@goal.corrected(a), @goal.corrected(b)) == @goal.gap(a, b)
    }
    :guard(at, state) => {
      step = @goal.guarded[at]
      bits = word.clearance(@values[state], @values[step.from], @values[step.to])
      bits - @goal.corrected(state) == step.bits[state]
    }
  }

  if not is_cramped { add_bit(edit @goal, separation) }
  not is_cramped
}

inline fn add_bit(edit goal: Problem, separation: Separation) {
  match separation {
    :pair(a, b) => goal.separate(a, b, goal.gap(a, b) + 1)
    :guard(step, state) => goal.widen_guard(step, state)
  }
}

// Searches for one more bit for all of them, or failing that for each half, and so on.
fn Widener.make_room(edit self, edit tier: Tier, all: [Separation], should_stop: fn() -> Bool) {
  size = @values.size
  if all.is_empty() { return }
  if @gain_bit(all, slices_per_turn(size, all.size), should_stop) { return }
  tier.is_searched = tier.retries > 0
  var groups = halves(all)
  while groups.pop() is some(group) {
    cramped = group.filter(separation => not @gain_spare_bit(separation))
    if cramped.is_empty() or tier.retries == 0 { continue }
    tier.retries -= 1
    if not @gain_bit(cramped, slices_per_retry(size), should_stop) {
      groups.append(halves(cramped))
    }
  }
}

// A single one has no halves. If it failed by itself, it's stuck.
fn halves(group: [Separation]) -> List<List<Separation>> {
  if group.size == 1 { return [] }
  [copy group[group.size / 2..], copy group[..group.size / 2]]
}

fn Widener.gain_bit(
  edit self,
  group: [Separation],
  slices: Int,
  should_stop: fn() -> Bool,
) -> Bool {
  if should_stop() { fail Stopped {} }
  var wider = copy @goal
  for separation in group { add_bit(edit wider, separation) }
  @reach(wider, copy @values, slices, should_stop)
}

// Makes this the goal, if a search that starts from the guess can meet it.
fn Widener.reach(
  edit self,
  take goal: Problem,
  guess: [u64],
  slices: Int,
  should_stop: fn() -> Bool,
) -> Bool {
  start = if @can_invert {
    invert.away_from_shipped(goal, guess) else copy guess
  } else {
    copy guess
  }

  @values = attempt(goal, start, slices, should_stop) else return false
  @goal = goal
  true
}

fn attempt(goal: Problem, values: [u64], slices: Int, should_stop: fn() -> Bool) -> List<u64>? {
  if Assignment.of(goal, values) is not none { return copy values }
  needed = Demands.of(goal) catch _ { return none }
  if bounds.find_obstacle(needed) is not none { return none }
  var repairer = Repairer(needed, values), backtracker = Backtracker(needed)
  for _ in 0..slices {
    if repairer.advance(needed, solve.slice) is some(found) { return found }
    match backtracker.advance(needed, solve.slice / 8) {
      :found(found) => return found
      :exhausted => return none
      :paused => {}
    }

    if should_stop() { fail Stopped {} }
  }

  none
}
