// Spends the bits that are left over once the requirements are met. First it moves the states off
// blank memory, then as far from it as their margins, and then it widens all of the gaps.
//
// Pairs and guards with the same required gap form a tier. The tiers take turns to gain one more
// bit, most dangerous first. One that a short search can't widen keeps the gap that it has, and the
// rest of its tier go on. So the result is good, but isn't known to be the best.
//
// All of the limits here are counts. A count, unlike a time, gives the same constants on every
// machine.
import ./assignment { Assignment }
import ./blank
import ./problem { Gap, Problem, State }
import ./solve
import ./widen/goal { Goal, Separation, Stopped }
import ./widen/invert
import ./widen/margins { Margin, needed_from, of_chosen_states }

// A search gets enough work to look at every pair several times, and more if it has more to mend.
fn slices_per_turn(goal: Goal, cramped_count: Int) -> Int {
  min(2 * cramped_count, 20) + goal.slices_for_passes(16)
}

// If a turn fails, quicker searches on parts of the tier find out which pairs are stuck.
fn slices_per_retry(goal: Goal) -> Int { 1 + goal.slices_for_passes(8) }

// In the end every pair is stuck, and with many states it would take too long to try each. The
// tiers share these retries, which take about a second at most.
fn total_retries(goal: Goal) -> Int { 800 / (slices_per_retry(goal) + 1) }

pub data Widened { best: Assignment, was_stopped: Bool }

data Tier {
  required: Gap,
  reached: Gap,  // The pairs that aren't stuck have this gap in the goal.
  last: Gap,     // It stops at this gap.
  retries: Size = 0,
  is_searched: Bool = true,  // After it fails with no retries left, it only takes spare bits.
}

// A chosen state, and the position in the goal of a blank value that it keeps its margin from.
data BlankGap { state: Int, holder: Int, margin: Gap }

data Widener { margins: List<Margin>, goal: Goal, blank_gaps: List<BlankGap> = [] }

pub fn widen(start: Assignment, should_stop: fn() -> Bool) -> Widened {
  claim result.best.problem == start.problem

  asked = start.problem
  margins = of_chosen_states(asked)
  var widener = Widener { margins, goal: Goal(start, invert.is_worthwhile(asked, margins)) }
  var was_stopped = false
  {
    for value in blank.values(asked.width) { widener.goal.avoid(value, should_stop) }
    widener.list_blank_gaps(asked)
    widener.take_turns(asked, widener.margin_tiers(), should_stop)
    widener.take_turns(asked, widener.widening_tiers(asked), should_stop)
  } catch Stopped(_) {
    was_stopped = true
  }

  Widened { best: solve.checked(asked, widener.goal.real_values()), was_stopped }
}

fn Widener.list_blank_gaps(edit self, asked: Problem) {
  for value in blank.values(asked.width) {
    holder = @goal.holder_of(value) else continue
    for margin in needed_from(value, asked, @margins) {
      @blank_gaps.push(BlankGap { state: margin.state, holder, margin: margin.bits })
    }
  }
}

// These take the chosen states from 1 bit away from blank memory to their margins.
fn Widener.margin_tiers(self) -> List<Tier> {
  var is_used = [false; 65]
  for margin in @margins {
    if margin.bits > 1 { is_used[margin.bits] = true }
  }

  largest_first(is_used).map(margin => Tier { required: margin, reached: 1, last: margin })
}

fn Widener.widening_tiers(self, asked: Problem) -> List<Tier> {
  var is_used = [false; 65]
  each_movable_pair(asked.states, (a, b) => { is_used[asked.gap(a, b)] = true })
  for gap in @blank_gaps { is_used[gap.margin] = true }
  each_movable_guard(asked, (_, _, required) => { is_used[required] = true })
  largest_first(is_used).map(gap => Tier { required: gap, reached: gap, last: Gap(asked.width) })
}

fn largest_first(is_used: [Bool; 65]) -> List<Gap> {
  var gaps = List<Gap>()
  for gap in reverse 1..65 {
    if is_used[gap] { gaps.push(Gap(gap)) }
  }

  gaps
}

// Visits each pair once, with its later state first.
inline fn each_movable_pair(states: [State], visit: fn(Int, Int)) {
  for a, first in states {
    for b, second in states[..a] {
      if first.shipped is none or second.shipped is none { visit(a, b) }
    }
  }
}

// Visits each guard with its transition's position, its state and the bits that it requires.
inline fn each_movable_guard(asked: Problem, visit: fn(Int, Int, Int)) {
  for at, step in asked.guarded {
    for state, bits in step.bits {
      if bits > 0 and [state, step.from, step.to].any(one => asked.states[one].shipped is none) {
        visit(at, state, bits)
      }
    }
  }
}

// In a turn, each member of the tier gains a bit in the goal, or else is left behind for good.
fn Widener.take_turns(edit self, asked: Problem, tiers: [Tier], should_stop: fn() -> Bool) {
  blank_gaps = copy @blank_gaps
  var turns = Deque<Tier>()
  for tier in tiers {
    turns.push_back(Tier { ..tier, retries: total_retries(@goal) / tiers.size })
  }

  while turns.pop_front() is some(next) {
    if next.reached == next.last { continue }
    if should_stop() { fail Stopped {} }
    var tier = next, is_alive = false, cramped = List<Separation>()
    each_movable_pair(asked.states, (a, b) => {
      if @goal.bits_for(:pair(a, b)) != tier.reached or asked.gap(a, b) != tier.required { return }
      is_alive = true
      if not @goal.gain_spare_bit(:pair(a, b)) { cramped.push(:pair(a, b)) }
    })

    for gap in blank_gaps {
      margin = Separation.margin(gap.state, gap.holder)
      if gap.margin != tier.required or @goal.bits_for(margin) < tier.reached { continue }
      is_alive = true
      if @goal.bits_for(margin) > tier.reached { continue }  // It waits for the tier to catch up.
      if not @goal.gain_spare_bit(margin) { cramped.push(margin) }
    }

    each_movable_guard(asked, (step, state, required) => {
      if @goal.bits_for(:guard(step, state)) != tier.reached or required != tier.required { return }
      is_alive = true
      if not @goal.gain_spare_bit(:guard(step, state)) { cramped.push(:guard(step, state)) }
    })

    if not is_alive { continue }
    if tier.is_searched { @make_room(edit tier, cramped, should_stop) }
    tier.reached += 1
    turns.push_back(tier)
  }
}

// Searches for one more bit for all of them, or failing that for each half, and so on.
fn Widener.make_room(edit self, edit tier: Tier, all: [Separation], should_stop: fn() -> Bool) {
  if all.is_empty() { return }
  if @goal.gain_bit_by_search(all, slices_per_turn(@goal, all.size), should_stop) { return }
  tier.is_searched = tier.retries > 0
  var groups = halves(all)
  while groups.pop() is some(group) {
    cramped = group.filter(separation => not @goal.gain_spare_bit(separation))
    if cramped.is_empty() or tier.retries == 0 { continue }
    tier.retries -= 1
    if not @goal.gain_bit_by_search(cramped, slices_per_retry(@goal), should_stop) {
      groups.append(halves(cramped))
    }
  }
}

// A single one has no halves. If it failed by itself, it's stuck.
fn halves(group: [Separation]) -> List<List<Separation>> {
  if group.size == 1 { return [] }
  [copy group[group.size / 2..], copy group[..group.size / 2]]
}
