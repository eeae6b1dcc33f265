// Spends the bits that are left over once the requirements are met.
//
// Pairs with the same required gap form a tier. The tiers take turns to gain one more bit, most
// dangerous first, and a tier drops out when a short search can't widen it. So the result is good,
// but isn't known to be the best.
import ./assignment { Assignment }
import ./demands { Demands }
import ./bounds
import ./problem { Gap, Problem }
import ./repair { Repairer }
import ./solve

// Each attempt gets enough work to look at every pair several times. A count, unlike a time, gives
// the same constants on every machine.
fn slices_per_attempt(state_count: Int) -> Int { 20 + 16 * state_count * state_count / solve.slice }

pub data Widened { best: Assignment, was_stopped: Bool }

type Attempt = reached(List<u64>) | gave_up | stopped

pub fn widen(start: Assignment, should_stop: fn() -> Bool) -> Widened {
  claim result.best.problem == start.problem

  asked = start.problem
  var values = start.values, goal = asked, turns = tiers(asked), was_stopped = false
  while not was_stopped and turns.pop_front() is some(tier) {
    wider = widened(asked, goal, tier) else continue
    match attempt(wider, values, should_stop) {
      :reached(found) => {
        (values, goal) = (found, wider)
        turns.push_back(tier)
      }
      :gave_up => {}
      :stopped => was_stopped = true
    }
  }

  Widened { best: solve.checked(asked, values), was_stopped }
}

// Returns the gaps that are required of any pair that can move, largest first.
fn tiers(asked: Problem) -> Deque<Gap> {
  var is_used = [false; 65]
  each_movable_pair(asked, (a, b) => { is_used[asked.gap(a, b)] = true })
  var gaps = Deque<Gap>()
  for gap in reverse 1..65 {
    if is_used[gap] { gaps.push_back(Gap(gap)) }
  }

  gaps
}

// Returns the goal with one more bit for each pair in the tier, or none if the word has no more.
fn widened(asked: Problem, goal: Problem, tier: Gap) -> Problem? {
  var wider = copy goal, has_room = true
  each_movable_pair(asked, (a, b) => {
    if asked.gap(a, b) != tier { return }
    if goal.gap(a, b) < asked.width {
      wider.separate(a, b, goal.gap(a, b) + 1)
    } else {
      has_room = false
    }
  })

  if has_room { wider } else { none }
}

inline fn each_movable_pair(asked: Problem, visit: fn(Int, Int)) {
  for a, first in asked.states {
    for b, second in asked.states[..a] {
      if first.shipped is none or second.shipped is none { visit(a, b) }
    }
  }
}

fn attempt(goal: Problem, values: [u64], should_stop: fn() -> Bool) -> Attempt {
  if should_stop() { return :stopped }
  if Assignment.of(goal, values) is not none { return :reached(copy values) }
  needed = Demands.of(goal) catch _ { return :gave_up }
  if bounds.find_obstacle(needed) is not none { return :gave_up }
  var repairer = Repairer(needed, values)
  for _ in 0..slices_per_attempt(values.size) {
    if repairer.advance(needed, solve.slice) is some(found) { return :reached(found) }
    if should_stop() { return :stopped }
  }

  :gave_up
}
