// Spends the bits that are left over once the requirements are met. First it moves the states off
// blank memory, then as far from it as their margins, and then it widens all of the gaps.
//
// All of widening's limits are counts. A count, unlike a time, gives the same constants on every
// machine.
import ./assignment { Assignment }
import ./blank
import ./solve
import ./widen/goal { Goal, Stopped }
import ./widen/invert
import ./widen/margins { of_chosen_states }
import ./widen/separations { Separations }
import ./widen/tiers

pub data Widened { best: Assignment, was_stopped: Bool }

pub fn widen(start: Assignment, should_stop: fn() -> Bool) -> Widened {
  claim result.best.problem == start.problem

  asked = start.problem
  margins = of_chosen_states(asked)
  var goal = Goal(start, tries_inverting: invert.is_worthwhile(asked, margins)), was_stopped = false
  {
    for value in blank.values(asked.width) { goal.avoid(value, should_stop) }
    all = Separations(asked, margins, goal)
    tiers.take_turns(tiers.up_to_margins(margins), all, edit goal, should_stop)
    tiers.take_turns(tiers.beyond_requirements(all, asked.width), all, edit goal, should_stop)
  } catch Stopped(_) {
    was_stopped = true
  }

  Widened { best: solve.checked(asked, goal.real_values()), was_stopped }
}
