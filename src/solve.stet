// Runs the searches in turn, in short slices, until one has an answer or the time is up.
//
// If a few states conflict, backtracking finds that out again for every choice of the states that
// it placed before or between them. So a second, focused backtracking begins with the states that
// the local search is having the most trouble with.
//
// Slices are measured in work and not in time, so the clock can stop a search but never changes
// what it finds.
import ./assignment { Assignment, is_impossible }
import ./backtrack { Backtracker }
import ./bounds
import ./demands { Demands }
import ./obstacle { Obstacle }
import ./problem { Problem }
import ./repair { Repairer }

// This much work takes about a millisecond.
pub const slice = 500_000

// The focused search tends to answer soon or never, so it gets a small share of the work.
const focused_slice = slice / 8

pub type Outcome = solved(Assignment) | impossible(Obstacle) | undecided

// `should_stop` is asked after each slice.
pub fn solve(asked: Problem, should_stop: fn() -> Bool) -> Outcome {
  claim if result is :solved(found) { found.problem == asked }

  // No values of any kind meet a problem that's called impossible.
  claim if result is :impossible(_) { is_impossible(asked) }

  // Stopping early is never taken as proof.
  claim if result is :impossible(_) {
    Demands.of failed _
      or bounds.find_obstacle returned some(_)
      or Backtracker.advance returned :exhausted
  }

  needed = Demands.of(asked) catch reason { return :impossible(reason) }
  if bounds.find_obstacle(needed) is some(reason) { return :impossible(reason) }
  var repairer = Repairer(needed, repair.first_guess(needed)), backtracker = Backtracker(needed)
  var focused = copy backtracker, round = 0
  loop {
    // Pausing never makes the backtracking lose its place.
    invariant backtracker.is_for(needed) and focused.is_for(needed)

    if repairer.advance(needed, slice) is some(values) { return :solved(checked(asked, values)) }
    var progress = backtracker.advance(needed, slice)
    if progress is :paused {
      // The trouble gets clearer as the local search goes on, so start over in rounds 1, 2, 4, 8…
      round += 1
      if round.count_ones() == 1 {
        focused = Backtracker.by_difficulty(needed, repairer.trouble(needed))
      }

      progress = focused.advance(needed, focused_slice)
    }

    match progress {
      :found(values) => return :solved(checked(asked, values))
      :exhausted => return :impossible(:every_choice_failed)
      :paused => {}
    }

    if should_stop() { return :undecided }
  }
}

pub fn checked(asked: Problem, values: [u64]) -> Assignment {
  Assignment.of(asked, values) else panic("a search proposed values that break a requirement")
}
