// Shares out the spare bits. Separations that require the same number of bits form a tier, and the
// tiers take turns to gain one more, most dangerous first. A member that a short search can't widen
// is stuck: it keeps what it has, and the rest of its tier go on. So the result is good, but isn't
// known to be the best.
import /src/problem { Gap }
import /src/word { Width }
import ./goal { Goal, Separation, Stopped }
import ./margins { Margin }
import ./separations { Separations }

// A search gets enough work to look at every pair several times, and more if it has more to mend.
fn slices_per_turn(goal: Goal, cramped_count: Int) -> Int {
  min(2 * cramped_count, 20) + goal.slices_for_passes(16)
}

// If a turn fails, quicker searches on parts of the tier find out which members are stuck.
fn slices_per_retry(goal: Goal) -> Int { 1 + goal.slices_for_passes(8) }

// In the end every member is stuck, and with many states it would take too long to try each. The
// tiers share these retries, which take about a second at most.
fn total_retries(goal: Goal) -> Int { 800 / (slices_per_retry(goal) + 1) }

pub type Tier {
  required: Gap,
  level: Gap,  // The goal has at least this many bits for each member that isn't stuck.
  last_level: Gap,
  retries: Size = 0,
  is_searched: Bool = true,  // After it fails with no retries left, it only takes spare bits.
}

// These take the chosen states from 1 bit away from blank memory to their margins. Pairs and guards
// already have what they require, so they gain nothing.
pub fn up_to_margins(margins: [Margin]) -> List<Tier> {
  var is_used = [false; 65]
  for margin in margins {
    if margin.bits > 1 { is_used[margin.bits] = true }
  }

  largest_first(is_used).map(required => Tier { required, level: 1, last_level: required })
}

// These take every separation from what it requires to as far as it can go.
pub fn beyond_requirements(all: Separations, width: Width) -> List<Tier> {
  var is_used = [false; 65]
  all.for_each((_, required) => { is_used[required] = true })
  largest_first(is_used).map(required => Tier { required, level: required, last_level: Gap(width) })
}

fn largest_first(is_used: [Bool; 65]) -> List<Gap> {
  var gaps = List<Gap>()
  for gap in reverse 1..65 {
    if is_used[gap] { gaps.push(Gap(gap)) }
  }

  gaps
}

pub fn take_turns(tiers: [Tier], all: Separations, edit goal: Goal, should_stop: fn() -> Bool) {
  var turns = Deque<Tier>()
  for tier in tiers {
    turns.push_back(Tier { ..tier, retries: total_retries(goal) / tiers.size })
  }

  while turns.pop_front() is some(next) {
    if next.level == next.last_level { continue }
    if should_stop() { fail Stopped {} }
    var tier = next
    if tier.take_turn(all, edit goal, should_stop) { turns.push_back(tier) }
  }
}

// Each member at the tier's level gains a bit, or else is stuck. Returns false if it has none left.
fn Tier.take_turn(edit self, all: Separations, edit goal: Goal, should_stop: fn() -> Bool) -> Bool {
  var has_members = false, cramped = List<Separation>()
  all.for_each((separation, required) => {
    if required != @required { return }
    bits = goal.bits_for(separation)
    if bits == @level {
      has_members = true
      if not goal.gain_spare_bit(separation) { cramped.push(separation) }
    } else if bits > @level and separation is :margin(_, _) {
      // Its pair or its holder's tolerance has taken it ahead, so it waits for the tier.
      has_members = true
    }
  })

  if not has_members { return false }
  if @is_searched and not cramped.is_empty() { @search_for_bit(cramped, edit goal, should_stop) }
  @level += 1
  true
}

// Searches for one more bit for all of them, or failing that for each half, and so on.
fn Tier.search_for_bit(
  edit self,
  members: [Separation],
  edit goal: Goal,
  should_stop: fn() -> Bool,
) {
  if goal.gain_bit_by_search(members, slices_per_turn(goal, members.size), should_stop) { return }
  @is_searched = @retries > 0
  var groups = halves(members)
  while groups.pop() is some(group) {
    cramped = group.filter(separation => not goal.gain_spare_bit(separation))
    if cramped.is_empty() or @retries == 0 { continue }
    @retries -= 1
    if not goal.gain_bit_by_search(cramped, slices_per_retry(goal), should_stop) {
      groups.append(halves(cramped))
    }
  }
}

// A single one has no halves. If it failed by itself, it's stuck.
fn halves(group: [Separation]) -> List<List<Separation>> {
  if group.size == 1 { return [] }
  [copy group[group.size / 2..], copy group[..group.size / 2]]
}
