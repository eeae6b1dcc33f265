// A local search, which starts from a guess and flips the bits that mend the most. It often finds
// in a moment what backtracking would take years to reach, but it can't tell that nothing exists.
//
// Each pair of states has a weight, and so does each guard. Each state has one more, for being so
// near to blank memory that its given tolerance would reach it. When no flip helps a state,
// whatever it breaks gets heavier, until mending that is worth breaking others.
import random
import ./blank
import ./demands { Demands, Rank }
import ./problem { Flips }
import ./word { Width }

// Old trouble is forgotten by halving all the weights. That's done after this many raises for each
// state, or sooner if one weight gets this heavy.
const raises_per_halving = 20
const max_weight = 1000

// A state that's stuck too near to blank memory jumps away about once in this many times.
const stalls_per_jump = 8

pub type Repairer {
  values: List<u64>,
  pair_weights: List<List<u16>>,
  // Each guarded transition has a row, with a weight for each state.
  guard_weights: List<List<u16>>,
  blank_weights: List<u16>,
  rng: random.Rng,
  next_state: Size = 0,
  sound_run: Size = 0,  // This many states in a row had nothing to mend.
  raises: Int = 0,
}

// The guess has to fit the width. Its values for shipped states are ignored.
pub fn Repairer.new(asked: Demands, guess: [u64]) -> Repairer {
  require guess.size == asked.size()

  Repairer {
    values: List.filled_by(guess.size, state => asked.shipped[state] else guess[state]),
    pair_weights: List.filled(guess.size, List.filled(guess.size, u16(1))),
    guard_weights: List.filled(asked.guarded.size, List.filled(guess.size, u16(1))),
    blank_weights: List.filled(guess.size, u16(1)),
    rng: random.new(1),
  }
}

// Guesses the rows of a Hadamard matrix, then their inverses, and then random words. If the width
// is a power of two, the first two kinds are all at least half of it apart.
pub fn first_guess(asked: Demands) -> List<u64> {
  var rng = random.new(0)
  rows = 1 << (asked.width - 1).bit_width()
  all = word.low_bits(asked.width)
  guess = List.filled_by(asked.size(), state => {
    if state >= 2 * rows { return rng.next() }
    if state < rows { hadamard_row(state) } else { ~hadamard_row(state - rows) }
  })

  // Inverting the same bits of every value keeps their distances. That lines them up with a shipped
  // value, or else moves them away from zero, which is what cleared memory holds.
  var inverted = rng.next()
  for state, shipped in reverse asked.shipped {
    if shipped is some(value) { inverted = value ^ guess[state] }
  }

  guess.map(value => (value ^ inverted) & all)
}

fn hadamard_row(row: Int) -> u64 {
  var value: u64 = 0
  for bit in 0..64 { value |= u64((row & bit).count_ones() % 2) << bit }
  value
}

// Carries on for about as much work as `budget` allows. Returns the values once nothing is broken.
pub fn Repairer.advance(edit self, asked: Demands, budget: Int) -> List<u64>? {
  var fuel = budget
  while @sound_run < @values.size {
    if fuel <= 0 { return none }
    @sound_run = if @visit(asked, @next_state, edit fuel) { @sound_run + 1 } else { 0 }
    @next_state = (@next_state + 1) % @values.size
  }

  @values
}

// Returns a number for each state, which is highest for those whose demands keep breaking.
pub fn Repairer.trouble(self, asked: Demands) -> List<Int> {
  var totals = @pair_weights.map(row => row.sum(weight => Int(weight)))
  for state, weight in @blank_weights { totals[state] += weight - 1 }
  for at, step in asked.guarded {
    for guarded, weight in @guard_weights[at] {
      for state in [guarded, step.from, step.to] { totals[state] += weight - 1 }
    }
  }

  totals
}

// Returns true if the state has nothing to mend, and otherwise takes one step toward that.
simd fn Repairer.visit(edit self, asked: Demands, state: Int, edit fuel: Int) -> Bool {
  value = @values[state]
  gaps = asked.gaps[state]
  ranks = asked.ranks[state]
  weights = @pair_weights[state]
  fuel -= 8 + @values.size
  given_tolerance = asked.given_tolerances[state]
  is_near_blank = not blank.is_safe(value, given_tolerance, asked.width)
  var is_sound = not is_near_blank
  for other, theirs in @values {
    if is_broken(value, theirs, gaps[other], ranks[other]) {
      is_sound = false
      break
    }
  }

  each_tight_guard(asked, @values, state, edit fuel, guard => {
    if guard.spare < 0 { is_sound = false }
  })

  if is_sound { return true }
  if asked.shipped[state] is not none { return false }

  // gains[bit] is the weight that flipping the bit would mend, less what it would break.
  var gains = [i32(0); 64]
  for other, theirs in @values {
    weight = i32(weights[other])
    differing = value ^ theirs
    allowed = allowed_differences(theirs, ranks[other])

    // A bit that a transition would have to set doesn't count toward the gap. If it did, mending it
    // could lose as much as it gained, however heavy the pair became.
    spare = (differing & allowed).count_ones() - gaps[other]
    if spare <= 0 {
      mending = if spare < 0 { ~differing & allowed } else { 0 }
      add_gains(edit gains, mending, differing & allowed, weight)
      fuel -= 8
    }

    if ranks[other] != :unrelated {
      add_gains(edit gains, differing & ~allowed, ~differing & ~allowed, weight)
    }
  }

  each_tight_guard(asked, @values, state, edit fuel, guard => {
    mending = if guard.spare < 0 { guard.mending } else { 0 }
    add_gains(edit gains, mending, guard.breaking, i32(@guard_weights[guard.step][guard.state]))
  })

  if given_tolerance > 0 {
    add_blank_gains(edit gains, value, given_tolerance, asked.width, i32(@blank_weights[state]))
    fuel -= 32
  }

  fuel -= 64 + 2 * @values.size
  (gain, bit) = @best_flip(gains, asked.width)
  if gain > 0 or (gain == 0 and @rng.below(4) == 0) {
    @values[state] ^= u64(1) << bit
  } else {
    @raise_weights(asked, state, edit fuel)
    if is_near_blank { @stall_near_blank(asked, state) }
  }

  false
}

// The state's blank weight gets heavier. Single flips only lead to the nearest safe values, so now
// and then it jumps to those on either side.
fn Repairer.stall_near_blank(edit self, asked: Demands, state: Int) {
  @blank_weights[state] += 1
  if @blank_weights[state] >= max_weight { @halve_pair_and_blank_weights() }
  if @rng.below(stalls_per_jump) != 0 { return }
  (given_tolerance, width) = (asked.given_tolerances[state], asked.width)
  edit value = @values[state]
  target = blank.values(width)[@rng.below(2)]
  while value != target and not blank.is_safe(value, given_tolerance, width) {
    value ^= (value ^ target) & (u64(1) << @rng.below(width))
  }
}

// Only the number of ones matters here, and a value may get safer with more of them or with fewer.
fn add_blank_gains(
  edit gains: [i32; 64],
  value: u64,
  given_tolerance: Flips,
  width: Width,
  weight: i32,
) {
  ones = value.count_ones()
  flips = flips_to_safety(ones, given_tolerance, width)
  for (next, bits) in [(ones + 1, ~value), (ones - 1, value)] {
    if next < 0 or next > width { continue }
    next_flips = flips_to_safety(next, given_tolerance, width)
    if next_flips < flips { add_gains(edit gains, bits, 0, weight) }
    if next_flips > flips { add_gains(edit gains, 0, bits, weight) }
  }
}

// Returns how many flips it takes to get a value with this many ones a safe distance from blank
// memory. If there's no way to, that's more than the width.
fn flips_to_safety(ones: Int, given_tolerance: Flips, width: Width) -> Int {
  for flips in 0..=width {
    for count in [ones + flips, ones - flips] {
      if 0 <= count <= width and blank.is_safe(word.low_bits(count), given_tolerance, width) {
        return flips
      }
    }
  }

  width + 1
}

// A guard with no bit to spare, and the flips of one of its three states that add a bit to it or
// take one away.
data TightGuard { step: Int, state: Int, spare: Int, mending: u64, breaking: u64 }

// Visits those that the state is part of, whether it's the one guarded or an end of the transition.
inline fn each_tight_guard(
  asked: Demands,
  values: [u64],
  state: Int,
  edit fuel: Int,
  visit: fn(TightGuard),
) {
  for at, step in asked.guarded {
    (from, to) = (values[step.from], values[step.to])
    is_end = state == step.from or state == step.to
    (first, end) = if is_end { (0, values.size) } else { (state, state + 1) }
    fuel -= 2 + end - first
    for guarded in first..end {
      value = values[guarded]
      spare = word.clearance(value, from, to) - step.bits[guarded]
      if spare > 0 or step.bits[guarded] == 0 { continue }

      // This state only has a say in the bits where the other two are right.
      other_end = if state == step.from { to } else { from }
      among = if is_end { value ^ other_end } else { ~(from ^ to) }
      breaking = (value ^ from) & (value ^ to)
      visit(TightGuard { step: at, state: guarded, spare, mending: among & ~breaking, breaking })
      fuel -= 8
    }
  }
}

// Returns the bits in which a value may differ from theirs, if it has this rank to it.
inline fn allowed_differences(theirs: u64, rank: Rank) -> u64 {
  match rank {
    :above => ~theirs
    :below => theirs
    :unrelated => u64.max_value()
  }
}

inline fn is_broken(value: u64, theirs: u64, gap: u8, rank: Rank) -> Bool {
  word.distance(value, theirs) < gap
    or (rank == :above and not word.only_clears(value, theirs))
    or (rank == :below and not word.only_clears(theirs, value))
}

// The sums are unchecked so that this becomes vector code. With max_weight, it would take a million
// states to overflow one, and that could only lead to a poor choice of flip.
inline fn add_gains(edit gains: [i32; 64], mending: u64, breaking: u64, weight: i32) {
  for half in 0..2 {
    plus = u32.wrap(mending >> (32 * half))
    minus = u32.wrap(breaking >> (32 * half))
    for bit in 0..32 {
      mask = u32(1) << bit
      gains[32 * half + bit] +%= (if plus & mask != 0 { weight } else { 0 })
        -% (if minus & mask != 0 { weight } else { 0 })
    }
  }
}

// Returns the best gain and its bit. Ties are broken at random.
inline fn Repairer.best_flip(edit self, gains: [i32; 64], width: Width) -> (i32, Int) {
  var best = gains[0], tied: u64 = 0
  for bit in 0..width { best = max(best, gains[bit]) }
  for bit in 0..width { tied |= u64(gains[bit] == best) << bit }
  for _ in 0..@rng.below(tied.count_ones()) { tied &= tied - 1 }
  (best, tied.trailing_zeros())
}

inline fn Repairer.raise_weights(edit self, asked: Demands, state: Int, edit fuel: Int) {
  var is_too_heavy = false
  for other, theirs in @values {
    if is_broken(@values[state], theirs, asked.gaps[state][other], asked.ranks[state][other]) {
      @pair_weights[state][other] += 1
      @pair_weights[other][state] += 1
      is_too_heavy = is_too_heavy or @pair_weights[state][other] >= max_weight
    }
  }

  each_tight_guard(asked, @values, state, edit fuel, guard => {
    if guard.spare == 0 { return }
    edit weight = @guard_weights[guard.step][guard.state]
    weight += 1
    is_too_heavy = is_too_heavy or weight >= max_weight
  })

  @raises += 1
  if is_too_heavy or @raises == raises_per_halving * @values.size {
    @raises = 0
    @halve_pair_and_blank_weights()
    for edit row in @guard_weights { halve(edit row) }
  }
}

// A stall near blank memory halves just these. Halving more could change the chosen constants.
fn Repairer.halve_pair_and_blank_weights(edit self) {
  for edit row in @pair_weights { halve(edit row) }
  halve(edit @blank_weights)
}

fn halve(edit weights: [u16]) {
  for edit weight in weights { weight -= weight / 2 }
}
