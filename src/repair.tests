import ./generate
import ./parse
import ./plain
import ./problem { Problem }
import ./vary

fn is_repaired(asked: Problem, budget: Int) -> Bool {
  needed = Demands.of(asked) catch _ { return false }
  var repairer = Repairer(needed, first_guess(needed))
  values = repairer.advance(needed, budget) else return false
  expect plain.is_met(asked, values)
  true
}

test "whatever it returns is a solution" (seed: u64) {
  _ = is_repaired(generate.each_small_problem(seed), 20_000)
}

test "the first guess already puts twice as many states as bits half a word apart" {
  width = Width(each(2, 4, 8, 16, 32, 64))
  asked = generate.uniform_problem(width, 2 * width, width / 2)
  expect plain.is_met(asked, first_guess(Demands.of(asked)))
}

test "it finds codes that backtracking doesn't reach" {
  expect is_repaired(generate.uniform_problem(12, 24, 6), 20_000_000)
  expect is_repaired(generate.uniform_problem(64, 150, 26), 20_000_000)
}

test "it fits transitions around shipped values" {
  asked = parse.problem_from("""
    width 64
    state BLANK = 0xFFFFFFFFFFFFFFFF
    state OLD = 0x123456789ABCDEF0
    state A
    state B
    state C
    state D
    clear BLANK -> A -> B -> C
    clear A -> D
    apart * * 20
    apart OLD * 30
    """)
  expect is_repaired(asked, 1_000_000)
}

test "a pair that can't be mended never outgrows its weight" {
  needed = Demands.of(generate.uniform_problem(1, 100, 1))
  var repairer = Repairer(needed, List.filled(100, u64(0)))
  repairer.pair_weights[0].fill(max_weight - 1)
  var fuel = 0
  repairer.raise_weights(needed, 0, edit fuel)
  expect repairer.pair_weights[0][1] == max_weight / 2
}

test "a guard that can't be mended never outgrows its weight" {
  asked = parse.problem_from("width 2\nstate A\nstate B\nstate C\nclear A -> B")
  needed = Demands.of(vary.with_guards(asked, (_, _, _) => 1))
  var repairer = Repairer(needed, [0b11, 0b00, 0b01]), fuel = 0
  repairer.guard_weights[0][2] = max_weight - 1
  repairer.raise_weights(needed, each(0..3), edit fuel)
  expect repairer.guard_weights[0][2] == max_weight / 2
}

test "it moves a transition's ends away from a guarded state that has shipped" {
  asked = parse.problem_from("width 32\nstate A\nstate B\nstate C = 0x5AC3A53C\nclear A -> B")
  expect is_repaired(vary.with_guards(asked, (_, _, _) => 31), 1_000_000)
}

test "it takes a state a safe distance from blank memory, on the side that the other demands leave open" {
  // B's tolerance rules out 1 to 5 ones, and its gap sets the most that it can have.
  (gap, most) = each((13, 14), (22, 5))
  asked =
    parse.problem_from("width 64\nstate A = 0xFFFFFFFF\nstate B\napart A B {gap}\nclear A -> B")
  needed = Demands.of(vary.with_tolerances(asked, state => 5 * state))
  var repairer = Repairer(needed, [0, word.low_bits(each(0..33))])
  expect repairer.advance(needed, 100_000) is some([_, value])
    and (value == 0 or 6 <= value.count_ones() <= most)
}

test "a state that can't get away from blank memory never outgrows its weight" {
  asked = parse.problem_from("width 8\nstate A = 1")
  needed = Demands.of(vary.with_tolerances(asked, _ => 1))
  var repairer = Repairer(needed, [1])
  repairer.blank_weights[0] = max_weight - 1
  repairer.stall_near_blank(needed, 0)
  expect repairer.blank_weights[0] == max_weight / 2
}
