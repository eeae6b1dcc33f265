import ./generate
import ./parse
import ./plain
import ./vary

fn obstacle_to(width: Int, size: Int, gap: Int) -> Obstacle? {
  find_obstacle(Demands.of(generate.uniform_problem(width, size, gap)))
}

test "no obstacle is found in a problem that the plain search solves" {
  set_time_limit(120s)
  for seed in 0..5000 {
    asked = generate.small_problem(seed)
    needed = Demands.of(asked) catch _ { continue }
    if find_obstacle(needed) is some(found) { expect (found, plain.solve(asked)) == (found, none) }
  }
}

// Each of these codes exists, and is exactly as large as one of the bounds allows.
test "the largest codes are allowed, and one more state isn't" {
  (width, gap, most) = each(
    (1, 1, 2),
    (8, 1, 256),
    (7, 3, 16),
    (8, 4, 16),
    (31, 16, 32),
    (32, 17, 12),
    (32, 18, 8),
    (64, 33, 22),
    (64, 64, 2),
  )
  expect obstacle_to(width, most, gap) is none
  expect obstacle_to(width, most + 1, gap) is not none
}

test "a crowded group is found among easy states" {
  asked = parse.problem_from("""
    width 32
    state A
    state EASY
    state B
    state C
    apart A B 22
    apart B C 22
    apart A C 21
    """)
  expect find_obstacle(Demands.of(asked)) == :crowded([0, 2, 3])
}

test "a state that's shut out by shipped values is named" {
  asked = parse.problem_from("""
    width 32
    state BLANK = 0xFFFFFFFF
    state DONE = 0x00FFFFFF
    state OTHER
    state WRITING
    clear WRITING -> DONE
    apart * * 5
    """)
  expect find_obstacle(Demands.of(asked)) == :stranded(3)
}

fn obstacle_to_correcting(value: Str) -> Obstacle? {
  asked = parse.problem_from("width 16\nstate A = {value}\nstate B\napart A B 4")
  find_obstacle(Demands.of(vary.with_tolerances(asked, state => 1 - state)))
}

test "a shipped state that blank memory would be corrected to is named" {
  expect obstacle_to_correcting("0x0001") == :shipped_near_blank(0, 0, 1, 2)
  expect obstacle_to_correcting("0x7FFF") == :shipped_near_blank(0, 0xffff, 1, 2)
  value = each("0x0000", "0x0003", "0x0007", "0x000F", "0x001F", "0x0FFF", "0xFFFF")
  expect obstacle_to_correcting(value) is none
}
