// Interrupted transitions, and the `guard` lines that keep them from being read as a state.
import random
import server/scenarios { run_command }
import /src/generate
import /src/parse
import /src/plain
import ./printed { expect_safe_table, printed_rules, printed_values }
import ./tool { all_shipped, expect_refusal, expect_report, input_for, with_tool }

test "misreadings that the distances don't cover are pointed out" with scenarios {
  with_tool(() => {
    expect run_command(
      "",
      input: all_shipped.replace("0x00", "0x01") + "\nclear BLANK -> OK",
    ).stdout
      .ends_with("""
        Cautions
          blank memory holds 0x00, which is only 1 bit from OK
          an interrupted BLANK -> OK can leave 0x0F, which is read as LOADED

        """)
  })
}

test "guards are listed, and limit a state's tolerance" with scenarios {
  input = """
    width 16
    state ERASED = 0xFFFF
    state REJECTED = 0x3F03
    state APPROVED = 0xC8F8
    state ZEROED = 0x0000
    apart * * 3
    clear ERASED -> REJECTED
    clear ERASED -> APPROVED
    guard APPROVED 6 during ERASED -> REJECTED
    guard * 2
    """
  expected = """
    Constants
      state ERASED   = 0xFFFF  # shipped
      state REJECTED = 0x3F03  # shipped
      state APPROVED = 0xC8F8  # shipped
      state ZEROED   = 0x0000  # shipped

    Weakest pairs (6 of 6)
      ERASED    REJECTED  8 bits apart   3 required  5 to spare
      ERASED    APPROVED  8 bits apart   3 required  5 to spare
      REJECTED  ZEROED    8 bits apart   3 required  5 to spare
      APPROVED  ZEROED    8 bits apart   3 required  5 to spare
      REJECTED  APPROVED  14 bits apart  3 required  11 to spare
      ERASED    ZEROED    16 bits apart  3 required  13 to spare

    Weakest guards (4 of 4)
      ERASED -> REJECTED  APPROVED  7 bits apart  6 required  1 to spare
      ERASED -> APPROVED  REJECTED  7 bits apart  2 required  5 to spare
      ERASED -> REJECTED  ZEROED    8 bits apart  2 required  6 to spare
      ERASED -> APPROVED  ZEROED    8 bits apart  2 required  6 to spare

    Damaged values
      within 3 bits of  0xFFFF  read as ERASED
      within 3 bits of  0x3F03  read as REJECTED
      within 1 bit of   0xC8F8  read as APPROVED
      within 3 bits of  0x0000  read as ZEROED
      anything else             reject

    Values that you asked about
      0xC8F9  read as APPROVED, with 1 bit flipped
      0xC8FB  reject, could be an interrupted ERASED -> APPROVED
      0x3FF3  reject, could be an interrupted ERASED -> REJECTED
      0xFFF8  read as ERASED, with 3 bits flipped
      0x7F0F  read as REJECTED, with 3 bits flipped
      0x3C3C  reject

    """
  expect_report(
    "--read 0xC8F9 --read 0xC8FB --read 0x3FF3 --read 0xFFF8 --read 0x7F0F --read 0x3C3C",
    input,
    expected,
  )
}

test "the printed guards have the distances of the printed constants, weakest first" (
  seed: u64,
  count: u8,
) with scenarios {
  asked = generate.planted_problem(seed, has_guards: true)
  with_tool(() => {
    ran = run_command("--time 0s --pairs {count}", input: input_for(asked))
    if ran.exit_code == 3 { return }
    values = printed_values(asked, ran.stdout)
    var expected = List<(Int, Int, Int, Text)>()
    for step in asked.guarded {
      for state, required in step.bits {
        if required == 0 { continue }
        bits = plain.clearance(values[state], values[step.from], values[step.to])
        names = "{asked.name(step.from)} -> {asked.name(step.to)} {asked.name(state)}"
        numbers = "{bits.with_noun("bit")} apart {required} required {bits - required} to spare"
        expected.push((bits - required, -Int(required), expected.size, "{names} {numbers}"))
      }
    }

    rows = ran.stdout.lines().filter(line => line.contains("->") and line.ends_with("to spare"))
    expect rows.map(row => row.words().list().join(" "))
      == expected.sorted().first_items(count).map(row => row.3)
    title = "\nWeakest guards ({rows.size} of {expected.size})\n"
    expect ran.stdout.contains(title) == not rows.is_empty()
  })
}

test "a guard decides which state gets which value" with scenarios {
  input = """
    width 5
    state OPEN = 0x1D
    state CLOSED = 0x11
    state OLD = 0x09
    state APPROVED
    state SPARE
    apart APPROVED OPEN 4
    apart APPROVED CLOSED 2
    apart APPROVED OLD 4
    apart SPARE OPEN 4
    apart SPARE CLOSED 2
    apart SPARE OLD 4
    clear OPEN -> CLOSED
    guard APPROVED 3
    """
  expected = """
    Constants
      state OPEN     = 0x1D  # shipped
      state CLOSED   = 0x11  # shipped
      state OLD      = 0x09  # shipped
      state APPROVED = 0x06
      state SPARE    = 0x12

    Weakest pairs (2 of 10)
      OPEN  APPROVED  4 bits apart  4 required  0 to spare
      OPEN  SPARE     4 bits apart  4 required  0 to spare

    Weakest guards (1 of 1)
      OPEN -> CLOSED  APPROVED  3 bits apart  3 required  0 to spare

    Damaged values
      exactly        0x1D  read as OPEN
      exactly        0x11  read as CLOSED
      exactly        0x09  read as OLD
      exactly        0x06  read as APPROVED
      exactly        0x12  read as SPARE
      anything else        reject

    Cautions
      blank memory holds 0x00, which is only 2 bits from OLD
      blank memory holds 0x1F, which is only 1 bit from OPEN
      blank memory holds 0x1F, which is only 3 bits from OLD

    """
  expect_report("--pairs 2", input, expected)
}

const power_cut_example: [u8] = embed "../../examples/power-cut.txt"

test "with guards, no interrupted write is near to being read as another state" with scenarios {
  text = power_cut_example.utf8_lossy()
  asked = parse.problem_from(text)
  with_tool(() => {
    ran = run_command("", input: text)
    expect ran.exit_code == 0 and ran.stderr == "" and not ran.stdout.contains("Cautions")
    expect_safe_table(asked, ran.stdout)
    rules = printed_rules(ran.stdout)
    for written in rules[1..4] {
      for rule in rules[1..].filter(rule => rule != written) {
        flips = plain.clearance(rule.value, rules[0].value, written.value) - rule.flips
        expect flips >= if rule.name == "APPROVED" { 8 } else { 4 }
      }
    }
  })
}

test "states on the way aren't guarded by `*`, and keep their cautions" with scenarios {
  input = """
    width 8
    guard * 1
    state UNVERIFIED = 0xFE
    state APPROVED = 0xF2
    state INSTALLED = 0xC2
    state REVOKED = 0x02
    state FACTORY = 0x3D
    clear UNVERIFIED -> APPROVED -> INSTALLED -> REVOKED
    clear UNVERIFIED -> REVOKED
    guard FACTORY 2 during UNVERIFIED -> REVOKED
    """
  expected = """
    Constants
      state UNVERIFIED = 0xFE  # shipped
      state APPROVED   = 0xF2  # shipped
      state INSTALLED  = 0xC2  # shipped
      state REVOKED    = 0x02  # shipped
      state FACTORY    = 0x3D  # shipped

    Weakest pairs (3 of 10)
      UNVERIFIED  APPROVED   2 bits apart  1 required  1 to spare
      APPROVED    INSTALLED  2 bits apart  1 required  1 to spare
      INSTALLED   REVOKED    2 bits apart  1 required  1 to spare

    Weakest guards (3 of 10)
      UNVERIFIED -> REVOKED   FACTORY     2 bits apart  2 required  0 to spare
      UNVERIFIED -> APPROVED  INSTALLED   2 bits apart  1 required  1 to spare
      APPROVED -> INSTALLED   UNVERIFIED  2 bits apart  1 required  1 to spare

    Damaged values
      exactly        0xFE  read as UNVERIFIED
      exactly        0xF2  read as APPROVED
      exactly        0xC2  read as INSTALLED
      exactly        0x02  read as REVOKED
      exactly        0x3D  read as FACTORY
      anything else        reject

    Cautions
      an interrupted UNVERIFIED -> REVOKED can leave 0xF2, which is read as APPROVED
      an interrupted UNVERIFIED -> REVOKED can leave 0xC2, which is read as INSTALLED

    Values that you asked about
      0xFA  reject, could be an interrupted UNVERIFIED -> APPROVED or UNVERIFIED -> REVOKED
      0x82  reject, could be an interrupted INSTALLED -> REVOKED or UNVERIFIED -> REVOKED

    """
  expect_report("--pairs 3 --read 0xFA --read 0x82", input, expected)
}

test "a guard whose `clear` line was forgotten gets a caution" with scenarios {
  input = """
    width 16
    state ERASED = 0xFFFF
    state UNVERIFIED = 0x0FF0
    state APPROVED = 0x3FF3
    guard APPROVED 4
    """
  expected = """
    Constants
      state ERASED     = 0xFFFF  # shipped
      state UNVERIFIED = 0x0FF0  # shipped
      state APPROVED   = 0x3FF3  # shipped

    Damaged values
      within 1 bit of  0xFFFF  read as ERASED
      within 1 bit of  0x0FF0  read as UNVERIFIED
      within 1 bit of  0x3FF3  read as APPROVED
      anything else            reject

    Cautions
      the guard on line 5 covers nothing

    """
  expect_report("--pairs 0", input, expected)
}

test "a guard that's outranked covers something, and one that skips every state doesn't"
    with scenarios {
  input = """
    # Åsa’s board … rev 2
    width 8
    guard C 2
    state A = 0xFE
    state B = 0xF2
    state C = 0x02

    clear A -> B -> C
    clear A -> C
    guard * 1 during A -> C
    guard * 1
    guard C 1
    """
  expected = """
    Constants
      state A = 0xFE  # shipped
      state B = 0xF2  # shipped
      state C = 0x02  # shipped

    Weakest pairs (1 of 3)
      A  B  2 bits apart  1 required  1 to spare

    Weakest guards (1 of 2)
      B -> C  A  2 bits apart  1 required  1 to spare

    Damaged values
      exactly        0xFE  read as A
      exactly        0xF2  read as B
      exactly        0x02  read as C
      anything else        reject

    Cautions
      an interrupted A -> C can leave 0xF2, which is read as B
      the guard on line 10 covers nothing

    """
  expect_report("--pairs 1", input, expected)
}

test "each guard line either guards something by itself, or gets a caution" (seed: u64)
    with scenarios {
  var rng = random.new(seed), steps = List<(Int, Int)>()
  size = rng.between(2, 4)
  var others = List.filled_by(size, state => "state S{state}") + ["width 32", "", "# guard * 1"]
  for to in 1..size {
    for from in 0..to {
      if rng.chance(0.5) { continue }
      steps.push((from, to))
      others.push("clear S{from} -> S{to}")
    }
  }

  var lines = copy others
  for _ in 0..rng.between(1, 5) {
    state = rng.below(size)
    (name, bits) = (if rng.chance(0.5) { "*" } else { "S{state}" }, rng.between(1, 2))
    during = rng.choice(
      steps.filter(((from, to)) => name == "*" or (state != from and state != to))
    ).map(((from, to)) => " during S{from} -> S{to}")
    lines.push("guard {name} {bits}{if rng.chance(0.5) { during else "" } else { "" }}")
  }

  rng.shuffle(edit lines)
  var expected = List<Text>()
  for at, line in lines {
    if line.starts_with("guard")
        and parse.problem_from((others + [line]).join("\n")).guarded.is_empty() {
      expected.push("  the guard on line {at + 1} covers nothing")
    }
  }

  with_tool(() => {
    ran = run_command("--time 0s", input: lines.join("\n"))
    if ran.stderr.contains("is on the way") { return }
    expect ran.exit_code == 0
    expect ran.stdout.lines().last_items(expected.size).join("\n") == expected.join("\n")
    expect ran.stdout.count("covers nothing") == expected.size
  })
}

test "a state that's on the way can't be guarded by name" with scenarios {
  input = """
    width 32
    state UNVERIFIED
    state APPROVED
    state REVOKED
    clear UNVERIFIED -> APPROVED -> REVOKED
    clear UNVERIFIED -> REVOKED
    guard APPROVED 1
    """
  expect_refusal(
    input,
    1,
    "no assignment exists: APPROVED is on the way, so an interrupted UNVERIFIED -> REVOKED can always leave its exact value",
  )
}

test "guards apply to shipped states" with scenarios {
  input = """
    width 16
    state ERASED = 0xFFFF
    state REJECTED = 0x3F03
    state APPROVED = 0xC8F8
    clear ERASED -> REJECTED
    guard APPROVED 8
    """
  expect_refusal(
    input,
    1,
    "no assignment exists: APPROVED and both ends of ERASED -> REJECTED have shipped, and an interruption can leave a value 7 bits from it, where the guard needs 8",
  )
}

test "guards may not fit in the word" with scenarios {
  input = """
    width 5
    state ERASED
    state APPROVED
    state REJECTED
    clear ERASED -> APPROVED
    clear ERASED -> REJECTED
    guard * 3
    """
  expect_refusal(
    input,
    1,
    "no assignment exists: the search ran to its end, and ruled out every choice",
  )
}

test "a guard is for one listed step" with scenarios {
  input = """
    width 32
    state A
    state B
    state C
    state D
    clear A -> B -> C
    guard D 2 during A -> C
    """
  expect_refusal(input, 2, "line 7: A -> C isn't a step of any `clear` line")
}
