// These tests run the real main on a simulated machine.
import random
import server/scenarios { CommandResult, run_command, start_command }
import ./command/printed { expect_safe_table, printed_rules, printed_values }
import ./command/tool {
  all_shipped, expect_refusal, expect_report, input_for, refusal, three_shipped, with_tool,
}
import ./generate
import ./plain

test "what's printed meets the input, and it's refused only if nothing can" (seed: u64)
    with scenarios {
  asked = generate.each_small_problem(seed)
  with_tool(() => {
    ran = run_command("", input: input_for(asked))
    if plain.solve(asked) is none {
      expect ran.exit_code == 1 and ran.stdout == ""
      expect ran.stderr.starts_with("far-apart: no assignment exists: ")
    } else {
      expect ran.exit_code == 0 and ran.stderr == ""
      expect plain.is_met(asked, printed_values(asked, ran.stdout))
      expect_safe_table(asked, ran.stdout)
    }
  })
}

test "firmware that follows the printed table keeps every required separation" (seed: u64)
    with scenarios {
  asked =
    generate.planted_problem(seed, has_guards: each(false, true), has_tolerances: each(false, true))
  with_tool(() => {
    ran = run_command("--time 0s", input: input_for(asked))
    if ran.exit_code == 3 { return }
    expect ran.exit_code == 0 and plain.is_met(asked, printed_values(asked, ran.stdout))
    expect_safe_table(asked, ran.stdout)
  })
}

test "the printed pairs have the distances of the printed constants, weakest first" (seed: u64)
    with scenarios {
  asked = generate.planted_problem(seed)
  with_tool(() => {
    ran = run_command("--time 0s --pairs 100", input: input_for(asked))
    if ran.exit_code == 3 { return }
    values = printed_values(asked, ran.stdout)
    var expected = List<(Int, Int, Text)>()
    for a, first in values {
      for b in a + 1..values.size {
        (bits, gap) = (plain.flips(first, values[b]), Int(asked.gap(a, b)))
        numbers = "{bits.with_noun("bit")} apart {gap} required {bits - gap} to spare"
        expected.push((bits - gap, -gap, "{asked.name(a)} {asked.name(b)} {numbers}"))
      }
    }

    rows = ran.stdout.lines().filter(line => line.ends_with("to spare"))
    expect rows.map(row => row.words().list().join(" ")) == expected.sorted().map(row => row.2)
  })
}

test "the printed guards have the distances of the printed constants, weakest first" (
  seed: u64,
  count: u8,
) with scenarios {
  asked = generate.planted_problem(seed, has_guards: true)
  with_tool(() => {
    ran = run_command("--time 0s --pairs {count}", input: input_for(asked))
    if ran.exit_code == 3 { return }
    values = printed_values(asked, ran.stdout)
    var expected = List<(Int, Int, Int, Text)>()
    for step in asked.guarded {
      for state, required in step.bits {
        if required == 0 { continue }
        bits = plain.clearance(values[state], values[step.from], values[step.to])
        names = "{asked.name(step.from)} -> {asked.name(step.to)} {asked.name(state)}"
        numbers = "{bits.with_noun("bit")} apart {required} required {bits - required} to spare"
        expected.push((bits - required, -Int(required), expected.size, "{names} {numbers}"))
      }
    }

    rows = ran.stdout.lines().filter(line => line.contains("->") and line.ends_with("to spare"))
    expect rows.map(row => row.words().list().join(" "))
      == expected.sorted().first_items(count).map(row => row.3)
    title = "\nWeakest guards ({rows.size} of {expected.size})\n"
    expect ran.stdout.contains(title) == not rows.is_empty()
  })
}

const uneven = """
  width 8
  state A = 0x00
  state B = 0x07
  state C = 0xF9
  state D = 0x06
  apart A C 4
  apart B C 1
  """

test "each state has its own tolerance, and one with no bit to spare has to match" with scenarios {
  with_tool(() => {
    expect run_command("", input: uneven).stdout.contains("""
      Damaged values
        exactly          0x00  read as A
        exactly          0x07  read as B
        within 1 bit of  0xF9  read as C
        exactly          0x06  read as D
        anything else          reject

      """)
  })
}

test "--read agrees with the printed table on every value" with scenarios {
  input = each(
    uneven,
    all_shipped,
    "{uneven}\ntolerate C 0",
    "{all_shipped}\ntolerate * 0\ntolerate OK 2",
  )
  asked = parse.problem_from(input)
  with_tool(() => {
    ran = run_command(List.filled_by(256, value => "-r {value}").join(" "), input: input)
    rules = printed_rules(ran.stdout)
    verdicts = ran.stdout.lines().last_items(256)
    for value, verdict in verdicts {
      matching = rules.filter(rule => plain.flips(u64(value), rule.value) <= rule.flips)
      expected = match matching {
        [] => {
          cut = asked.transitions
            .filter(
              step => plain.leftovers(rules[step.from].value, rules[step.to].value).has(u64(value))
            )
            .map(step => "{asked.name(step.from)} -> {asked.name(step.to)}")
          if cut.is_empty() {
            "reject"
          } else {
            "reject, could be an interrupted {cut.join(" or ")}"
          }
        }
        [rule] => {
          flips = plain.flips(u64(value), rule.value)
          "read as {rule.name}, with {flips.with_noun("bit")} flipped"
        }
        else => panic("a value is read as two states")
      }

      expect verdict == "  0x{value.hex(2).upper_ascii()}  {expected}"
    }
  })
}

test "a whole report" with scenarios {
  expected = """
    Constants
      state BLANK  = 0xFF  # shipped
      state LOADED = 0x0F  # shipped
      state OK     = 0x00  # shipped

    Weakest pairs (3 of 3)
      BLANK   LOADED  4 bits apart  2 required  2 to spare
      LOADED  OK      4 bits apart  2 required  2 to spare
      BLANK   OK      8 bits apart  2 required  6 to spare

    Damaged values
      within 1 bit of  0xFF  read as BLANK
      within 1 bit of  0x0F  read as LOADED
      within 1 bit of  0x00  read as OK
      anything else          reject

    """
  with_tool(() => {
    expect run_command("shipped.txt") == CommandResult { stdout: expected }
    expect run_command("-", input: all_shipped) == CommandResult { stdout: expected }
  })
}

const readme_example: [u8] = embed "../examples/update.txt"

test "the README's example is solved, with nothing to caution about" with scenarios {
  text = readme_example.utf8_lossy()
  asked = parse.problem_from(text)
  with_tool(() => {
    ran = run_command("", input: text)
    expect ran.exit_code == 0 and plain.is_met(asked, printed_values(asked, ran.stdout))
    expect not ran.stdout.contains("Cautions")
    expect_safe_table(asked, ran.stdout)
  })
}

const power_cut_example: [u8] = embed "../examples/power-cut.txt"

test "with guards, no interrupted write is near to being read as another state" with scenarios {
  text = power_cut_example.utf8_lossy()
  asked = parse.problem_from(text)
  with_tool(() => {
    ran = run_command("", input: text)
    expect ran.exit_code == 0 and ran.stderr == "" and not ran.stdout.contains("Cautions")
    expect_safe_table(asked, ran.stdout)
    rules = printed_rules(ran.stdout)
    for written in rules[1..4] {
      for rule in rules[1..].filter(rule => rule != written) {
        flips = plain.clearance(rule.value, rules[0].value, written.value) - rule.flips
        expect flips >= if rule.name == "APPROVED" { 8 } else { 4 }
      }
    }
  })
}

test "--pairs limits the list of weakest pairs" with scenarios {
  with_tool(() => {
    expect run_command("shipped.txt --pairs 1").stdout.contains(
      "\nWeakest pairs (1 of 3)\n  BLANK  LOADED  4 bits apart  2 required  2 to spare\n\n"
    )
    expect not run_command("shipped.txt --pairs 0").stdout.contains("Weakest")
  })
}

test "misreadings that the distances don't cover are pointed out" with scenarios {
  with_tool(() => {
    expect run_command(
      "",
      input: all_shipped.replace("0x00", "0x01") + "\nclear BLANK -> OK",
    ).stdout
      .ends_with("""
        Cautions
          blank memory holds 0x00, which is only 1 bit from OK
          an interrupted BLANK -> OK can leave 0x0F, which is read as LOADED

        """)
  })
}

test "--read says how each value is read" with scenarios {
  with_tool(() => {
    expect run_command("shipped.txt --read 0x0E -r 0b11").stdout.ends_with("""
      Values that you asked about
        0x0E  read as LOADED, with 1 bit flipped
        0x03  reject, could be an interrupted LOADED -> OK

      """)
    expect run_command("shipped.txt --read 0x100") == refusal(
      2,
      "--read: expected a value of 8 bits, written like 0x1F, 0b101 or 31, but found 0x100",
    )
  })
}

test "--read names each transition that could have left a rejected value" with scenarios {
  input = """
    width 12
    state ERASED = 0xFFF
    state APPROVED = 0x0F3
    state REJECTED = 0x30F
    apart * * 5
    clear ERASED -> REJECTED
    clear ERASED -> APPROVED
    clear ERASED -> REJECTED
    """
  expected = """
    Constants
      state ERASED   = 0xFFF  # shipped
      state APPROVED = 0x0F3  # shipped
      state REJECTED = 0x30F  # shipped

    Damaged values
      within 1 bit of  0xFFF  read as ERASED
      within 1 bit of  0x0F3  read as APPROVED
      within 1 bit of  0x30F  read as REJECTED
      anything else           reject

    Values that you asked about
      0x3FF  reject, could be an interrupted ERASED -> REJECTED or ERASED -> APPROVED
      0x1F7  reject, could be an interrupted ERASED -> APPROVED
      0x7FF  read as ERASED, with 1 bit flipped
      0x003  reject

    """
  expect_report("--pairs 0 --read 0x3FF --read 0x1F7 --read 0x7FF --read 0x003", input, expected)
}

test "guards are listed, and limit a state's tolerance" with scenarios {
  input = """
    width 16
    state ERASED = 0xFFFF
    state REJECTED = 0x3F03
    state APPROVED = 0xC8F8
    state ZEROED = 0x0000
    apart * * 3
    clear ERASED -> REJECTED
    clear ERASED -> APPROVED
    guard APPROVED 6 during ERASED -> REJECTED
    guard * 2
    """
  expected = """
    Constants
      state ERASED   = 0xFFFF  # shipped
      state REJECTED = 0x3F03  # shipped
      state APPROVED = 0xC8F8  # shipped
      state ZEROED   = 0x0000  # shipped

    Weakest pairs (6 of 6)
      ERASED    REJECTED  8 bits apart   3 required  5 to spare
      ERASED    APPROVED  8 bits apart   3 required  5 to spare
      REJECTED  ZEROED    8 bits apart   3 required  5 to spare
      APPROVED  ZEROED    8 bits apart   3 required  5 to spare
      REJECTED  APPROVED  14 bits apart  3 required  11 to spare
      ERASED    ZEROED    16 bits apart  3 required  13 to spare

    Weakest guards (4 of 4)
      ERASED -> REJECTED  APPROVED  7 bits apart  6 required  1 to spare
      ERASED -> APPROVED  REJECTED  7 bits apart  2 required  5 to spare
      ERASED -> REJECTED  ZEROED    8 bits apart  2 required  6 to spare
      ERASED -> APPROVED  ZEROED    8 bits apart  2 required  6 to spare

    Damaged values
      within 3 bits of  0xFFFF  read as ERASED
      within 3 bits of  0x3F03  read as REJECTED
      within 1 bit of   0xC8F8  read as APPROVED
      within 3 bits of  0x0000  read as ZEROED
      anything else             reject

    Values that you asked about
      0xC8F9  read as APPROVED, with 1 bit flipped
      0xC8FB  reject, could be an interrupted ERASED -> APPROVED
      0x3FF3  reject, could be an interrupted ERASED -> REJECTED
      0xFFF8  read as ERASED, with 3 bits flipped
      0x7F0F  read as REJECTED, with 3 bits flipped
      0x3C3C  reject

    """
  expect_report(
    "--read 0xC8F9 --read 0xC8FB --read 0x3FF3 --read 0xFFF8 --read 0x7F0F --read 0x3C3C",
    input,
    expected,
  )
}

test "a guard decides which state gets which value" with scenarios {
  input = """
    width 5
    state OPEN = 0x1D
    state CLOSED = 0x11
    state OLD = 0x09
    state APPROVED
    state SPARE
    apart APPROVED OPEN 4
    apart APPROVED CLOSED 2
    apart APPROVED OLD 4
    apart SPARE OPEN 4
    apart SPARE CLOSED 2
    apart SPARE OLD 4
    clear OPEN -> CLOSED
    guard APPROVED 3
    """
  expected = """
    Constants
      state OPEN     = 0x1D  # shipped
      state CLOSED   = 0x11  # shipped
      state OLD      = 0x09  # shipped
      state APPROVED = 0x06
      state SPARE    = 0x12

    Weakest pairs (2 of 10)
      OPEN  APPROVED  4 bits apart  4 required  0 to spare
      OPEN  SPARE     4 bits apart  4 required  0 to spare

    Weakest guards (1 of 1)
      OPEN -> CLOSED  APPROVED  3 bits apart  3 required  0 to spare

    Damaged values
      exactly        0x1D  read as OPEN
      exactly        0x11  read as CLOSED
      exactly        0x09  read as OLD
      exactly        0x06  read as APPROVED
      exactly        0x12  read as SPARE
      anything else        reject

    Cautions
      blank memory holds 0x00, which is only 2 bits from OLD
      blank memory holds 0x1F, which is only 1 bit from OPEN
      blank memory holds 0x1F, which is only 3 bits from OLD

    """
  expect_report("--pairs 2", input, expected)
}

test "states on the way aren't guarded by `*`, and keep their cautions" with scenarios {
  input = """
    width 8
    guard * 1
    state UNVERIFIED = 0xFE
    state APPROVED = 0xF2
    state INSTALLED = 0xC2
    state REVOKED = 0x02
    state FACTORY = 0x3D
    clear UNVERIFIED -> APPROVED -> INSTALLED -> REVOKED
    clear UNVERIFIED -> REVOKED
    guard FACTORY 2 during UNVERIFIED -> REVOKED
    """
  expected = """
    Constants
      state UNVERIFIED = 0xFE  # shipped
      state APPROVED   = 0xF2  # shipped
      state INSTALLED  = 0xC2  # shipped
      state REVOKED    = 0x02  # shipped
      state FACTORY    = 0x3D  # shipped

    Weakest pairs (3 of 10)
      UNVERIFIED  APPROVED   2 bits apart  1 required  1 to spare
      APPROVED    INSTALLED  2 bits apart  1 required  1 to spare
      INSTALLED   REVOKED    2 bits apart  1 required  1 to spare

    Weakest guards (3 of 10)
      UNVERIFIED -> REVOKED   FACTORY     2 bits apart  2 required  0 to spare
      UNVERIFIED -> APPROVED  INSTALLED   2 bits apart  1 required  1 to spare
      APPROVED -> INSTALLED   UNVERIFIED  2 bits apart  1 required  1 to spare

    Damaged values
      exactly        0xFE  read as UNVERIFIED
      exactly        0xF2  read as APPROVED
      exactly        0xC2  read as INSTALLED
      exactly        0x02  read as REVOKED
      exactly        0x3D  read as FACTORY
      anything else        reject

    Cautions
      an interrupted UNVERIFIED -> REVOKED can leave 0xF2, which is read as APPROVED
      an interrupted UNVERIFIED -> REVOKED can leave 0xC2, which is read as INSTALLED

    Values that you asked about
      0xFA  reject, could be an interrupted UNVERIFIED -> APPROVED or UNVERIFIED -> REVOKED
      0x82  reject, could be an interrupted INSTALLED -> REVOKED or UNVERIFIED -> REVOKED

    """
  expect_report("--pairs 3 --read 0xFA --read 0x82", input, expected)
}

test "a guard whose `clear` line was forgotten gets a caution" with scenarios {
  input = """
    width 16
    state ERASED = 0xFFFF
    state UNVERIFIED = 0x0FF0
    state APPROVED = 0x3FF3
    guard APPROVED 4
    """
  expected = """
    Constants
      state ERASED     = 0xFFFF  # shipped
      state UNVERIFIED = 0x0FF0  # shipped
      state APPROVED   = 0x3FF3  # shipped

    Damaged values
      within 1 bit of  0xFFFF  read as ERASED
      within 1 bit of  0x0FF0  read as UNVERIFIED
      within 1 bit of  0x3FF3  read as APPROVED
      anything else            reject

    Cautions
      the guard on line 5 covers nothing

    """
  expect_report("--pairs 0", input, expected)
}

test "a guard that's outranked covers something, and one that skips every state doesn't"
    with scenarios {
  input = """
    # Åsa’s board … rev 2
    width 8
    guard C 2
    state A = 0xFE
    state B = 0xF2
    state C = 0x02

    clear A -> B -> C
    clear A -> C
    guard * 1 during A -> C
    guard * 1
    guard C 1
    """
  expected = """
    Constants
      state A = 0xFE  # shipped
      state B = 0xF2  # shipped
      state C = 0x02  # shipped

    Weakest pairs (1 of 3)
      A  B  2 bits apart  1 required  1 to spare

    Weakest guards (1 of 2)
      B -> C  A  2 bits apart  1 required  1 to spare

    Damaged values
      exactly        0xFE  read as A
      exactly        0xF2  read as B
      exactly        0x02  read as C
      anything else        reject

    Cautions
      an interrupted A -> C can leave 0xF2, which is read as B
      the guard on line 10 covers nothing

    """
  expect_report("--pairs 1", input, expected)
}

test "each guard line either guards something by itself, or gets a caution" (seed: u64)
    with scenarios {
  var rng = random.new(seed), steps = List<(Int, Int)>()
  size = rng.between(2, 4)
  var others = List.filled_by(size, state => "state S{state}") + ["width 32", "", "# guard * 1"]
  for to in 1..size {
    for from in 0..to {
      if rng.chance(0.5) { continue }
      steps.push((from, to))
      others.push("clear S{from} -> S{to}")
    }
  }

  var lines = copy others
  for _ in 0..rng.between(1, 5) {
    state = rng.below(size)
    (name, bits) = (if rng.chance(0.5) { "*" } else { "S{state}" }, rng.between(1, 2))
    during = rng.choice(
      steps.filter(((from, to)) => name == "*" or (state != from and state != to))
    ).map(((from, to)) => " during S{from} -> S{to}")
    lines.push("guard {name} {bits}{if rng.chance(0.5) { during else "" } else { "" }}")
  }

  rng.shuffle(edit lines)
  var expected = List<Text>()
  for at, line in lines {
    if line.starts_with("guard")
        and parse.problem_from((others + [line]).join("\n")).guarded.is_empty() {
      expected.push("  the guard on line {at + 1} covers nothing")
    }
  }

  with_tool(() => {
    ran = run_command("--time 0s", input: lines.join("\n"))
    if ran.stderr.contains("is on the way") { return }
    expect ran.exit_code == 0
    expect ran.stdout.lines().last_items(expected.size).join("\n") == expected.join("\n")
    expect ran.stdout.count("covers nothing") == expected.size
  })
}

table Impossible | lines: Str                                  | reason: Str {
  cycle          | "clear A -> B -> A"                         | "A and B would each have to be cleared to the other"
  chain          | "clear A -> B -> C\napart * * 3"            | "going from A to C has to clear 6 bits, and the word has 5"
  close          | "state D = 1\nstate E = 3\napart D E 2"     | "D and E shipped 1 bit apart, and need 2"
  set            | "state D = 1\nstate E = 6\nclear D -> E"    | "D and E have shipped, and going from one to the other sets 0x06"
  many           | "state D\napart * * 4"                      | "the word has no room for 4 states that are 4 bits apart"
  crowded        | "state D\napart A * 4\napart B C 3"         | "the word is too narrow for all the distances among A, B, C"
  stranded       | "state D = 0x0F\nclear B -> D\napart B D 2" | "the shipped values leave no value for B"
  search         | "state D\nclear A -> B\nclear C -> D\napart A B 5\napart C D 5" | "the search ran to its end, and ruled out every choice"
}

test "an impossible problem comes with its reason" with scenarios {
  example = each(Impossible.all)
  with_tool(() => {
    expect run_command("", input: "width 5\nstate A\nstate B\nstate C\n{example.lines}")
      == refusal(1, "no assignment exists: {example.reason}")
  })
}

test "a state that's on the way can't be guarded by name" with scenarios {
  input = """
    width 32
    state UNVERIFIED
    state APPROVED
    state REVOKED
    clear UNVERIFIED -> APPROVED -> REVOKED
    clear UNVERIFIED -> REVOKED
    guard APPROVED 1
    """
  expect_refusal(
    input,
    1,
    "no assignment exists: APPROVED is on the way, so an interrupted UNVERIFIED -> REVOKED can always leave its exact value",
  )
}

test "guards apply to shipped states" with scenarios {
  input = """
    width 16
    state ERASED = 0xFFFF
    state REJECTED = 0x3F03
    state APPROVED = 0xC8F8
    clear ERASED -> REJECTED
    guard APPROVED 8
    """
  expect_refusal(
    input,
    1,
    "no assignment exists: APPROVED and both ends of ERASED -> REJECTED have shipped, and an interruption can leave a value 7 bits from it, where the guard needs 8",
  )
}

test "guards may not fit in the word" with scenarios {
  input = """
    width 5
    state ERASED
    state APPROVED
    state REJECTED
    clear ERASED -> APPROVED
    clear ERASED -> REJECTED
    guard * 3
    """
  expect_refusal(
    input,
    1,
    "no assignment exists: the search ran to its end, and ruled out every choice",
  )
}

test "a guard is for one listed step" with scenarios {
  input = """
    width 32
    state A
    state B
    state C
    state D
    clear A -> B -> C
    guard D 2 during A -> C
    """
  expect_refusal(input, 2, "line 7: A -> C isn't a step of any `clear` line")
}

test "the report describes a decoder that corrects 1 bit" with scenarios {
  input = """
    width 16
    state ERASED = 0xFFFF
    state UNVERIFIED = 0x5AA5
    state APPROVED = 0xC33C
    apart * * 4
    tolerate * 1
    """
  expected = """
    Constants
      state ERASED     = 0xFFFF  # shipped
      state UNVERIFIED = 0x5AA5  # shipped
      state APPROVED   = 0xC33C  # shipped

    Weakest pairs (3 of 3)
      ERASED      UNVERIFIED  8 bits apart  4 required  4 to spare
      ERASED      APPROVED    8 bits apart  4 required  4 to spare
      UNVERIFIED  APPROVED    8 bits apart  4 required  4 to spare

    Damaged values
      within 1 bit of  0xFFFF  read as ERASED
      within 1 bit of  0x5AA5  read as UNVERIFIED
      within 1 bit of  0xC33C  read as APPROVED
      anything else            reject

    Values that you asked about
      0xC33F  reject
      0xC33D  read as APPROVED, with 1 bit flipped

    """
  expect_report("--read 0xC33F --read 0xC33D", input, expected)
}

test "a line that names a state outranks `*`, whichever number is larger" with scenarios {
  input = """
    tolerate APPROVED 0
    tolerate * 2
    width 16
    state ERASED = 0xFFFF
    state UNVERIFIED = 0x5AA5
    state APPROVED = 0xC33C
    apart * * 4
    tolerate ERASED 3
    tolerate APPROVED 0
    """
  expected = """
    Constants
      state ERASED     = 0xFFFF  # shipped
      state UNVERIFIED = 0x5AA5  # shipped
      state APPROVED   = 0xC33C  # shipped

    Damaged values
      within 3 bits of  0xFFFF  read as ERASED
      within 2 bits of  0x5AA5  read as UNVERIFIED
      exactly           0xC33C  read as APPROVED
      anything else             reject

    Values that you asked about
      0xC33C  read as APPROVED, with 0 bits flipped
      0xC33D  reject
      0x5AA6  read as UNVERIFIED, with 2 bits flipped
      0x5AA2  reject
      0xFFF8  read as ERASED, with 3 bits flipped

    """
  expect_report(
    "--pairs 0 --read 0xC33C --read 0xC33D --read 0x5AA6 --read 0x5AA2 --read 0xFFF8",
    input,
    expected,
  )
}

test "states that no `tolerate` line covers keep their usual tolerances" with scenarios {
  input = """
    width 16
    state ERASED = 0xFFFF
    state UNVERIFIED = 0x5AA5
    state APPROVED = 0xDB34
    apart * * 2
    clear ERASED -> UNVERIFIED
    tolerate APPROVED 1
    """
  expected = """
    Constants
      state ERASED     = 0xFFFF  # shipped
      state UNVERIFIED = 0x5AA5  # shipped
      state APPROVED   = 0xDB34  # shipped

    Weakest pairs (3 of 3)
      UNVERIFIED  APPROVED    5 bits apart  2 required  3 to spare
      ERASED      APPROVED    7 bits apart  2 required  5 to spare
      ERASED      UNVERIFIED  8 bits apart  2 required  6 to spare

    Damaged values
      within 3 bits of  0xFFFF  read as ERASED
      within 2 bits of  0x5AA5  read as UNVERIFIED
      within 1 bit of   0xDB34  read as APPROVED
      anything else             reject

    Values that you asked about
      0xDBB5  reject, could be an interrupted ERASED -> UNVERIFIED
      0xDBB4  read as APPROVED, with 1 bit flipped

    """
  expect_report("--read 0xDBB5 --read 0xDBB4", input, expected)
}

test "a tolerance doesn't change what pairs and guards are said to require" with scenarios {
  input = """
    width 16
    state ERASED = 0xFFFF
    state UNVERIFIED = 0x5AA5
    state APPROVED = 0xC33C
    apart * * 4
    clear ERASED -> UNVERIFIED
    guard APPROVED 2
    tolerate APPROVED 1
    """
  expected = """
    Constants
      state ERASED     = 0xFFFF  # shipped
      state UNVERIFIED = 0x5AA5  # shipped
      state APPROVED   = 0xC33C  # shipped

    Weakest pairs (1 of 3)
      ERASED  UNVERIFIED  8 bits apart  4 required  4 to spare

    Weakest guards (1 of 1)
      ERASED -> UNVERIFIED  APPROVED  4 bits apart  2 required  2 to spare

    Damaged values
      within 3 bits of  0xFFFF  read as ERASED
      within 3 bits of  0x5AA5  read as UNVERIFIED
      within 1 bit of   0xC33C  read as APPROVED
      anything else             reject

    Values that you asked about
      0xC33F  reject

    """
  expect_report("--pairs 1 --read 0xC33F", input, expected)
}

test "a faulty `tolerate` line is bad input" with scenarios {
  (lines, message) = each(
    ("tolerate APPROVED 8", "line 6: expected a number of bits from 0 to 7, but found 8"),
    (
      "tolerate APPROVED 1\ntolerate * 2\ntolerate APPROVED 2",
      "line 8: APPROVED is already said to tolerate 1 bit",
    ),
    ("tolerate REVOKED 1", "line 6: no state is named REVOKED"),
  )
  expect_refusal("{three_shipped}\n{lines}", 2, message)
}

test "constants are chosen for the firmware's tolerance" with scenarios {
  input = three_shipped.replace(" = 0x5AA5", "").replace(" = 0xC33C", "") + "\ntolerate * 1"
  with_tool(() => {
    ran = run_command("", input: input)
    expect ran.exit_code == 0 and ran.stderr == "" and not ran.stdout.contains("Cautions")
    expect printed_rules(ran.stdout).map(rule => rule.flips) == [1, 1, 1]
    expect_safe_table(parse.problem_from(input), ran.stdout)
  })
}

test "an interrupted transition is cautioned about just if the firmware would misread it"
    with scenarios {
  // The transition can leave 0xDBB5, which is 2 bits from APPROVED.
  flips = each(0..3)
  input = three_shipped.replace("0xC33C", "0xDB34").replace("* * 4", "* * 2")
    + "\nclear ERASED -> UNVERIFIED\ntolerate APPROVED {flips}"
  with_tool(() => {
    output = run_command("--read 0xDBB5", input: input).stdout
    expect output.contains("can leave 0xDBB5, which is read as APPROVED") == (flips == 2)
    expect output.contains("  0xDBB5  read as APPROVED") == (flips == 2)
  })
}

table Unsafe | lines: Str                             | reason: Str {
  overlap    | "tolerate * 4"                         | "ERASED and UNVERIFIED shipped 8 bits apart, and need 9"
  gap        | "tolerate ERASED 5"                    | "ERASED and UNVERIFIED shipped 8 bits apart, and need 9"
  guard      | "clear ERASED -> UNVERIFIED\nguard APPROVED 3\ntolerate APPROVED 2" | "APPROVED and both ends of ERASED -> UNVERIFIED have shipped, and an interruption can leave a value 4 bits from it, where the guard needs 5"
  blank      | "state IDLE = 0x0001\ntolerate IDLE 1" | "IDLE shipped 1 bit from the 0x0000 of blank memory, and needs 2"
  wide_pair  | "state IDLE\napart IDLE ERASED 15\ntolerate IDLE 2" | "IDLE and ERASED have to be 17 bits apart, and the word has 16"
  wide_guard | "state IDLE\nclear ERASED -> APPROVED\nguard IDLE 16\ntolerate IDLE 1" | "IDLE has to be 17 bits from an interrupted ERASED -> APPROVED, and the word has 16"
}

test "a tolerance that would let a word pass for the wrong state is never printed" with scenarios {
  example = each(Unsafe.all)
  expect_refusal(
    "{three_shipped}\n{example.lines}",
    1,
    "no assignment exists: {example.reason} (allowing for the `tolerate` lines)",
  )
}

test "running out of time has its own message and exit code" with scenarios {
  with_tool(() => {
    expect run_command("--time 0s", input: input_for(generate.uniform_problem(10, 40, 4)))
      == refusal(
        3,
        "undecided: the search ran out of time after 0s. An assignment may still exist, so try a longer --time",
      )
  })
}

test "constants that are found in time are printed, with a note if widening was cut short"
    with scenarios {
  asked = generate.uniform_problem(32, 4, 2)
  with_tool(() => {
    ran = run_command("--time 0s", input: input_for(asked))
    expect ran.exit_code == 0 and plain.is_met(asked, printed_values(asked, ran.stdout))
    expect ran.stderr == "far-apart: {stopped_widening}\n"
  })
}

test "bad input exits with 2" with scenarios {
  with_tool(() => {
    expect run_command("x") == refusal(2, "\"x\": no such file or folder")
    expect run_command("", input: "width 8\nstate A\nstate A")
      == refusal(2, "line 3: A is listed twice")
    expect run_command("--time soon").exit_code == 2
  })
}

test "a requirement that follows U+2028 in a comment isn't ignored" with scenarios {
  expect_refusal(
    "width 16\nstate A = 0x0FF0\nstate B = 0x0FF1 # shipped\u{2028}apart A B 8\n",
    2,
    "line 3: a comment ends in U+2028, and not LF or CR LF",
  )
}

test "lost output exits with 4" with scenarios {
  with_tool(() => {
    process = start_command("shipped.txt")
    process.close_output()
    expect process.wait_for_exit(1m) == 4
  })
}

test "--help lists the options" with scenarios {
  with_tool(() => {
    ran = run_command("--help")
    expect ran.exit_code == 0 and ran.stderr == ""
    expect ran.stdout.starts_with("usage: far-apart [options] [FILE]\nChooses bit patterns")
    expect ran.stdout.ends_with("(can be repeated)\n  -h, --help\n")
  })
}

test "lost help exits with 4" with scenarios {
  with_tool(() => {
    process = start_command(each("--help", "-h"))
    process.close_output()
    expect process.wait_for_exit(1m) == 4
  })
}

test "a cycle of three transitions is impossible" with scenarios {
  expect_refusal(
    "width 4\nstate A\nstate B\nstate C\nclear A -> B -> C\nclear C -> A\n",
    1,
    "no assignment exists: B and C would each have to be cleared to the other",
  )
}

test "a chain can't clear more bits than the word has" with scenarios {
  expect_refusal(
    "width 5\nstate OPEN\nstate TRIAL\nstate DONE\napart * * 3\nclear OPEN -> TRIAL -> DONE\n",
    1,
    "no assignment exists: going from OPEN to DONE has to clear 6 bits, and the word has 5",
  )
}

test "a transition between shipped values can't set a bit" with scenarios {
  expect_refusal(
    "width 8\nstate OPEN = 0xF0\nstate DONE = 0x31\nclear OPEN -> DONE\n",
    1,
    "no assignment exists: OPEN and DONE have shipped, and going from one to the other sets 0x01",
  )
}

test "a value to read that doesn't fit the word is bad input" with scenarios {
  with_tool(() => {
    ran = run_command("--read 0x100", input: "width 8\nstate A = 0x0F\nstate B = 0xF0\n")
    expect ran == refusal(
      2,
      "--read: expected a value of 8 bits, written like 0x1F, 0b101 or 31, but found 0x100",
    )
  })
}

test "a value that C would read as octal is bad input" with scenarios {
  expect_refusal(
    "width 8\nstate A = 0x0F\nstate B = 017\n",
    2,
    "line 3: expected a value of 8 bits, written like 0x1F, 0b101 or 31, but found 017",
  )
}

test "a file from Windows is read, with values in each notation" with scenarios {
  input = """
    width 16
    state ERASED = 65535
    state UNVERIFIED = 0b0101_1010_1010_0101 # rev 1
    state APPROVED = 0xC3_3C
    apart * * 4

    """
  expected = """
    Constants
      state ERASED     = 0xFFFF  # shipped
      state UNVERIFIED = 0x5AA5  # shipped
      state APPROVED   = 0xC33C  # shipped

    Weakest pairs (3 of 3)
      ERASED      UNVERIFIED  8 bits apart  4 required  4 to spare
      ERASED      APPROVED    8 bits apart  4 required  4 to spare
      UNVERIFIED  APPROVED    8 bits apart  4 required  4 to spare

    Damaged values
      within 3 bits of  0xFFFF  read as ERASED
      within 3 bits of  0x5AA5  read as UNVERIFIED
      within 3 bits of  0xC33C  read as APPROVED
      anything else             reject

    Values that you asked about
      0xC33D  read as APPROVED, with 1 bit flipped

    """
  with_tool(() => {
    scenarios.write_file("states.txt", input.replace("\n", "\r\n"))
    expect run_command("states.txt --read 0xC33D") == CommandResult { stdout: expected }
  })
}

// Engineers rerun their files before they ship, so a change to the searches mustn't move these.
test "a life cycle always gets the very same constants" with scenarios {
  input = """
    width 32
    state ERASED = 0xFFFFFFFF
    state IDLE = 0
    state UNVERIFIED
    state APPROVED
    state REJECTED
    state FACTORY
    apart UNVERIFIED APPROVED 10
    apart REJECTED APPROVED 8
    apart FACTORY * 6
    clear ERASED -> UNVERIFIED -> APPROVED
    clear UNVERIFIED -> REJECTED
    guard APPROVED 4
    tolerate * 1
    """
  expected = """
    Constants
      state ERASED     = 0xFFFFFFFF  # shipped
      state IDLE       = 0x00000000  # shipped
      state UNVERIFIED = 0x3FDB37BB
      state APPROVED   = 0x305030B0
      state REJECTED   = 0x0F8B070B
      state FACTORY    = 0xE524CD65

    Weakest pairs (3 of 15)
      UNVERIFIED  APPROVED    14 bits apart  10 required  4 to spare
      ERASED      UNVERIFIED  9 bits apart   1 required   8 to spare
      IDLE        APPROVED    9 bits apart   1 required   8 to spare

    Weakest guards (2 of 2)
      ERASED -> UNVERIFIED    APPROVED  14 bits apart  4 required  10 to spare
      UNVERIFIED -> REJECTED  APPROVED  14 bits apart  4 required  10 to spare

    Damaged values
      within 1 bit of  0xFFFFFFFF  read as ERASED
      within 1 bit of  0x00000000  read as IDLE
      within 1 bit of  0x3FDB37BB  read as UNVERIFIED
      within 1 bit of  0x305030B0  read as APPROVED
      within 1 bit of  0x0F8B070B  read as REJECTED
      within 1 bit of  0xE524CD65  read as FACTORY
      anything else                reject

    """
  expect_report("--pairs 3", input, expected)
}

test "a tight code beside a blank state always gets the very same constants" with scenarios {
  input = """
    width 8
    state IDLE = 0
    state A
    state B
    state C
    state D
    state E
    state F
    apart A B 4
    apart A C 4
    apart A D 4
    apart A E 4
    apart A F 4
    apart B C 4
    apart B D 4
    apart B E 4
    apart B F 4
    apart C D 4
    apart C E 4
    apart C F 4
    apart D E 4
    apart D F 4
    apart E F 4
    """
  expected = """
    Constants
      state IDLE = 0x00  # shipped
      state A    = 0x8B
      state B    = 0x35
      state C    = 0x66
      state D    = 0xF0
      state E    = 0x5A
      state F    = 0x9C

    Weakest pairs (2 of 21)
      A  E  4 bits apart  4 required  0 to spare
      A  F  4 bits apart  4 required  0 to spare

    Damaged values
      within 1 bit of  0x00  read as IDLE
      exactly          0x8B  read as A
      exactly          0x35  read as B
      exactly          0x66  read as C
      exactly          0xF0  read as D
      exactly          0x5A  read as E
      exactly          0x9C  read as F
      anything else          reject

    """
  expect_report("--pairs 2", input, expected)
}
