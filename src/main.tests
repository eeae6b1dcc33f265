// These tests run the real main on a simulated machine.
import server/scenarios { CommandResult, run_command, start_command }
import ./command/printed { expect_safe_table, printed_rules, printed_values }
import ./command/tool { all_shipped, expect_refusal, expect_report, input_for, refusal, with_tool }
import ./generate
import ./plain

test "what's printed meets the input, and it's refused only if nothing can" (seed: u64)
    with scenarios {
  asked = generate.each_small_problem(seed)
  with_tool(() => {
    ran = run_command("", input: input_for(asked))
    if plain.solve(asked) is none {
      expect ran.exit_code == 1 and ran.stdout == ""
      expect ran.stderr.starts_with("far-apart: no assignment exists: ")
    } else {
      expect ran.exit_code == 0 and ran.stderr == ""
      expect plain.is_met(asked, printed_values(asked, ran.stdout))
      expect_safe_table(asked, ran.stdout)
    }
  })
}

test "firmware that follows the printed table keeps every required separation" (seed: u64)
    with scenarios {
  asked =
    generate.planted_problem(seed, has_guards: each(false, true), has_tolerances: each(false, true))
  with_tool(() => {
    ran = run_command("--time 0s", input: input_for(asked))
    if ran.exit_code == 3 { return }
    expect ran.exit_code == 0 and plain.is_met(asked, printed_values(asked, ran.stdout))
    expect_safe_table(asked, ran.stdout)
  })
}

test "the printed pairs have the distances of the printed constants, weakest first" (seed: u64)
    with scenarios {
  asked = generate.planted_problem(seed)
  with_tool(() => {
    ran = run_command("--time 0s --pairs 100", input: input_for(asked))
    if ran.exit_code == 3 { return }
    values = printed_values(asked, ran.stdout)
    var expected = List<(Int, Int, Text)>()
    for a, first in values {
      for b in a + 1..values.size {
        (bits, gap) = (plain.flips(first, values[b]), Int(asked.gap(a, b)))
        numbers = "{bits.with_noun("bit")} apart {gap} required {bits - gap} to spare"
        expected.push((bits - gap, -gap, "{asked.name(a)} {asked.name(b)} {numbers}"))
      }
    }

    rows = ran.stdout.lines().filter(line => line.ends_with("to spare"))
    expect rows.map(row => row.words().list().join(" ")) == expected.sorted().map(row => row.2)
  })
}

const uneven = """
  width 8
  state A = 0x00
  state B = 0x07
  state C = 0xF9
  state D = 0x06
  apart A C 4
  apart B C 1
  """

test "each state has its own tolerance, and one with no bit to spare has to match" with scenarios {
  with_tool(() => {
    expect run_command("", input: uneven).stdout.contains("""
      Damaged values
        exactly          0x00  read as A
        exactly          0x07  read as B
        within 1 bit of  0xF9  read as C
        exactly          0x06  read as D
        anything else          reject

      """)
  })
}

test "--read agrees with the printed table on every value" with scenarios {
  input = each(
    uneven,
    all_shipped,
    "{uneven}\ntolerate C 0",
    "{all_shipped}\ntolerate * 0\ntolerate OK 2",
  )
  asked = parse.problem_from(input)
  with_tool(() => {
    ran = run_command(List.filled_by(256, value => "-r {value}").join(" "), input: input)
    rules = printed_rules(ran.stdout)
    verdicts = ran.stdout.lines().last_items(256)
    for value, verdict in verdicts {
      matching = rules.filter(rule => plain.flips(u64(value), rule.value) <= rule.flips)
      expected = match matching {
        [] => {
          cut = asked.transitions
            .filter(
              step => plain.leftovers(rules[step.from].value, rules[step.to].value).has(u64(value))
            )
            .map(step => "{asked.name(step.from)} -> {asked.name(step.to)}")
          if cut.is_empty() {
            "reject"
          } else {
            "reject, could be an interrupted {cut.join(" or ")}"
          }
        }
        [rule] => {
          flips = plain.flips(u64(value), rule.value)
          "read as {rule.name}, with {flips.with_noun("bit")} flipped"
        }
        else => panic("a value is read as two states")
      }

      expect verdict == "  0x{value.hex(2).upper_ascii()}  {expected}"
    }
  })
}

test "a whole report" with scenarios {
  expected = """
    Constants
      state BLANK  = 0xFF  # shipped
      state LOADED = 0x0F  # shipped
      state OK     = 0x00  # shipped

    Weakest pairs (3 of 3)
      BLANK   LOADED  4 bits apart  2 required  2 to spare
      LOADED  OK      4 bits apart  2 required  2 to spare
      BLANK   OK      8 bits apart  2 required  6 to spare

    Damaged values
      within 1 bit of  0xFF  read as BLANK
      within 1 bit of  0x0F  read as LOADED
      within 1 bit of  0x00  read as OK
      anything else          reject

    """
  with_tool(() => {
    expect run_command("shipped.txt") == CommandResult { stdout: expected }
    expect run_command("-", input: all_shipped) == CommandResult { stdout: expected }
  })
}

const readme_example: [u8] = embed "../examples/update.txt"

test "the README's example is solved, with nothing to caution about" with scenarios {
  text = readme_example.utf8_lossy()
  asked = parse.problem_from(text)
  with_tool(() => {
    ran = run_command("", input: text)
    expect ran.exit_code == 0 and plain.is_met(asked, printed_values(asked, ran.stdout))
    expect not ran.stdout.contains("Cautions")
    expect_safe_table(asked, ran.stdout)
  })
}

test "--pairs limits the list of weakest pairs" with scenarios {
  with_tool(() => {
    expect run_command("shipped.txt --pairs 1").stdout.contains(
      "\nWeakest pairs (1 of 3)\n  BLANK  LOADED  4 bits apart  2 required  2 to spare\n\n"
    )
    expect not run_command("shipped.txt --pairs 0").stdout.contains("Weakest")
  })
}

test "--read says how each value is read" with scenarios {
  with_tool(() => {
    expect run_command("shipped.txt --read 0x0E -r 0b11").stdout.ends_with("""
      Values that you asked about
        0x0E  read as LOADED, with 1 bit flipped
        0x03  reject, could be an interrupted LOADED -> OK

      """)
    expect run_command("shipped.txt --read 0x100") == refusal(
      2,
      "--read: expected a value of 8 bits, written like 0x1F, 0b101 or 31, but found 0x100",
    )
  })
}

test "--read names each transition that could have left a rejected value" with scenarios {
  input = """
    width 12
    state ERASED = 0xFFF
    state APPROVED = 0x0F3
    state REJECTED = 0x30F
    apart * * 5
    clear ERASED -> REJECTED
    clear ERASED -> APPROVED
    clear ERASED -> REJECTED
    """
  expected = """
    Constants
      state ERASED   = 0xFFF  # shipped
      state APPROVED = 0x0F3  # shipped
      state REJECTED = 0x30F  # shipped

    Damaged values
      within 1 bit of  0xFFF  read as ERASED
      within 1 bit of  0x0F3  read as APPROVED
      within 1 bit of  0x30F  read as REJECTED
      anything else           reject

    Values that you asked about
      0x3FF  reject, could be an interrupted ERASED -> REJECTED or ERASED -> APPROVED
      0x1F7  reject, could be an interrupted ERASED -> APPROVED
      0x7FF  read as ERASED, with 1 bit flipped
      0x003  reject

    """
  expect_report("--pairs 0 --read 0x3FF --read 0x1F7 --read 0x7FF --read 0x003", input, expected)
}

table Impossible | lines: Str                                  | reason: Str {
  cycle          | "clear A -> B -> A"                         | "A and B would each have to be cleared to the other"
  chain          | "clear A -> B -> C\napart * * 3"            | "going from A to C has to clear 6 bits, and the word has 5"
  close          | "state D = 1\nstate E = 3\napart D E 2"     | "D and E shipped 1 bit apart, and need 2"
  set            | "state D = 1\nstate E = 6\nclear D -> E"    | "D and E have shipped, and going from one to the other sets 0x06"
  many           | "state D\napart * * 4"                      | "the word has no room for 4 states that are 4 bits apart"
  crowded        | "state D\napart A * 4\napart B C 3"         | "the word is too narrow for all the distances among A, B, C"
  stranded       | "state D = 0x0F\nclear B -> D\napart B D 2" | "the shipped values leave no value for B"
  search         | "state D\nclear A -> B\nclear C -> D\napart A B 5\napart C D 5" | "the search ran to its end, and ruled out every choice"
}

test "an impossible problem comes with its reason" with scenarios {
  example = each(Impossible.all)
  with_tool(() => {
    expect run_command("", input: "width 5\nstate A\nstate B\nstate C\n{example.lines}")
      == refusal(1, "no assignment exists: {example.reason}")
  })
}

test "running out of time has its own message and exit code" with scenarios {
  with_tool(() => {
    expect run_command("--time 0s", input: input_for(generate.uniform_problem(10, 40, 4)))
      == refusal(
        3,
        "undecided: the search ran out of time after 0s. An assignment may still exist, so try a longer --time",
      )
  })
}

test "constants that are found in time are printed, with a note if widening was cut short"
    with scenarios {
  asked = generate.uniform_problem(32, 4, 2)
  with_tool(() => {
    ran = run_command("--time 0s", input: input_for(asked))
    expect ran.exit_code == 0 and plain.is_met(asked, printed_values(asked, ran.stdout))
    expect ran.stderr == "far-apart: {stopped_widening}\n"
  })
}

test "bad input exits with 2" with scenarios {
  with_tool(() => {
    expect run_command("x") == refusal(2, "\"x\": no such file or folder")
    expect run_command("", input: "width 8\nstate A\nstate A")
      == refusal(2, "line 3: A is listed twice")
    expect run_command("--time soon").exit_code == 2
  })
}

test "a requirement that follows U+2028 in a comment isn't ignored" with scenarios {
  expect_refusal(
    "width 16\nstate A = 0x0FF0\nstate B = 0x0FF1 # shipped\u{2028}apart A B 8\n",
    2,
    "line 3: a comment ends in U+2028, and not LF or CR LF",
  )
}

test "lost output exits with 4" with scenarios {
  with_tool(() => {
    process = start_command("shipped.txt")
    process.close_output()
    expect process.wait_for_exit(1m) == 4
  })
}

test "--help lists the options" with scenarios {
  with_tool(() => {
    ran = run_command("--help")
    expect ran.exit_code == 0 and ran.stderr == ""
    expect ran.stdout.starts_with("usage: far-apart [options] [FILE]\nChooses bit patterns")
    expect ran.stdout.ends_with("(can be repeated)\n  -h, --help\n")
  })
}

test "lost help exits with 4" with scenarios {
  with_tool(() => {
    process = start_command(each("--help", "-h"))
    process.close_output()
    expect process.wait_for_exit(1m) == 4
  })
}

test "a cycle of three transitions is impossible" with scenarios {
  expect_refusal(
    "width 4\nstate A\nstate B\nstate C\nclear A -> B -> C\nclear C -> A\n",
    1,
    "no assignment exists: B and C would each have to be cleared to the other",
  )
}

test "a chain can't clear more bits than the word has" with scenarios {
  expect_refusal(
    "width 5\nstate OPEN\nstate TRIAL\nstate DONE\napart * * 3\nclear OPEN -> TRIAL -> DONE\n",
    1,
    "no assignment exists: going from OPEN to DONE has to clear 6 bits, and the word has 5",
  )
}

test "a transition between shipped values can't set a bit" with scenarios {
  expect_refusal(
    "width 8\nstate OPEN = 0xF0\nstate DONE = 0x31\nclear OPEN -> DONE\n",
    1,
    "no assignment exists: OPEN and DONE have shipped, and going from one to the other sets 0x01",
  )
}

test "a value to read that doesn't fit the word is bad input" with scenarios {
  with_tool(() => {
    ran = run_command("--read 0x100", input: "width 8\nstate A = 0x0F\nstate B = 0xF0\n")
    expect ran == refusal(
      2,
      "--read: expected a value of 8 bits, written like 0x1F, 0b101 or 31, but found 0x100",
    )
  })
}

test "a value that C would read as octal is bad input" with scenarios {
  expect_refusal(
    "width 8\nstate A = 0x0F\nstate B = 017\n",
    2,
    "line 3: expected a value of 8 bits, written like 0x1F, 0b101 or 31, but found 017",
  )
}

test "a file from Windows is read, with values in each notation" with scenarios {
  input = """
    width 16
    state ERASED = 65535
    state UNVERIFIED = 0b0101_1010_1010_0101 # rev 1
    state APPROVED = 0xC3_3C
    apart * * 4

    """
  expected = """
    Constants
      state ERASED     = 0xFFFF  # shipped
      state UNVERIFIED = 0x5AA5  # shipped
      state APPROVED   = 0xC33C  # shipped

    Weakest pairs (3 of 3)
      ERASED      UNVERIFIED  8 bits apart  4 required  4 to spare
      ERASED      APPROVED    8 bits apart  4 required  4 to spare
      UNVERIFIED  APPROVED    8 bits apart  4 required  4 to spare

    Damaged values
      within 3 bits of  0xFFFF  read as ERASED
      within 3 bits of  0x5AA5  read as UNVERIFIED
      within 3 bits of  0xC33C  read as APPROVED
      anything else             reject

    Values that you asked about
      0xC33D  read as APPROVED, with 1 bit flipped

    """
  with_tool(() => {
    scenarios.write_file("states.txt", input.replace("\n", "\r\n"))
    expect run_command("states.txt --read 0xC33D") == CommandResult { stdout: expected }
  })
}

// Engineers rerun their files before they ship, so a change to the searches mustn't move these.
test "a life cycle always gets the very same constants" with scenarios {
  input = """
    width 32
    state ERASED = 0xFFFFFFFF
    state IDLE = 0
    state UNVERIFIED
    state APPROVED
    state REJECTED
    state FACTORY
    apart UNVERIFIED APPROVED 10
    apart REJECTED APPROVED 8
    apart FACTORY * 6
    clear ERASED -> UNVERIFIED -> APPROVED
    clear UNVERIFIED -> REJECTED
    guard APPROVED 4
    tolerate * 1
    """
  expected = """
    Constants
      state ERASED     = 0xFFFFFFFF  # shipped
      state IDLE       = 0x00000000  # shipped
      state UNVERIFIED = 0x3FDB37BB
      state APPROVED   = 0x305030B0
      state REJECTED   = 0x0F8B070B
      state FACTORY    = 0xE524CD65

    Weakest pairs (3 of 15)
      UNVERIFIED  APPROVED    14 bits apart  10 required  4 to spare
      ERASED      UNVERIFIED  9 bits apart   1 required   8 to spare
      IDLE        APPROVED    9 bits apart   1 required   8 to spare

    Weakest guards (2 of 2)
      ERASED -> UNVERIFIED    APPROVED  14 bits apart  4 required  10 to spare
      UNVERIFIED -> REJECTED  APPROVED  14 bits apart  4 required  10 to spare

    Damaged values
      within 1 bit of  0xFFFFFFFF  read as ERASED
      within 1 bit of  0x00000000  read as IDLE
      within 1 bit of  0x3FDB37BB  read as UNVERIFIED
      within 1 bit of  0x305030B0  read as APPROVED
      within 1 bit of  0x0F8B070B  read as REJECTED
      within 1 bit of  0xE524CD65  read as FACTORY
      anything else                reject

    """
  expect_report("--pairs 3", input, expected)
}

test "a tight code beside a blank state always gets the very same constants" with scenarios {
  input = """
    width 8
    state IDLE = 0
    state A
    state B
    state C
    state D
    state E
    state F
    apart A B 4
    apart A C 4
    apart A D 4
    apart A E 4
    apart A F 4
    apart B C 4
    apart B D 4
    apart B E 4
    apart B F 4
    apart C D 4
    apart C E 4
    apart C F 4
    apart D E 4
    apart D F 4
    apart E F 4
    """
  expected = """
    Constants
      state IDLE = 0x00  # shipped
      state A    = 0x8B
      state B    = 0x35
      state C    = 0x66
      state D    = 0xF0
      state E    = 0x5A
      state F    = 0x9C

    Weakest pairs (2 of 21)
      A  E  4 bits apart  4 required  0 to spare
      A  F  4 bits apart  4 required  0 to spare

    Damaged values
      within 1 bit of  0x00  read as IDLE
      exactly          0x8B  read as A
      exactly          0x35  read as B
      exactly          0x66  read as C
      exactly          0xF0  read as D
      exactly          0x5A  read as E
      exactly          0x9C  read as F
      anything else          reject

    """
  expect_report("--pairs 2", input, expected)
}
