// The report's layout, its weakest pairs, its table of damaged values and the lines for `--read`.
import server/scenarios { CommandResult, run_command }
import /src/generate
import /src/parse
import /src/plain
import ./printed { expect_safe_table, printed_rules, printed_values }
import ./tool { all_shipped, expect_report, input_for, refusal, with_tool }

test "a whole report" with scenarios {
  expected = """
    Constants
      state BLANK  = 0xFF  # shipped
      state LOADED = 0x0F  # shipped
      state OK     = 0x00  # shipped

    Weakest pairs (3 of 3)
      BLANK   LOADED  4 bits apart  2 required  2 to spare
      LOADED  OK      4 bits apart  2 required  2 to spare
      BLANK   OK      8 bits apart  2 required  6 to spare

    Damaged values
      within 1 bit of  0xFF  read as BLANK
      within 1 bit of  0x0F  read as LOADED
      within 1 bit of  0x00  read as OK
      anything else          reject

    """
  with_tool(() => {
    expect run_command("shipped.txt") == CommandResult { stdout: expected }
    expect run_command("-", input: all_shipped) == CommandResult { stdout: expected }
  })
}

test "the printed pairs have the distances of the printed constants, weakest first" (seed: u64)
    with scenarios {
  asked = generate.planted_problem(seed)
  with_tool(() => {
    ran = run_command("--time 0s --pairs 100", input: input_for(asked))
    if ran.exit_code == 3 { return }
    values = printed_values(asked, ran.stdout)
    var expected = List<(Int, Int, Text)>()
    for a, first in values {
      for b in a + 1..values.size {
        (bits, gap) = (plain.flips(first, values[b]), Int(asked.gap(a, b)))
        numbers = "{bits.with_noun("bit")} apart {gap} required {bits - gap} to spare"
        expected.push((bits - gap, -gap, "{asked.name(a)} {asked.name(b)} {numbers}"))
      }
    }

    rows = ran.stdout.lines().filter(line => line.ends_with("to spare"))
    expect rows.map(row => row.words().list().join(" ")) == expected.sorted().map(row => row.2)
  })
}

test "--pairs limits the list of weakest pairs" with scenarios {
  with_tool(() => {
    expect run_command("shipped.txt --pairs 1").stdout.contains(
      "\nWeakest pairs (1 of 3)\n  BLANK  LOADED  4 bits apart  2 required  2 to spare\n\n"
    )
    expect not run_command("shipped.txt --pairs 0").stdout.contains("Weakest")
  })
}

const uneven = """
  width 8
  state A = 0x00
  state B = 0x07
  state C = 0xF9
  state D = 0x06
  apart A C 4
  apart B C 1
  """

test "each state has its own tolerance, and one with no bit to spare has to match" with scenarios {
  with_tool(() => {
    expect run_command("", input: uneven).stdout.contains("""
      Damaged values
        exactly          0x00  read as A
        exactly          0x07  read as B
        within 1 bit of  0xF9  read as C
        exactly          0x06  read as D
        anything else          reject

      """)
  })
}

test "firmware that follows the printed table keeps every required separation" (seed: u64)
    with scenarios {
  asked =
    generate.planted_problem(seed, has_guards: each(false, true), has_tolerances: each(false, true))
  with_tool(() => {
    ran = run_command("--time 0s", input: input_for(asked))
    if ran.exit_code == 3 { return }
    expect ran.exit_code == 0 and plain.is_met(asked, printed_values(asked, ran.stdout))
    expect_safe_table(asked, ran.stdout)
  })
}

test "--read says how each value is read" with scenarios {
  with_tool(() => {
    expect run_command("shipped.txt --read 0x0E -r 0b11").stdout.ends_with("""
      Values that you asked about
        0x0E  read as LOADED, with 1 bit flipped
        0x03  reject, could be an interrupted LOADED -> OK

      """)
    expect run_command("shipped.txt --read 0x100") == refusal(
      2,
      "--read: expected a value of 8 bits, written like 0x1F, 0b101 or 31, but found 0x100",
    )
  })
}

test "--read names each transition that could have left a rejected value" with scenarios {
  input = """
    width 12
    state ERASED = 0xFFF
    state APPROVED = 0x0F3
    state REJECTED = 0x30F
    apart * * 5
    clear ERASED -> REJECTED
    clear ERASED -> APPROVED
    clear ERASED -> REJECTED
    """
  expected = """
    Constants
      state ERASED   = 0xFFF  # shipped
      state APPROVED = 0x0F3  # shipped
      state REJECTED = 0x30F  # shipped

    Damaged values
      within 1 bit of  0xFFF  read as ERASED
      within 1 bit of  0x0F3  read as APPROVED
      within 1 bit of  0x30F  read as REJECTED
      anything else           reject

    Values that you asked about
      0x3FF  reject, could be an interrupted ERASED -> REJECTED or ERASED -> APPROVED
      0x1F7  reject, could be an interrupted ERASED -> APPROVED
      0x7FF  read as ERASED, with 1 bit flipped
      0x003  reject

    """
  expect_report("--pairs 0 --read 0x3FF --read 0x1F7 --read 0x7FF --read 0x003", input, expected)
}

test "--read agrees with the printed table on every value" with scenarios {
  input = each(
    uneven,
    all_shipped,
    "{uneven}\ntolerate C 0",
    "{all_shipped}\ntolerate * 0\ntolerate OK 2",
  )
  asked = parse.problem_from(input)
  with_tool(() => {
    ran = run_command(List.filled_by(256, value => "-r {value}").join(" "), input: input)
    rules = printed_rules(ran.stdout)
    verdicts = ran.stdout.lines().last_items(256)
    for value, verdict in verdicts {
      matching = rules.filter(rule => plain.flips(u64(value), rule.value) <= rule.flips)
      expected = match matching {
        [] => {
          cut = asked.transitions
            .filter(
              step => plain.leftovers(rules[step.from].value, rules[step.to].value).has(u64(value))
            )
            .map(step => "{asked.name(step.from)} -> {asked.name(step.to)}")
          if cut.is_empty() {
            "reject"
          } else {
            "reject, could be an interrupted {cut.join(" or ")}"
          }
        }
        [rule] => {
          flips = plain.flips(u64(value), rule.value)
          "read as {rule.name}, with {flips.with_noun("bit")} flipped"
        }
        else => panic("a value is read as two states")
      }

      expect verdict == "  0x{value.hex(2).upper_ascii()}  {expected}"
    }
  })
}
