// `tolerate` lines. The tests of how they meet a state's margin are in margins.tests.
import server/scenarios { run_command }
import /src/parse
import ./printed { expect_safe_table, printed_rules }
import ./tool { expect_refusal, expect_report, three_shipped, with_tool }

test "the report describes a decoder that corrects 1 bit" with scenarios {
  input = """
    width 16
    state ERASED = 0xFFFF
    state UNVERIFIED = 0x5AA5
    state APPROVED = 0xC33C
    apart * * 4
    tolerate * 1
    """
  expected = """
    Constants
      state ERASED     = 0xFFFF  # shipped
      state UNVERIFIED = 0x5AA5  # shipped
      state APPROVED   = 0xC33C  # shipped

    Weakest pairs (3 of 3)
      ERASED      UNVERIFIED  8 bits apart  4 required  4 to spare
      ERASED      APPROVED    8 bits apart  4 required  4 to spare
      UNVERIFIED  APPROVED    8 bits apart  4 required  4 to spare

    Damaged values
      within 1 bit of  0xFFFF  read as ERASED
      within 1 bit of  0x5AA5  read as UNVERIFIED
      within 1 bit of  0xC33C  read as APPROVED
      anything else            reject

    Values that you asked about
      0xC33F  reject
      0xC33D  read as APPROVED, with 1 bit flipped

    """
  expect_report("--read 0xC33F --read 0xC33D", input, expected)
}

test "a line that names a state outranks `*`, whichever number is larger" with scenarios {
  input = """
    tolerate APPROVED 0
    tolerate * 2
    width 16
    state ERASED = 0xFFFF
    state UNVERIFIED = 0x5AA5
    state APPROVED = 0xC33C
    apart * * 4
    tolerate ERASED 3
    tolerate APPROVED 0
    """
  expected = """
    Constants
      state ERASED     = 0xFFFF  # shipped
      state UNVERIFIED = 0x5AA5  # shipped
      state APPROVED   = 0xC33C  # shipped

    Damaged values
      within 3 bits of  0xFFFF  read as ERASED
      within 2 bits of  0x5AA5  read as UNVERIFIED
      exactly           0xC33C  read as APPROVED
      anything else             reject

    Values that you asked about
      0xC33C  read as APPROVED, with 0 bits flipped
      0xC33D  reject
      0x5AA6  read as UNVERIFIED, with 2 bits flipped
      0x5AA2  reject
      0xFFF8  read as ERASED, with 3 bits flipped

    """
  expect_report(
    "--pairs 0 --read 0xC33C --read 0xC33D --read 0x5AA6 --read 0x5AA2 --read 0xFFF8",
    input,
    expected,
  )
}

test "states that no `tolerate` line covers keep their usual tolerances" with scenarios {
  input = """
    width 16
    state ERASED = 0xFFFF
    state UNVERIFIED = 0x5AA5
    state APPROVED = 0xDB34
    apart * * 2
    clear ERASED -> UNVERIFIED
    tolerate APPROVED 1
    """
  expected = """
    Constants
      state ERASED     = 0xFFFF  # shipped
      state UNVERIFIED = 0x5AA5  # shipped
      state APPROVED   = 0xDB34  # shipped

    Weakest pairs (3 of 3)
      UNVERIFIED  APPROVED    5 bits apart  2 required  3 to spare
      ERASED      APPROVED    7 bits apart  2 required  5 to spare
      ERASED      UNVERIFIED  8 bits apart  2 required  6 to spare

    Damaged values
      within 3 bits of  0xFFFF  read as ERASED
      within 2 bits of  0x5AA5  read as UNVERIFIED
      within 1 bit of   0xDB34  read as APPROVED
      anything else             reject

    Values that you asked about
      0xDBB5  reject, could be an interrupted ERASED -> UNVERIFIED
      0xDBB4  read as APPROVED, with 1 bit flipped

    """
  expect_report("--read 0xDBB5 --read 0xDBB4", input, expected)
}

test "a tolerance doesn't change what pairs and guards are said to require" with scenarios {
  input = """
    width 16
    state ERASED = 0xFFFF
    state UNVERIFIED = 0x5AA5
    state APPROVED = 0xC33C
    apart * * 4
    clear ERASED -> UNVERIFIED
    guard APPROVED 2
    tolerate APPROVED 1
    """
  expected = """
    Constants
      state ERASED     = 0xFFFF  # shipped
      state UNVERIFIED = 0x5AA5  # shipped
      state APPROVED   = 0xC33C  # shipped

    Weakest pairs (1 of 3)
      ERASED  UNVERIFIED  8 bits apart  4 required  4 to spare

    Weakest guards (1 of 1)
      ERASED -> UNVERIFIED  APPROVED  4 bits apart  2 required  2 to spare

    Damaged values
      within 3 bits of  0xFFFF  read as ERASED
      within 3 bits of  0x5AA5  read as UNVERIFIED
      within 1 bit of   0xC33C  read as APPROVED
      anything else             reject

    Values that you asked about
      0xC33F  reject

    """
  expect_report("--pairs 1 --read 0xC33F", input, expected)
}

test "constants are chosen for the firmware's tolerance" with scenarios {
  input = three_shipped.replace(" = 0x5AA5", "").replace(" = 0xC33C", "") + "\ntolerate * 1"
  with_tool(() => {
    ran = run_command("", input: input)
    expect ran.exit_code == 0 and ran.stderr == "" and not ran.stdout.contains("Cautions")
    expect printed_rules(ran.stdout).map(rule => rule.flips) == [1, 1, 1]
    expect_safe_table(parse.problem_from(input), ran.stdout)
  })
}

test "an interrupted transition is cautioned about just if the firmware would misread it"
    with scenarios {
  // The transition can leave 0xDBB5, which is 2 bits from APPROVED.
  flips = each(0..3)
  input = three_shipped.replace("0xC33C", "0xDB34").replace("* * 4", "* * 2")
    + "\nclear ERASED -> UNVERIFIED\ntolerate APPROVED {flips}"
  with_tool(() => {
    output = run_command("--read 0xDBB5", input: input).stdout
    expect output.contains("can leave 0xDBB5, which is read as APPROVED") == (flips == 2)
    expect output.contains("  0xDBB5  read as APPROVED") == (flips == 2)
  })
}

table Unsafe | lines: Str                             | reason: Str {
  overlap    | "tolerate * 4"                         | "ERASED and UNVERIFIED shipped 8 bits apart, and need 9"
  gap        | "tolerate ERASED 5"                    | "ERASED and UNVERIFIED shipped 8 bits apart, and need 9"
  guard      | "clear ERASED -> UNVERIFIED\nguard APPROVED 3\ntolerate APPROVED 2" | "APPROVED and both ends of ERASED -> UNVERIFIED have shipped, and an interruption can leave a value 4 bits from it, where the guard needs 5"
  blank      | "state IDLE = 0x0001\ntolerate IDLE 1" | "IDLE shipped 1 bit from the 0x0000 of blank memory, and needs 2"
  wide_pair  | "state IDLE\napart IDLE ERASED 15\ntolerate IDLE 2" | "IDLE and ERASED have to be 17 bits apart, and the word has 16"
  wide_guard | "state IDLE\nclear ERASED -> APPROVED\nguard IDLE 16\ntolerate IDLE 1" | "IDLE has to be 17 bits from an interrupted ERASED -> APPROVED, and the word has 16"
}

test "a tolerance that would let a word pass for the wrong state is never printed" with scenarios {
  example = each(Unsafe.all)
  expect_refusal(
    "{three_shipped}\n{example.lines}",
    1,
    "no assignment exists: {example.reason} (allowing for the `tolerate` lines)",
  )
}

test "a faulty `tolerate` line is bad input" with scenarios {
  (lines, message) = each(
    ("tolerate APPROVED 8", "line 6: expected a number of bits from 0 to 7, but found 8"),
    (
      "tolerate APPROVED 1\ntolerate * 2\ntolerate APPROVED 2",
      "line 8: APPROVED is already said to tolerate 1 bit",
    ),
    ("tolerate REVOKED 1", "line 6: no state is named REVOKED"),
  )
  expect_refusal("{three_shipped}\n{lines}", 2, message)
}
