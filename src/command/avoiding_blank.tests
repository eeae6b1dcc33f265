// How the constants are chosen to stay off blank memory, and to reach their margins from it.
import server/scenarios { run_command }
import /src/parse
import /src/plain
import ./printed { expect_safe_table, printed_rules, printed_values }
import ./tool { expect_report, with_tool }

test "wiped or erased memory doesn't approve an image" with scenarios {
  transition = each("", "clear UNVERIFIED -> APPROVED")
  input = "width 32\nstate UNVERIFIED\nstate APPROVED\napart * * 12\n{transition}"
  with_tool(() => {
    ran = run_command("--read 0 --read 0xFFFFFFFF", input: input)
    expect ran.stdout.ends_with("  0x00000000  reject\n  0xFFFFFFFF  reject\n")
    expect_safe_table(parse.problem_from(input), ran.stdout)
    expect run_command("--read 0 --read 0xFFFFFFFF", input: input) == ran
  })
}

test "if only one blank value can be avoided, it's all zeros" with scenarios {
  input = """
    width 4
    state OLD = 0x7
    state UNVERIFIED
    state APPROVED
    apart UNVERIFIED APPROVED 3
    apart OLD APPROVED 3
    clear UNVERIFIED -> APPROVED
    """
  expected = """
    Constants
      state OLD        = 0x7  # shipped
      state UNVERIFIED = 0xF
      state APPROVED   = 0x8

    Weakest pairs (3 of 3)
      UNVERIFIED  APPROVED    3 bits apart  3 required  0 to spare
      OLD         UNVERIFIED  1 bit apart   1 required  0 to spare
      OLD         APPROVED    4 bits apart  3 required  1 to spare

    Damaged values
      exactly        0x7  read as OLD
      exactly        0xF  read as UNVERIFIED
      exactly        0x8  read as APPROVED
      anything else       reject

    Cautions
      blank memory holds 0x0, which is only 1 bit from APPROVED
      blank memory holds 0xF, which is only 1 bit from OLD
      blank memory holds 0xF, which is read as UNVERIFIED

    """
  expect_report("", input, expected)
}

test "a blank value that had to be chosen is pointed out" with scenarios {
  input = """
    width 4
    state UNVERIFIED
    state APPROVED
    apart * * 4
    clear UNVERIFIED -> APPROVED
    """
  expected = """
    Constants
      state UNVERIFIED = 0xF
      state APPROVED   = 0x0

    Weakest pairs (1 of 1)
      UNVERIFIED  APPROVED  4 bits apart  4 required  0 to spare

    Damaged values
      exactly        0xF  read as UNVERIFIED
      exactly        0x0  read as APPROVED
      anything else       reject

    Cautions
      blank memory holds 0x0, which is read as APPROVED
      blank memory holds 0xF, which is read as UNVERIFIED

    """
  expect_report("", input, expected)
}

test "a state that can't reach its margin still avoids blank memory" with scenarios {
  input = """
    width 8
    state OPEN = 0xDA
    state OTHER = 0x9A
    state DONE
    apart OPEN DONE 4
    apart OTHER DONE 4
    clear OPEN -> DONE
    """
  expected = """
    Constants
      state OPEN  = 0xDA  # shipped
      state OTHER = 0x9A  # shipped
      state DONE  = 0x40

    Weakest pairs (3 of 3)
      OPEN   DONE   4 bits apart  4 required  0 to spare
      OPEN   OTHER  1 bit apart   1 required  0 to spare
      OTHER  DONE   5 bits apart  4 required  1 to spare

    Damaged values
      exactly        0xDA  read as OPEN
      exactly        0x9A  read as OTHER
      exactly        0x40  read as DONE
      anything else        reject

    Cautions
      blank memory holds 0x00, which is only 1 bit from DONE
      blank memory holds 0xFF, which is only 3 bits from OPEN

    Values that you asked about
      0x00  reject

    """
  expect_report("--read 0x0", input, expected)
}

test "blank values aren't chosen just because margins can't be reached" with scenarios {
  input = "width 8\nstate A\nstate B\napart * * 4\ntolerate * 2"
  asked = parse.problem_from(input)
  with_tool(() => {
    ran = run_command("", input: input)
    expect printed_values(asked, ran.stdout).map(value => plain.flips(value, 0)) == [4, 4]
    expect_safe_table(asked, ran.stdout)
  })
}

test "chosen states reach their margins from a state that shipped as zero" with scenarios {
  input = """
    width 6
    state IDLE = 0x00
    state FACTORY = 0x2D
    state OLD = 0x34
    state UNVERIFIED
    state APPROVED
    apart UNVERIFIED APPROVED 2
    apart APPROVED FACTORY 5
    apart APPROVED OLD 3
    apart UNVERIFIED FACTORY 3
    apart UNVERIFIED OLD 5
    clear UNVERIFIED -> APPROVED
    """
  expected = """
    Constants
      state IDLE       = 0x00  # shipped
      state FACTORY    = 0x2D  # shipped
      state OLD        = 0x34  # shipped
      state UNVERIFIED = 0x1B
      state APPROVED   = 0x12

    Weakest pairs (2 of 10)
      OLD  UNVERIFIED  5 bits apart  5 required  0 to spare
      OLD  APPROVED    3 bits apart  3 required  0 to spare

    Damaged values
      exactly        0x00  read as IDLE
      exactly        0x2D  read as FACTORY
      exactly        0x34  read as OLD
      exactly        0x1B  read as UNVERIFIED
      exactly        0x12  read as APPROVED
      anything else        reject

    Cautions
      blank memory holds 0x3F, which is only 2 bits from FACTORY

    """
  expect_report("--pairs 2", input, expected)
}

test "naming a blank state doesn't let fewer flips approve a chosen constant" with scenarios {
  (width, gap, flips) = each((32, 12, 10), (16, 8, 4))
  (zeros, ones) = ("0x" + "0".repeat(width / 4), "0x" + "F".repeat(width / 4))
  idle = each("", "state IDLE = 0", "state IDLE = 0\ntolerate IDLE 3")
  erased = each("", "state ERASED = {ones}")
  input = """
    width {width}
    state UNVERIFIED
    state APPROVED
    {idle}
    {erased}
    apart UNVERIFIED APPROVED {gap}
    clear UNVERIFIED -> APPROVED
    """
  with_tool(() => {
    output = run_command("", input: input).stdout
    expect printed_rules(output)[..2].map(rule => rule.flips) == [0, 0]
    expect output.ends_with("""
      Cautions
        blank memory holds {zeros}, which is only {flips} bits from APPROVED
        blank memory holds {ones}, which is only {flips} bits from UNVERIFIED

      """)
  })
}
