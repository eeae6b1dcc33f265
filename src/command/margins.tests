// How a state's margin from blank memory limits its tolerance, and when it gets a caution.
import random
import server/scenarios { run_command }
import /src/generate
import /src/plain
import /src/vary
import ./printed { expect_safe_table, printed_rules }
import ./tool { expect_refusal, expect_report, input_for, three_shipped, with_tool }

test "shipped states keep their margins from blank memory when they're read" with scenarios {
  input = """
    width 32
    state UNVERIFIED = 0x9E20A7E1
    state APPROVED = 0x61DF581E
    apart * * 12
    """
  expected = """
    Constants
      state UNVERIFIED = 0x9E20A7E1  # shipped
      state APPROVED   = 0x61DF581E  # shipped

    Weakest pairs (1 of 1)
      UNVERIFIED  APPROVED  32 bits apart  12 required  20 to spare

    Damaged values
      within 3 bits of  0x9E20A7E1  read as UNVERIFIED
      within 3 bits of  0x61DF581E  read as APPROVED
      anything else                 reject

    Values that you asked about
      0x00000000  reject
      0xFFFFFFFF  reject
      0x61DF5819  read as APPROVED, with 3 bits flipped
      0x61DF5811  reject

    """
  expect_report("--read 0x0 --read 0xFFFFFFFF --read 0x61DF5819 --read 0x61DF5811", input, expected)
}

test "a state that's alone has a margin of 1" with scenarios {
  input = """
    width 8
    state ONLY = 0x03
    """
  expected = """
    Constants
      state ONLY = 0x03  # shipped

    Damaged values
      within 1 bit of  0x03  read as ONLY
      anything else          reject

    Values that you asked about
      0x00  reject
      0x01  read as ONLY, with 1 bit flipped

    """
  expect_report("--read 0x0 --read 0x1", input, expected)
}

test "a margin is the smallest gap that a line gives, even if that's 1" with scenarios {
  input = """
    width 16
    state A = 0x001F
    state B = 0x1F00
    state C = 0xE0E0
    state D = 0x6663
    apart A B 4
    apart B C 1
    apart C D 5
    """
  expected = """
    Constants
      state A = 0x001F  # shipped
      state B = 0x1F00  # shipped
      state C = 0xE0E0  # shipped
      state D = 0x6663  # shipped

    Weakest pairs (2 of 6)
      C  D  6 bits apart   5 required  1 to spare
      A  B  10 bits apart  4 required  6 to spare

    Damaged values
      within 1 bit of   0x001F  read as A
      within 4 bits of  0x1F00  read as B
      within 1 bit of   0xE0E0  read as C
      within 1 bit of   0x6663  read as D
      anything else             reject

    Values that you asked about
      0x000F  read as A, with 1 bit flipped
      0x0007  reject
      0x0100  read as B, with 4 bits flipped

    """
  expect_report("--pairs 2 --read 0x000F --read 0x0007 --read 0x0100", input, expected)
}

test "a state that no `apart` line covers leaves the others their margins" with scenarios {
  input = """
    width 16
    state UNVERIFIED = 0xFBFC
    state APPROVED = 0x5004
    state IDLE = 0x2C3B
    apart UNVERIFIED APPROVED 8
    clear UNVERIFIED -> APPROVED
    """
  expected = """
    Constants
      state UNVERIFIED = 0xFBFC  # shipped
      state APPROVED   = 0x5004  # shipped
      state IDLE       = 0x2C3B  # shipped

    Weakest pairs (3 of 3)
      UNVERIFIED  APPROVED  10 bits apart  8 required  2 to spare
      UNVERIFIED  IDLE      11 bits apart  1 required  10 to spare
      APPROVED    IDLE      11 bits apart  1 required  10 to spare

    Damaged values
      exactly           0xFBFC  read as UNVERIFIED
      exactly           0x5004  read as APPROVED
      within 5 bits of  0x2C3B  read as IDLE
      anything else             reject

    Cautions
      blank memory holds 0x0000, which is only 3 bits from APPROVED
      blank memory holds 0xFFFF, which is only 3 bits from UNVERIFIED

    Values that you asked about
      0x0004  reject

    """
  expect_report("--read 0x0004", input, expected)
}

test "an unrelated state doesn't let fewer flips of wiped memory approve an image" with scenarios {
  idle = each("", "state IDLE")
  input = """
    width 16
    state UNVERIFIED
    state APPROVED
    {idle}
    apart UNVERIFIED APPROVED 8
    clear UNVERIFIED -> APPROVED
    """
  with_tool(() => {
    output = run_command("--read 0x0004", input: input).stdout
    expect printed_rules(output)[1].flips == 0
    expect output.contains("  blank memory holds 0x0000, which is only 4 bits from APPROVED\n")
    expect output.ends_with("  0x0004  reject\n")
  })
}

test "a state that's zero leaves the others their margins from wiped memory" with scenarios {
  input = """
    width 32
    state UNVERIFIED = 0xEECDCC85
    state APPROVED = 0x40404000
    state IDLE = 0
    apart UNVERIFIED APPROVED 12
    clear UNVERIFIED -> APPROVED
    """
  expected = """
    Constants
      state UNVERIFIED = 0xEECDCC85  # shipped
      state APPROVED   = 0x40404000  # shipped
      state IDLE       = 0x00000000  # shipped

    Weakest pairs (3 of 3)
      APPROVED    IDLE      3 bits apart   1 required   2 to spare
      UNVERIFIED  APPROVED  15 bits apart  12 required  3 to spare
      UNVERIFIED  IDLE      18 bits apart  1 required   17 to spare

    Damaged values
      within 2 bits of  0xEECDCC85  read as UNVERIFIED
      exactly           0x40404000  read as APPROVED
      within 1 bit of   0x00000000  read as IDLE
      anything else                 reject

    Cautions
      blank memory holds 0x00000000, which is only 3 bits from APPROVED

    Values that you asked about
      0x00404000  reject
      0x00000001  read as IDLE, with 1 bit flipped

    """
  expect_report("--read 0x00404000 --read 0x00000001", input, expected)
}

test "a tolerance stops at the margin from erased memory that a state holds" with scenarios {
  input = """
    width 16
    state ERASED = 0xFFFF
    state APPROVED = 0x7FE0
    state UNVERIFIED = 0x803F
    apart APPROVED UNVERIFIED 5
    """
  expected = """
    Constants
      state ERASED     = 0xFFFF  # shipped
      state APPROVED   = 0x7FE0  # shipped
      state UNVERIFIED = 0x803F  # shipped

    Damaged values
      within 2 bits of  0xFFFF  read as ERASED
      within 1 bit of   0x7FE0  read as APPROVED
      within 2 bits of  0x803F  read as UNVERIFIED
      anything else             reject

    Values that you asked about
      0x7FE1  read as APPROVED, with 1 bit flipped
      0x7FE3  reject

    """
  expect_report("--pairs 0 --read 0x7FE1 --read 0x7FE3", input, expected)
}

test "an `apart` line to a state that holds a blank value already keeps the margin" with scenarios {
  input = """
    width 16
    state ERASED = 0xFFFF
    state IDLE = 0x0003
    state APPROVED = 0x7F00
    apart * * 3
    apart APPROVED * 5
    """
  expected = """
    Constants
      state ERASED   = 0xFFFF  # shipped
      state IDLE     = 0x0003  # shipped
      state APPROVED = 0x7F00  # shipped

    Weakest pairs (3 of 3)
      ERASED  APPROVED  9 bits apart   5 required  4 to spare
      IDLE    APPROVED  9 bits apart   5 required  4 to spare
      ERASED  IDLE      14 bits apart  3 required  11 to spare

    Damaged values
      within 4 bits of  0xFFFF  read as ERASED
      exactly           0x0003  read as IDLE
      within 2 bits of  0x7F00  read as APPROVED
      anything else             reject

    Cautions
      blank memory holds 0x0000, which is only 2 bits from IDLE

    Values that you asked about
      0x0000  reject
      0xFFFE  read as ERASED, with 1 bit flipped

    """
  expect_report("--read 0x0 --read 0xFFFE", input, expected)
}

test "an `apart` line to the state that's zero only stands in for its own pair's margin"
    with scenarios {
  input = """
    width 16
    state IDLE = 0
    state UNVERIFIED = 0xF800
    state APPROVED = 0x001F
    apart UNVERIFIED APPROVED 6
    apart IDLE APPROVED 2
    """
  expected = """
    Constants
      state IDLE       = 0x0000  # shipped
      state UNVERIFIED = 0xF800  # shipped
      state APPROVED   = 0x001F  # shipped

    Damaged values
      within 2 bits of  0x0000  read as IDLE
      exactly           0xF800  read as UNVERIFIED
      within 2 bits of  0x001F  read as APPROVED
      anything else             reject

    Cautions
      blank memory holds 0x0000, which is only 5 bits from UNVERIFIED

    """
  expect_report("--pairs 0", input, expected)
}

test "the printed table keeps the margins from blank values that unrelated states hold" (seed: u64)
    with scenarios {
  var rng = random.new(seed)
  others = generate.uniform_problem(rng.between(12, 64), rng.between(2, 4), rng.between(2, 6))
  held = plain.blanks(others).filter(_ => rng.chance(0.7))
  asked = vary.away_from(others, held, (_, _) => 0)
  with_tool(() => {
    // With no time to widen them, the constants stay wherever the search first put them.
    ran = run_command("--time 0s", input: input_for(asked))
    expect ran.exit_code == 0
    expect_safe_table(asked, ran.stdout)
  })
}

test "a constant that's corrected into its margin gets a caution, and isn't refused"
    with scenarios {
  input = """
    width 16
    state A = 0x000F
    state B = 0xFF00
    apart * * 4
    tolerate A 1
    """
  expected = """
    Constants
      state A = 0x000F  # shipped
      state B = 0xFF00  # shipped

    Weakest pairs (1 of 1)
      A  B  12 bits apart  4 required  8 to spare

    Damaged values
      within 1 bit of   0x000F  read as A
      within 4 bits of  0xFF00  read as B
      anything else             reject

    Cautions
      blank memory holds 0x0000, which is only 3 bits from being read as A

    Values that you asked about
      0x0007  read as A, with 1 bit flipped
      0x0003  reject

    """
  expect_report("--read 0x0007 --read 0x0003", input, expected)
}

test "a state that's within its margin of blank memory keeps its given tolerance, and its caution"
    with scenarios {
  input = "{three_shipped}\nstate IDLE = 0x0003\ntolerate IDLE 1"
  with_tool(() => {
    expect run_command("--read 0 --read 1", input: input).stdout.ends_with("""
      Cautions
        blank memory holds 0x0000, which is only 1 bit from being read as IDLE

      Values that you asked about
        0x0000  reject
        0x0001  read as IDLE, with 1 bit flipped

      """)
  })
}

test "a given tolerance that reaches into the margin from a held blank value gets a caution"
    with scenarios {
  input = """
    width 16
    state IDLE = 0
    state UNVERIFIED = 0xFF00
    state APPROVED = 0x0007
    apart UNVERIFIED APPROVED 6
    tolerate APPROVED 2
    """
  expected = """
    Constants
      state IDLE       = 0x0000  # shipped
      state UNVERIFIED = 0xFF00  # shipped
      state APPROVED   = 0x0007  # shipped

    Weakest pairs (1 of 3)
      IDLE  APPROVED  3 bits apart  1 required  2 to spare

    Damaged values
      exactly           0x0000  read as IDLE
      within 2 bits of  0xFF00  read as UNVERIFIED
      within 2 bits of  0x0007  read as APPROVED
      anything else             reject

    Cautions
      blank memory holds 0x0000, which is only 1 bit from being read as APPROVED

    Values that you asked about
      0x0001  read as APPROVED, with 2 bits flipped

    """
  expect_report("--pairs 1 --read 0x0001", input, expected)
}

test "a caution leaves out the flips that firmware corrects" with scenarios {
  input = """
    width 16
    state UNVERIFIED = 0xF7F5
    state APPROVED = 0x5004
    apart * * 8
    tolerate * 2
    tolerate UNVERIFIED 0
    """
  expected = """
    Constants
      state UNVERIFIED = 0xF7F5  # shipped
      state APPROVED   = 0x5004  # shipped

    Weakest pairs (1 of 1)
      UNVERIFIED  APPROVED  10 bits apart  8 required  2 to spare

    Damaged values
      exactly           0xF7F5  read as UNVERIFIED
      within 2 bits of  0x5004  read as APPROVED
      anything else             reject

    Cautions
      blank memory holds 0x0000, which is only 1 bit from being read as APPROVED
      blank memory holds 0xFFFF, which is only 3 bits from UNVERIFIED

    Values that you asked about
      0x0004  read as APPROVED, with 2 bits flipped

    """
  expect_report("--read 0x0004", input, expected)
}

test "a constant's caution counts down to blank memory, with no refusal on the way" with scenarios {
  (value, caution) =
    each(("0x0003", "1 bit"), ("0x0013", "2 bits"), ("0x0033", "3 bits"), ("0x0433", ""))
  with_tool(() => {
    ran = run_command("", input: "{three_shipped}\nstate IDLE = {value}\ntolerate IDLE 1")
    expect ran.exit_code == 0
    expect ran.stdout.cut_text("\nCautions\n").1
      == if caution.is_empty() {
        none
      } else {
        "  blank memory holds 0x0000, which is only {caution} from being read as IDLE\n"
      }
  })
}

test "a constant only needs to be one bit more than its tolerance from blank memory"
    with scenarios {
  expect_refusal(
    "width 16\nstate A = 0x0001\nstate B = 0xFF00\napart * * 4\ntolerate A 1",
    1,
    "no assignment exists: A shipped 1 bit from the 0x0000 of blank memory, and needs 2 (allowing for the `tolerate` lines)",
  )
}
