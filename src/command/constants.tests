// Which constants are chosen, and the reason that's given when there are none.
import server/scenarios { run_command }
import /src/generate
import /src/parse
import /src/plain
import ./printed { expect_safe_table, printed_values }
import ./tool { expect_refusal, expect_report, input_for, refusal, with_tool }

test "what's printed meets the input, and it's refused only if nothing can" (seed: u64)
    with scenarios {
  asked = generate.each_small_problem(seed)
  with_tool(() => {
    ran = run_command("", input: input_for(asked))
    if plain.solve(asked) is none {
      expect ran.exit_code == 1 and ran.stdout == ""
      expect ran.stderr.starts_with("far-apart: no assignment exists: ")
    } else {
      expect ran.exit_code == 0 and ran.stderr == ""
      expect plain.is_met(asked, printed_values(asked, ran.stdout))
      expect_safe_table(asked, ran.stdout)
    }
  })
}

const readme_example: [u8] = embed "../../examples/update.txt"

test "the README's example is solved, with nothing to caution about" with scenarios {
  text = readme_example.utf8_lossy()
  asked = parse.problem_from(text)
  with_tool(() => {
    ran = run_command("", input: text)
    expect ran.exit_code == 0 and plain.is_met(asked, printed_values(asked, ran.stdout))
    expect not ran.stdout.contains("Cautions")
    expect_safe_table(asked, ran.stdout)
  })
}

const readme: [u8] = embed "../../README.md"

fn indented(text: Str) -> Text {
  text.lines().map(line => if line.is_empty() { "\n" } else { "    {line}\n" }).join("")
}

test "the README's example runs as it's shown" with scenarios {
  (shown, input) = (readme.utf8_lossy(), readme_example.utf8_lossy())
  options = "--pairs 3 --read 0x2D0C580B"
  expect shown.contains(indented(input)) and shown.contains("examples/update.txt {options}\n")
  with_tool(() => {
    ran = run_command(options, input: input)
    expect ran.exit_code == 0 and shown.contains("report:\n\n{indented(ran.stdout)}\n")
  })
}

// Engineers rerun their files before they ship, so a change to the searches mustn't move these.
test "a life cycle always gets the very same constants" with scenarios {
  input = """
    width 32
    state ERASED = 0xFFFFFFFF
    state IDLE = 0
    state UNVERIFIED
    state APPROVED
    state REJECTED
    state FACTORY
    apart UNVERIFIED APPROVED 10
    apart REJECTED APPROVED 8
    apart FACTORY * 6
    clear ERASED -> UNVERIFIED -> APPROVED
    clear UNVERIFIED -> REJECTED
    guard APPROVED 4
    tolerate * 1
    """
  expected = """
    Constants
      state ERASED     = 0xFFFFFFFF  # shipped
      state IDLE       = 0x00000000  # shipped
      state UNVERIFIED = 0x3FDB37BB
      state APPROVED   = 0x305030B0
      state REJECTED   = 0x0F8B070B
      state FACTORY    = 0xE524CD65

    Weakest pairs (3 of 15)
      UNVERIFIED  APPROVED    14 bits apart  10 required  4 to spare
      ERASED      UNVERIFIED  9 bits apart   1 required   8 to spare
      IDLE        APPROVED    9 bits apart   1 required   8 to spare

    Weakest guards (2 of 2)
      ERASED -> UNVERIFIED    APPROVED  14 bits apart  4 required  10 to spare
      UNVERIFIED -> REJECTED  APPROVED  14 bits apart  4 required  10 to spare

    Damaged values
      within 1 bit of  0xFFFFFFFF  read as ERASED
      within 1 bit of  0x00000000  read as IDLE
      within 1 bit of  0x3FDB37BB  read as UNVERIFIED
      within 1 bit of  0x305030B0  read as APPROVED
      within 1 bit of  0x0F8B070B  read as REJECTED
      within 1 bit of  0xE524CD65  read as FACTORY
      anything else                reject

    """
  expect_report("--pairs 3", input, expected)
}

test "a tight code beside a blank state always gets the very same constants" with scenarios {
  input = """
    width 8
    state IDLE = 0
    state A
    state B
    state C
    state D
    state E
    state F
    apart A B 4
    apart A C 4
    apart A D 4
    apart A E 4
    apart A F 4
    apart B C 4
    apart B D 4
    apart B E 4
    apart B F 4
    apart C D 4
    apart C E 4
    apart C F 4
    apart D E 4
    apart D F 4
    apart E F 4
    """
  expected = """
    Constants
      state IDLE = 0x00  # shipped
      state A    = 0x8B
      state B    = 0x35
      state C    = 0x66
      state D    = 0xF0
      state E    = 0x5A
      state F    = 0x9C

    Weakest pairs (2 of 21)
      A  E  4 bits apart  4 required  0 to spare
      A  F  4 bits apart  4 required  0 to spare

    Damaged values
      within 1 bit of  0x00  read as IDLE
      exactly          0x8B  read as A
      exactly          0x35  read as B
      exactly          0x66  read as C
      exactly          0xF0  read as D
      exactly          0x5A  read as E
      exactly          0x9C  read as F
      anything else          reject

    """
  expect_report("--pairs 2", input, expected)
}

table Impossible | lines: Str                                  | reason: Str {
  cycle          | "clear A -> B -> A"                         | "A and B would each have to be cleared to the other"
  chain          | "clear A -> B -> C\napart * * 3"            | "going from A to C has to clear 6 bits, and the word has 5"
  close          | "state D = 1\nstate E = 3\napart D E 2"     | "D and E shipped 1 bit apart, and need 2"
  set            | "state D = 1\nstate E = 6\nclear D -> E"    | "D and E have shipped, and going from one to the other sets 0x06"
  many           | "state D\napart * * 4"                      | "the word has no room for 4 states that are 4 bits apart"
  crowded        | "state D\napart A * 4\napart B C 3"         | "the word is too narrow for all the distances among A, B, C"
  stranded       | "state D = 0x0F\nclear B -> D\napart B D 2" | "the shipped values leave no value for B"
  search         | "state D\nclear A -> B\nclear C -> D\napart A B 5\napart C D 5" | "the search ran to its end, and ruled out every choice"
}

test "an impossible problem comes with its reason" with scenarios {
  example = each(Impossible.all)
  with_tool(() => {
    expect run_command("", input: "width 5\nstate A\nstate B\nstate C\n{example.lines}")
      == refusal(1, "no assignment exists: {example.reason}")
  })
}

test "a cycle of three transitions is impossible" with scenarios {
  expect_refusal(
    "width 4\nstate A\nstate B\nstate C\nclear A -> B -> C\nclear C -> A\n",
    1,
    "no assignment exists: B and C would each have to be cleared to the other",
  )
}

test "a chain can't clear more bits than the word has" with scenarios {
  expect_refusal(
    "width 5\nstate OPEN\nstate TRIAL\nstate DONE\napart * * 3\nclear OPEN -> TRIAL -> DONE\n",
    1,
    "no assignment exists: going from OPEN to DONE has to clear 6 bits, and the word has 5",
  )
}

test "a transition between shipped values can't set a bit" with scenarios {
  expect_refusal(
    "width 8\nstate OPEN = 0xF0\nstate DONE = 0x31\nclear OPEN -> DONE\n",
    1,
    "no assignment exists: OPEN and DONE have shipped, and going from one to the other sets 0x01",
  )
}
