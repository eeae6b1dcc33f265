// The command's input, options, time limit and exit codes. The tests of what it works out are in
// command/, by topic.
import server/scenarios { CommandResult, run_command, start_command }
import ./command/printed { printed_values }
import ./command/tool { expect_refusal, input_for, refusal, with_tool }
import ./generate
import ./plain

test "a file from Windows is read, with values in each notation" with scenarios {
  input = """
    width 16
    state ERASED = 65535
    state UNVERIFIED = 0b0101_1010_1010_0101 # rev 1
    state APPROVED = 0xC3_3C
    apart * * 4

    """
  expected = """
    Constants
      state ERASED     = 0xFFFF  # shipped
      state UNVERIFIED = 0x5AA5  # shipped
      state APPROVED   = 0xC33C  # shipped

    Weakest pairs (3 of 3)
      ERASED      UNVERIFIED  8 bits apart  4 required  4 to spare
      ERASED      APPROVED    8 bits apart  4 required  4 to spare
      UNVERIFIED  APPROVED    8 bits apart  4 required  4 to spare

    Damaged values
      within 3 bits of  0xFFFF  read as ERASED
      within 3 bits of  0x5AA5  read as UNVERIFIED
      within 3 bits of  0xC33C  read as APPROVED
      anything else             reject

    Values that you asked about
      0xC33D  read as APPROVED, with 1 bit flipped

    """
  with_tool(() => {
    scenarios.write_file("states.txt", input.replace("\n", "\r\n"))
    expect run_command("states.txt --read 0xC33D") == CommandResult { stdout: expected }
  })
}

test "bad input exits with 2" with scenarios {
  with_tool(() => {
    expect run_command("x") == refusal(2, "\"x\": no such file or folder")
    expect run_command("", input: "width 8\nstate A\nstate A")
      == refusal(2, "line 3: A is listed twice")
    expect run_command("--time soon").exit_code == 2
  })
}

test "a value that C would read as octal is bad input" with scenarios {
  expect_refusal(
    "width 8\nstate A = 0x0F\nstate B = 017\n",
    2,
    "line 3: expected a value of 8 bits, written like 0x1F, 0b101 or 31, but found 017",
  )
}

test "a requirement that follows U+2028 in a comment isn't ignored" with scenarios {
  expect_refusal(
    "width 16\nstate A = 0x0FF0\nstate B = 0x0FF1 # shipped\u{2028}apart A B 8\n",
    2,
    "line 3: a comment ends in U+2028, and not LF or CR LF",
  )
}

test "a value to read that doesn't fit the word is bad input" with scenarios {
  with_tool(() => {
    ran = run_command("--read 0x100", input: "width 8\nstate A = 0x0F\nstate B = 0xF0\n")
    expect ran == refusal(
      2,
      "--read: expected a value of 8 bits, written like 0x1F, 0b101 or 31, but found 0x100",
    )
  })
}

test "running out of time has its own message and exit code" with scenarios {
  with_tool(() => {
    expect run_command("--time 0s", input: input_for(generate.uniform_problem(10, 40, 4)))
      == refusal(
        3,
        "undecided: the search ran out of time after 0s. An assignment may still exist, so try a longer --time",
      )
  })
}

test "constants that are found in time are printed, with a note if widening was cut short"
    with scenarios {
  asked = generate.uniform_problem(32, 4, 2)
  with_tool(() => {
    ran = run_command("--time 0s", input: input_for(asked))
    expect ran.exit_code == 0 and plain.is_met(asked, printed_values(asked, ran.stdout))
    expect ran.stderr == "far-apart: {stopped_widening}\n"
  })
}

test "--help lists the options" with scenarios {
  with_tool(() => {
    ran = run_command("--help")
    expect ran.exit_code == 0 and ran.stderr == ""
    expect ran.stdout.starts_with("usage: far-apart [options] [FILE]\nChooses bit patterns")
    expect ran.stdout.ends_with("(can be repeated)\n  -h, --help\n")
  })
}

test "lost output exits with 4" with scenarios {
  with_tool(() => {
    process = start_command("shipped.txt")
    process.close_output()
    expect process.wait_for_exit(1m) == 4
  })
}

test "lost help exits with 4" with scenarios {
  with_tool(() => {
    process = start_command(each("--help", "-h"))
    process.close_output()
    expect process.wait_for_exit(1m) == 4
  })
}
