// far-apart [FILE]
//
// Reads a firmware's states and what's required of them, and prints a constant for each.
import cli
import io
import ./assignment { is_impossible }
import ./obstacle { Obstacle }
import ./parse
import ./report
import ./solve
import ./widen

// Chooses bit patterns for firmware states, so that dangerous mix-ups need many flipped bits.
// Exits with 0 if it finds them, 1 if none exist, 2 for bad input, 3 if it runs out of time, and 4
// if its output is lost.
data Options {
  file: cli.FileOrDash?,  // the states and requirements, or else standard input
  time: Duration = 10s,   // how long to search
  pairs: Size = 10,       // how many of the weakest pairs, and of the weakest guards, to list
  read: List<Text>,       // also say which state this value is read as
}

Options is cli.Cli {
  file as "FILE", time as "-t --time", pairs as "-p --pairs", read as "-r --read VALUE"
}

const impossible_code: u8 = 1
const bad_input_code: u8 = 2
const out_of_time_code: u8 = 3
const lost_output_code: u8 = 4

const stopped_widening =
  "these constants meet every requirement, but a longer --time may widen them"

fn main() -> u8 {
  // There's one problem, which is read from the whole of the input.
  claim parse.input_from.calls.size <= 1
  claim before parse.input_from(text) {
    any io.Reader.read_all(_, _) returned contents { text == contents.utf8_lossy() }
  }

  // Apart from --help, nothing goes to standard output but the report, as it was made.
  claim never uses Stdout except [cli.read, cli.report, io.write_stdout]
  claim before io.write_stdout(bytes) {
    (any report.whole(_, _, _, _) returned text { bytes == text.bytes })
      or any cli.read failed request { request.reason == :help }
  }

  // Lost output always exits with 4. The cli library can't do that, so it's never left to print.
  claim if io.write_stdout failed _ { result == 4 }
  claim before cli.read(prints_help: prints) { not prints }
  claim before cli.report(refusal) { refusal.reason != :help }

  // The report is for the input that was read, and not for one of widening's goals.
  claim before report.whole(found, hazards, _, _) {
    any parse.input_from(_) returned input {
      found.problem == input.problem and hazards == input.hazards
    }
  }

  // Its problem is only said to have no assignment, by message or by exit code, if it has none.
  claim before Obstacle.explain(_, _) {
    any parse.input_from(_) returned input { is_impossible(input.problem) }
  }

  claim if result == 1 {
    any parse.input_from(_) returned input { is_impossible(input.problem) }
  }

  // Neither the message nor the exit code for an impossible problem is ever used for a timeout.
  claim before Obstacle.explain(_, _) { solve.solve returned :impossible(_) }
  claim if result == 1 { solve.solve returned :impossible(_) }
  claim if solve.solve returned :undecided { result == 3 }

  // Avoiding blank memory and widening never cost an answer.
  claim after solve.solve(_) returned :solved(_) { io.write_stdout called }
  claim if solve.solve returned :solved(_) { result == 0 or result == 4 }

  options = cli.read<Options>("far-apart", prints_help: false) catch e {
    if e.reason != :help { return cli.report(e) }
    return print(e.help.map(line => "{line.unquoted()}\n").join(""))
  }

  contents = io.reader_or_stdin(options.file?.path()).read_all() catch e {
    return complain(bad_input_code, "{e}")
  }

  // Only a comment can hold anything but ASCII, so its encoding doesn't matter.
  input = parse.input_from(contents.utf8_lossy()) catch mistake {
    return complain(bad_input_code, mistake.text())
  }

  asked = input.problem
  var samples = List<u64>()
  for text in options.read {
    samples.push(
      parse.value_from(text, asked.width)
        else return complain(bad_input_code, "--read: {parse.bad_value_message(text, asked.width)}")
    )
  }

  deadline = Clock.monotonic() + options.time
  match solve.solve(asked, () => Clock.monotonic() >= deadline) {
    :solved(found) => {
      widened = widen.widen(found, () => Clock.monotonic() >= deadline)
      if widened.was_stopped { io.print_error("far-apart: {stopped_widening}") }
      print(report.whole(widened.best, input.hazards, options.pairs, samples))
    }
    :impossible(reason) =>
      complain(impossible_code, "no assignment exists: {reason.explain(asked)}")
    :undecided => complain(
      out_of_time_code,
      "undecided: the search ran out of time after {options.time}. An assignment may still exist, so try a longer --time",
    )
  }
}

fn print(text: Str) -> u8 {
  io.write_stdout(text) catch e { return complain(lost_output_code, "output was lost: {e}") }
  0
}

fn complain(exit_code: u8, message: Str) -> u8 {
  io.print_error("far-apart: {message}")
  exit_code
}
