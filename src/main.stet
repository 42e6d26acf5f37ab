// bridle FILE
//
// Reads a kite bridle's layout, and prints how long to cut each cord, or which knots can't balance.
import cli
import io
import ./bridle { Bridle }
import ./cutting
import ./overload
import ./pull { FailingKnots }
import ./report
import ./statements { Mistake }

// Prints the cutting list for a kite bridle, if every leg would be under tension.
//
// FILE has one of these on each line, with lengths in mm:
//   angle DEGREES              between the flying line and the spine, from the nose
//   allowance TIE LENGTH       the extra cord for one end that's tied this way
//   attach NAME X Y Z          a point on the kite
//   knot NAME X Y Z            a point where cords meet
//   place NAME LENGTH          a knot that's placed for you, LENGTH from the knot before it
//   place NAME LENGTH spine    with mirror: the same, for a knot at x = 0 that has no image
//   line KNOT                  where the flying line is tied
//   leg POINT:TIE POINT:TIE    a cord, and how each of its ends is tied
//   mirror                     optional: add the mirror image of all that has x above 0
//   load POINT NUMBER          optional: a point's share of the pull, 1 to 1000, for placing knots
//   scale FACTOR               optional: build the bridle FACTOR times as large
//
// x runs across the kite from its spine, y toward the nose, and z toward the flyer.
//
// A placed knot heads for its aim: the average of the points that it leads on to, weighted by their
// loads, which are 1 if not given. The flying line's knot goes LENGTH up the line from its aim.
// Each placed knot's position is printed after the list, as a knot line.
//
// FACTOR is from 0.1 to 10, in steps of 0.001. It multiplies every position, once the knots are
// placed, and leaves the allowances alone. The knot lines stay at the plan's size, to fit the file.
data Options {
  file: cli.FileOrDash,  // the layout, or - for standard input
}

Options is cli.Cli { file as "FILE" }

const exit_knot_fails: u8 = 1
const exit_bad_input: u8 = 2
const exit_output_lost: u8 = 3

type OutputLost { cause: io.Error }

// The list is written in one place, so the claims there cover all that's printed but the help.
claim never uses Stdout except [print_cutting_list, cli.read, cli.report]

fn print_cutting_list(text: Str) {
  // What's written is the list for this text's bridle, and all of that bridle's knots balance.
  claim before io.write_stdout(output) {
    Bridle.parse(text) returns bridle
      and pull.is_all_taut(bridle.layout)
      and cutting.is_cutting_list(bridle.cuts, bridle.layout.legs)
      and any report.cutting_list(listed, _) returned list {
        identical(listed, bridle) and output == list.bytes
      }
  }

  // No Pull would round to more than 10000.0%.
  claim before report.cutting_list(_, pulls) {
    every tension in pulls { tension.percent() <= 10_000.05 }
  }

  claim io.write_stdout.calls.size <= 1
  claim if succeeds { io.write_stdout returned _ }
  claim never uses Stdout except [io.write_stdout]

  bridle = Bridle.parse(text)
  tensions = pull.follow(bridle.layout, bridle.forks)
  overload.check(bridle.forks, tensions)
  io.write_stdout(report.cutting_list(bridle, tensions)) catch cause { fail OutputLost { cause } }
}

fn run(options: Options) {
  reader = io.reader_or_stdin(options.file.path())
  text = reader.read_all().into_text()
    else fail Mistake { line: none, message: "the file isn't UTF-8 text" }
  print_cutting_list(text)
}

// Prints the message on standard error, with any control characters escaped.
fn complain(message: Str) { io.print_error("bridle: {message}") }

fn main() -> u8 {
  // Asking for help aside, the exit code is 0 just when the list was written, and it's written
  // once.
  claim cli.read failed or (result == 0) == (io.write_stdout returned _)
  claim cli.read failed or io.write_stdout.calls.size <= 1

  options = cli.read<Options>("bridle") catch e { return cli.report(e) }
  run(options) catch failure {
    match failure {
      io.Error(error) => {
        complain("{error}")
        return exit_bad_input
      }
      Mistake(mistake) => {
        complain(report.mistake(mistake))
        return exit_bad_input
      }
      FailingKnots(failing) => {
        for fault in failing.faults { complain(report.fault(fault)) }
        return exit_knot_fails
      }
      OutputLost(lost) => {
        complain("the cutting list is incomplete: {lost.cause}")
        return exit_output_lost
      }
    }
  }

  0
}
