// true-rent [--schedule] PLAN
// true-rent --example
import cli
import io
import system
import ./plan_file
import ./report

const example_plan: [u8] = embed "../example-plan.txt"

// Compares what homes really cost over your own dates.
data Options {
  plan: cli.FileOrDash?,  // the file with your dates and offers, or - for standard input
  schedule: Bool,         // list every payment for each home
  example: Bool,          // print a plan to start from
} where (plan is none) == example, "give either a PLAN or --example"

Options is cli.Cli { plan as "PLAN", schedule as "-s --schedule" }

// Prints the message on standard error, with any control characters escaped, and returns the code.
fn report_error(exit_code: u8, message: Str) -> u8 {
  io.report(exit_code, "true-rent: {system.unquoted_line(message)}")
}

fn print(output: [u8]) -> u8 {
  io.with_stdout(add => add(output)) catch e {
    return report_error(3, "the output is incomplete: {e.text()}")
  }

  0
}

fn main() -> u8 {
  options = cli.read<Options>("true-rent") catch e { return cli.report(e) }
  file = options.plan else return print(example_plan)
  input = io.reader_or_stdin(file.path()).read_all() catch e { return report_error(2, "{e}") }

  text = input.utf8() else return report_error(1, "the plan has to be plain text, saved as UTF-8")
  plan = plan_file.parse(text) catch mistake {
    place = if mistake.line is some(line) { "line {line}: " } else { "" }
    return report_error(1, place + mistake.message)
  }

  print(report.write(plan, options.schedule))
}
