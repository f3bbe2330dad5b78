// invoice-fit --profile PROFILE [SALES]
//
// Prints an invoice for each sale that can be fitted, and reports the others on standard error.
import cli
import io
import json
import system
import ./fit
import ./output
import ./profile { BadEquation, Profile }
import ./sale

// Fits sales to an invoice format's fields and equations, without changing what was paid.
data Options {
  profile: cli.File,  // the JSON file of field lengths, equations and permitted repairs
  sales: cli.File?,   // one JSON sale on each line (default: standard input)
}

Options is cli.Cli { profile as "-p --profile PROFILE", sales as "SALES" }

const some_sales_reported: u8 = 1
const unusable_input: u8 = 2
const output_lost: u8 = 3

type OutputLost { cause: io.Error }

fn main() -> u8 {
  options = cli.read<Options>("invoice-fit") catch e { return cli.report(e) }
  rules = profile.read(io.read(options.profile.path())) catch e {
    report(match e {
      io.Error(error) => "{error}"
      json.Error(error) => "bad profile: {describe(error)}"
      BadEquation(error) => "bad profile: {error}"
    })

    return unusable_input
  }

  var line_number = 0, fitted = 0, reported = 0
  io.reader_or_stdin(options.sales?.path()).each_line(line => {
    line_number += 1
    if line.trim().is_empty() { return }
    if answer(rules, line, line_number) { fitted += 1 } else { reported += 1 }
  }) catch e {
    (exit_code, message) = match e {
      io.Error(error) => (unusable_input, "{error}")
      OutputLost(lost) => (output_lost, "stopped at input line {line_number}: {lost.cause}")
    }

    report(message)
    return exit_code
  }

  report("{fitted.with_noun("sale", "sales")} fitted, {reported} reported")
  if reported > 0 { some_sales_reported } else { 0 }
}

// Prints the invoice for one line of input and returns true, or else reports why there's none.
fn answer(rules: Profile, line: [u8], line_number: Int) -> Bool {
  claim if succeeds and result {
    io.write_stdout.calls.size == 1 and io.write_stdout returned _ and fit.fit returned _
  }

  claim if succeeds and not result { io.write_stdout never called and report called }

  given = sale.read(line) catch e {
    report("input line {line_number}: not a valid sale: {describe(e)}")
    return false
  }

  invoice = fit.fit(rules, given) catch e {
    report("input line {line_number}: sale {given.id} is unfixable: {e.reason}")
    return false
  }

  // A buffered print's loss wouldn't show in the exit code of a run that also reported a sale.
  io.write_stdout(output.json_line(rules, invoice) + "\n") catch cause { fail OutputLost { cause } }
  true
}

// The error's own text is meant for logs, and hides the names of unknown keys.
fn describe(error: json.Error) -> Text {
  if error.path.is_empty() { "{error.reason}" } else { "{error.path} {error.reason}" }
}

fn report(message: Str) { Log.line("invoice-fit: {system.unquoted_line(message)}") }
