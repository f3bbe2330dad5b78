// invoice-fit --profile PROFILE [--merge] [SALES]
//
// Prints an invoice for each sale that can be fitted, and reports the others on standard error.
import cli
import io
import json
import runtime
import system
import tasks
import ./fit
import ./invoice { is_right }
import ./merge
import ./output
import ./profile { BadEquation, Profile }
import ./sale
import ./sharing

// Fits sales to an invoice format's fields and equations, without changing what was paid.
data Options {
  profile: cli.File,  // the JSON file of field lengths, equations and permitted repairs
  merge: Bool,        // put a sale's repeated scans of an item on one line, where they can be
  sales: cli.File?,   // one JSON sale on each line (default: standard input)
}

Options is cli.Cli { profile as "-p --profile PROFILE", sales as "SALES" }

const some_sales_reported: u8 = 1
const unusable_input: u8 = 2
const output_lost: u8 = 3

type Refused { reason: Text }
type OutputLost { cause: io.Error }

fn main() -> u8 {
  options = cli.read<Options>("invoice-fit") catch e { return cli.report(e) }
  profile = profile.read(io.read(options.profile.path())) catch e {
    report(match e {
      io.Error(error) => "{error}"
      json.Error(error) => "bad profile: {describe(error)}"
      BadEquation(error) => "bad profile: {error}"
    })

    return unusable_input
  }

  answer_all(profile, options.merge, options.sales?.path())
}

// Returns the exit code.
fn answer_all(profile: Profile, should_merge: Bool, sales: Path?) -> u8 {
  claim never uses Stdout except [answer]

  var line_number = 0, fitted = 0, reported = 0
  io.reader_or_stdin(sales).each_line(line => {
    // Only a blank line goes unanswered.
    claim if succeeds and not line.trim().is_empty() {
      answer.calls.size == 1 and answer(line: line) returned _
    }

    line_number += 1
    if line.trim().is_empty() { return }
    if answer(profile, should_merge, line, line_number) { fitted += 1 } else { reported += 1 }
  }) catch e {
    (exit_code, message) = match e {
      io.Error(error) => (unusable_input, "{error}")
      OutputLost(lost) => (output_lost, "stopped at input line {line_number}: {lost.cause}")
    }

    report(message)
    return exit_code
  }

  report("{fitted.with_noun("sale", "sales")} fitted, {reported} reported")
  if reported > 0 { some_sales_reported } else { 0 }
}

// Prints the invoice for one line of input and returns true, or else reports why there's none.
fn answer(profile: Profile, should_merge: Bool, line: [u8], line_number: Int) -> Bool {
  claim if succeeds and result {
    io.write_stdout.calls.size == 1 and io.write_stdout returned _
  }

  claim if succeeds and not result { io.write_stdout never called and report called }
  claim never uses Stdout except [io.write_stdout]
  claim before io.write_stdout(bytes) {
    (invoice_json(profile, should_merge, line) returns text and bytes == text.bytes + ['\n'])
      or (invoice_json(profile, false, line) returns plain and bytes == plain.bytes + ['\n'])
  }

  text = isolate_sale(profile, should_merge, line) catch e {
    problem = match e {
      Refused(refused) => refused.reason
      tasks.StopReport(stop) => "not fitted, by a fault in this program: {stop}{place_of_stop()}"
    }

    report("input line {line_number}: {problem}")
    return false
  }

  // A buffered print's loss wouldn't show in the exit code of a run that also reported a sale.
  io.write_stdout(text + "\n") catch cause { fail OutputLost { cause } }
  true
}

// A panic ends only the work on this sale, and the rest of the batch is still answered.
fn isolate_sale(profile: Profile, should_merge: Bool, line: [u8]) -> Text {
  // A sale is only refused if it would be without merging, and for the same reason.
  claim if fails Refused(refused) {
    invoice_json(profile, false, line) fails Refused(plain) and plain == refused
  }

  tasks.isolated(() => invoice_json(profile, should_merge, line)) catch tasks.StopReport(stop) {
    if not should_merge { fail stop }

    // Not even a fault may cost a sale the invoice that it would get without merging.
    tasks.isolated(() => invoice_json(profile, false, line))
  }
}

fn invoice_json(profile: Profile, should_merge: Bool, line: [u8]) -> Text {
  claim if succeeds {
    sale.read(line) returns supplied
      and fit.fit(profile, supplied, should_merge) returns fitted
      and (if fitted.line_numbers is some(line_numbers) {
        should_merge
          and merge.repeats(supplied) is some(merged)
          and merged.accounts_for(supplied)
          and line_numbers == merged.line_numbers
          and is_right(fitted.invoice, sharing.share(merged.sale, profile.amount.decimals), profile)
      } else {
        is_right(fitted.invoice, sharing.share(supplied, profile.amount.decimals), profile)
      })
      and json.try_decode<output.PrintedInvoice>(result) is some(printed)
      and output.shows_invoice(profile, printed, fitted.invoice)
      and output.shows_line_numbers(printed, fitted.invoice, fitted.line_numbers)
  }

  supplied = sale.read(line) catch invalid { fail Refused { reason: "{invalid}" } }
  fitted = fit.fit(profile, supplied, should_merge) catch e {
    fail Refused { reason: "sale {supplied.id} is unfixable: {e.reason}" }
  }

  output.json_line(profile, fitted.invoice, fitted.line_numbers)
}

fn place_of_stop() -> Text {
  details = runtime.last_stop() else return ""
  if details.file.is_empty() { "" } else { " at {details.file}:{details.line}" }
}

// The error's own text is meant for logs, and hides the names of unknown keys.
fn describe(error: json.Error) -> Text {
  if error.path.is_empty() { "{error.reason}" } else { "{error.path} {error.reason}" }
}

fn report(message: Str) {
  claim Log.line called

  Log.line("invoice-fit: {system.unquoted_line(message)}")
}
