// These tests run the real main on a simulated machine.
import sim
import server/scenarios { CommandResult, run_command, write_file }
import ./command
import ./equation
import ./example
import ./record
import ./samples
import ./shorthand

const sale_of_nothing: Text = shorthand.sale("C|1||", ["Pão|T1|0|1||1"])

// These two are spelled out, and the sale's numbers aren't quoted as shorthand's are.
const sale_a: Text = `{"id":"A","paid":3,"lines":[{"item":"Pão","tax_category":"T1",`
  + `"quantity":2,"unit_price":1.5,"total":3}]}`
  + "\n"

const invoice_a: Text = `{"id":"A","paid":"3.00","records":[{"line":1,"item":"Pão",`
  + `"tax_category":"T1","repair":"unchanged","quantity":"2.0000","unit_price":"1.50",`
  + `"gross":"3.00","discount":"0.00","surcharge":"0.00","total":"3.00"}]}`
  + "\n"

test "a sale is read from a file or from standard input" with scenarios {
  command.with_profile(example.profile(), () => {
    write_file("sales.jsonl", sale_a)
    expected = CommandResult {
      stdout: invoice_a,
      stderr: "invoice-fit: 1 sale fitted, 0 reported\n",
    }

    expect run_command("--profile profile.json sales.jsonl") == expected
    expect run_command("-p profile.json", input: sale_a) == expected
  })
}

test "bad sales are reported, and the others are still fitted" with scenarios {
  command.with_profile(example.profile(), () => {
    sales =
      shorthand.sale("B|20||", ["Pão|T1|3|3.33||20"]) + "\n" + sale_of_nothing + "\{\n" + sale_a
    expect run_command("-p profile.json", input: sales) == CommandResult {
      exit_code: 1,
      stdout: invoice_a,
      stderr: """
        invoice-fit: input line 1: sale B is unfixable: line 1 (Pão): 3 at 3.33 for 20.00 breaks `gross = round(quantity * unit_price, 2)`, and no permitted repair was found
        invoice-fit: input line 3: sale C is not valid: line 1: quantity must be more than 0
        invoice-fit: input line 4: not a valid sale: must be JSON, but ends too soon
        invoice-fit: 1 sale fitted, 3 reported

        """,
    }
  })
}

test "an invalid sale's report has its id, and counts its lines from 1" with scenarios {
  command.with_profile(example.profile(), () => {
    beer = "Cerveja|ICMS 7|2|4.50||9.00"
    sales = shorthand.sale("NF-77|4.50||", [beer, "Cerveja|ICMS 7|-1|4.50||-4.50"])
      + shorthand.sale("NF-79|9.00||", [beer]).replace(`}]`, `,"ncm":"22030000"}]`)
      + "null\n"
      + sale_a
    expect run_command("-p profile.json", input: sales) == CommandResult {
      exit_code: 1,
      stdout: invoice_a,
      stderr: """
        invoice-fit: input line 1: sale NF-77 is not valid: line 2: quantity must be 0 or more, with up to 18 digits before a point and 15 after it
        invoice-fit: input line 2: sale NF-79 is not valid: line 1: ncm isn't allowed here
        invoice-fit: input line 3: not a valid sale: must be an object
        invoice-fit: 1 sale fitted, 3 reported

        """,
    }
  })
}

fn refusal(input: Str) -> Text {
  profile = samples.profile_of()
  _ = invoice_json(profile, false, input) catch e { return e.reason }
  "it was fitted"
}

const sound_line = `{"item":"a","tax_category":"T","quantity":1,"unit_price":2,"total":2}`
const half_character = "must not have an escape for half a surrogate pair"

// Each of these replaces some of a sound line, and has that problem.
const line_mistakes: [(Str, Str, Str); 13] = [
  (sound_line, "null", "must be an object"),
  (sound_line, "[]", "must be an object"),
  (`"item":"a",`, "", "item is needed"),
  (`"a"`, `""`, "item must be 1 or more characters"),
  (`"a"`, `"a","item":"a"`, "item is a duplicate key"),
  (`"a"`, `"\ud83c"`, "item {half_character}"),
  (`"T"`, "7", "tax_category must be a string"),
  (`"T"`, `"\udce3"`, "tax_category {half_character}"),
  (`:1`, `:0`, "quantity must be more than 0"),
  (`"unit_price":2`, `"unit_price":null`, "unit_price must be a number"),
  (`,"total":2`, "", "total is needed"),
  (`}`, `,"discount":[]}`, "discount must be a number"),
  (`}`, `,"x[0].y":1}`, "x[0].y isn't allowed here"),
]

// Each is how a sale starts, and the problem with its id.
const unreadable_ids: [(Str, Str); 4] = [
  ("", "id is needed"),
  (`"id":7,`, "id must be a string"),
  (`"id":"",`, "id must be 1 or more characters"),
  (`"id":"A\ud83c",`, "id {half_character}"),
]

test "a mistake in any line is reported with that line's number, and the id if there is one" {
  (from, to, problem) = each(line_mistakes)
  (number, later_lines) = (each(1, 2, 11), each(0, 2))
  var lines: List<Text> = List.filled(number + later_lines, sound_line)
  lines[number - 1] = sound_line.replace(from, to)
  rest = "\"paid\":{2 * lines.size},\"lines\":[{lines.join(",")}]}"
  expect refusal(`{"id":"A",` + rest) == "sale A is not valid: line {number}: {problem}"
  for (id, _) in unreadable_ids {
    expect refusal("\{{id}{rest}") == "not a valid sale: line {number}: {problem}"
  }
}

test "a mistake outside the lines names none of them" {
  lines = "\"lines\":[{sound_line}]"
  for (id, problem) in unreadable_ids {
    expect refusal("\{{id}\"paid\":2,{lines}}") == "not a valid sale: {problem}"
  }

  mistakes: [(Text, Str); 7] = [
    (lines, "paid is needed"),
    (`"paid":2,"paid":2,` + lines, "paid is a duplicate key"),
    (`"paid":2,"coupon":null,` + lines, "coupon must be a number"),
    (
      `"paid":2,"lines[0].item":1,` + lines,
      "lines[0].item isn't allowed here. Did you mean lines?",
    ),
    (`"paid":2,"lines":null`, "lines is needed"),
    (`"paid":2,"lines":{}`, "lines must be a list"),
    (`"paid":2,"lines":[]`, "lines must have 1 or more items"),
  ]
  for (members, problem) in mistakes {
    expect refusal(`{"id":"A",` + members + "}") == "sale A is not valid: {problem}"
  }

  expect refusal(`{"id":"A","id":"B"}`) == "not a valid sale: id is a duplicate key"
  expect refusal(each("null", "[]", "7")) == "not a valid sale: must be an object"
}

test "a bad profile or a missing file stops the run" with scenarios {
  command.with_profile(example.profile(), () => {
    write_file("bad.json", samples.profile_json("gross = (1"))
    expect run_command("-p bad.json") == CommandResult {
      exit_code: 2,
      stderr: "invoice-fit: bad profile: in `gross = (1`, column 11: expected `)`\n",
    }

    missing = CommandResult { exit_code: 2, stderr: "invoice-fit: \"x\": no such file or folder\n" }
    expect run_command("-p x") == missing
    expect run_command("-p profile.json x") == missing
  })
}

const example_sales: [u8] = embed "../examples/sales.jsonl"

test "the example shows each repair" with scenarios {
  command.with_profile(example.profile(), () => {
    write_file("sales.jsonl", example_sales)
    result = run_command("--profile profile.json sales.jsonl")
    records =
      result.stdout.lines().flat_map(line => json.decode<output.PrintedInvoice>(line).records)
    expect records.map(each => "{each.repair.name} {each.quantity} x {each.unit_price}") == [
      "unchanged 2.0000 x 4.50",
      "price 3.3910 x 5.899",
      "unchanged 4.0000 x 45.00",
      "split 200.0000 x 0.33",
      "split 100.0000 x 0.34",
      "discount 1.0000 x 19.99",
      "unchanged 2.0000 x 15.00",
      "unchanged 1.0000 x 80.00",
    ]
    expect records.filter_map(each => each.given_discount) == ["3.00", "17.00"]
    expect records.filter_map(each => each.freight) == ["2.10", "4.90"]
    expect result.exit_code == 1 and result.stderr.contains("sale 1005 is unfixable")
  })
}

const example_scans: [u8] = embed "../examples/repeated_scans.jsonl"

test "the example for --merge has scans to merge" with scenarios {
  command.with_profile(example.profile(), () => {
    result = run_command("--profile profile.json --merge", input: example_scans)
    expect result.exit_code == 0
    expect result.stdout == shorthand.merged_invoice("2001|40.90", [
      "1,3,4|Cerveja|ICMS 25|unchanged|4.0000|4.50|18.00|0.00|0.00|||18.00",
      "2|Arroz|ICMS 7|unchanged|1.0000|22.90|22.90|0.00|0.00|||22.90",
    ])
  })
}

// No profile that's read can panic, so this one's equation asks for a value that records don't
// have.
fn faulty_profile() -> Profile {
  var profile = samples.profile_of() catch _ { panic("it parses") }
  names = record.input_names.map(name => name) + ["missing"]
  faulty = equation.parse("missing = 0", names) catch _ { panic("it parses") }
  profile.record_equations.push(faulty)
  profile
}

fn main_with_a_fault() -> u8 { answer_all(faulty_profile(), false, none) }
fn merging_with_a_fault() -> u8 { answer_all(faulty_profile(), true, none) }

test "a panic loses only its own sale, which is reported" with scenarios {
  // Every valid sale reaches the planted fault, and a damaged copy of the input may have more of
  // them.
  sim.allow_panics(1_000)
  scenarios.run(main_with_a_fault, autostart: false, () => {
    sales = sale_a + sale_of_nothing + shorthand.sale("D|1||", ["Pão|T1|1|1||1"])
    result = run_command("", input: sales)
    expect result.exit_code == 1 and result.stdout == ""

    [first, second, third, summary] = result.stderr.lines() else panic("each sale has a line")
    fault = "not fitted, by a fault in this program: the work panicked at src/equation.stet:"
    expect first.starts_with("invoice-fit: input line 1: {fault}")
    expect second.starts_with("invoice-fit: input line 2: sale C is not valid")
    expect third.starts_with("invoice-fit: input line 3: {fault}")
    expect summary == "invoice-fit: 0 sales fitted, 3 reported"
  })
}

test "after a panic in the merged sale, it's answered as it was supplied" with scenarios {
  sim.allow_panics(1_000)
  scenarios.run(merging_with_a_fault, autostart: false, () => {
    // Only the sum of these quantities fits its field, and so reaches the planted fault.
    input = shorthand.sale("A|2||", ["Pão|T1|1.00001|1||1", "Pão|T1|0.99999|1||1"])
    expect run_command("", input: input) == CommandResult {
      exit_code: 1,
      stderr: """
        invoice-fit: input line 1: sale A is unfixable: line 1 (Pão): the quantity, 1.00001, doesn't fit in 11 whole digits and 4 decimals
        invoice-fit: 0 sales fitted, 1 reported

        """,
    }
  })
}

test "the help shows --merge" with scenarios {
  command.with_profile(example.profile(), () => {
    expect run_command("--help").stdout.contains("--merge")
  })
}
