// The owner's cases for plain batches of sales, run through the real main.
import server/scenarios { run_command, write_file }
import ./command { expect_invoices }
import ./example
import ./samples
import ./shorthand { invoice, sale }

const coffee = "Cafe|ICMS 7|2|4.50||9.00"
const coffee_record = "Cafe|ICMS 7|unchanged|2.0000|4.50|9.00|0.00|0.00|||9.00"

test "a file may have a blank line, a repeated id and a price with extra digits" with scenarios {
  fuel = `{"id":"1","paid":5.9,"lines":[{"item":"Gasolina","tax_category":"ICMS 61",`
    + `"quantity":1,"unit_price":5.899,"total":5.9}]}`
  invoices = invoice("1|9.00", [(1, coffee_record)])
    + invoice("1|5.90", [(1, "Gasolina|ICMS 61|price|1.0000|5.899|5.90|0.00|0.00|||5.90")])
  command.with_profile(example.profile(), () => {
    write_file("sales.jsonl", sale("1|9.00||", [coffee]) + "\n{fuel}\n")
    result = run_command("-p profile.json sales.jsonl")
    expect (result.exit_code, result.stdout) == (0, invoices)
  })
}

test "a price is raised far enough for a gross that's truncated" with scenarios {
  profile = example.profile().with_record_equations([samples.truncated])
  sales = [sale("2|10.00||", ["Pao|ICMS 7|3|3.33||10.00"])]
  expect_invoices(profile, sales, [
    invoice("2|10.00", [(1, "Pao|ICMS 7|price|3.0000|3.334|10.00|0.00|0.00|||10.00")]),
  ])
}

test "fewer digits beat a smaller surcharge, and a discount may exceed its gross" with scenarios {
  sales = [
    sale("3|43.49||", ["Bala|ICMS 18|43|1.00||43.49"]),
    sale("4|0.00|6.99|", ["Queijo|ICMS 7|0.35|19.90||6.99"]),
  ]
  expect_invoices(example.profile(), sales, [
    invoice("3|43.49", [(1, "Bala|ICMS 18|surcharge|43.0000|1.01|43.43|0.00|0.06|||43.49")]),
    invoice("4|0.00", [(1, "Queijo|ICMS 7|surcharge|0.3500|19.90|6.97|6.99|0.02|6.99|0.00|0.00")]),
  ])
}

test "a sale with a bad line and no id is reported for the line" with scenarios {
  sales = [sale("|9.00||", [coffee, "Sal|ICMS 7|0|1.00||0.00"]), sale("8|9.00||", [coffee])]
  command.with_profile(example.profile(), () => {
    result = command.run(sales)
    expect (result.exit_code, result.stdout) == (1, invoice("8|9.00", [(1, coffee_record)]))
    expect result.stderr.contains(
      "input line 1: not a valid sale: line 2: quantity must be more than 0"
    )
  })
}

test "a quantity with too many decimals is reported" with scenarios {
  command.with_profile(example.profile(), () => {
    result = command.run([sale("9|20.00||", ["Gasolina|ICMS 61|3.389831|5.90||20.00"])])
    expect (result.exit_code, result.stdout) == (1, "")
    expect result.stderr.contains(
      "sale 9 is unfixable: line 1 (Gasolina): the quantity, 3.389831, doesn't fit"
    )
  })
}

test "no sale is fitted under an equation with an unknown name" with scenarios {
  profile = example.profile().with_record_equations(["gross = round(quantity * price, 2)"])
  command.with_profile(profile, () => {
    result = command.run([sale("10|9.00||", [coffee])])
    expect (result.exit_code, result.stdout) == (2, "")
    expect result.stderr.contains("unknown name price")
  })
}
