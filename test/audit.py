#!/usr/bin/env python3
"""Runs the built program on random sales, and audits its output as a tax office would: from the
printed digits alone, with Python's own arithmetic and expression parser."""
import re
import sys
from collections import Counter
from fractions import Fraction

sys.dont_write_bytecode = True
from helpers.decimals import ROUNDINGS, cent_of, printed
from helpers.draws import draw_profile, draw_sale, rng, with_given_amounts
from helpers.program import call
from helpers.samples import example_profile

AMOUNTS = ["gross", "discount", "surcharge", "total"]
GIVEN = ["given_discount", "freight"]
FUNCTIONS = {"Fraction": Fraction, **ROUNDINGS}


def compiled(equation):
    source = re.sub(r"[\d.]+", r'Fraction("\g<0>")', equation).replace(" = ", " == ")
    source = re.sub(r"sum\(((?:[^()]|\([^()]*\))*)\)", r"total_of('\1')", source)
    return compile(source, equation, "eval")


def read_field(digits, field, max_decimals=None):
    whole, fraction = re.fullmatch(r"(\d+)(?:\.(\d+))?", digits).groups("")
    assert len(whole) <= field["whole_digits"], digits
    assert field["decimals"] <= len(fraction) <= (max_decimals or field["decimals"]), digits
    return Fraction(digits)


def allowance(limit, base):
    return Fraction(limit.get("amount", 0)) + base * Fraction(limit.get("percent", 0)) / 100


def shares(amount, weights, cent):
    whole = sum(weights)
    exact = [amount * weight / whole if amount else 0 for weight in weights]
    rounded = [share - share % cent for share in exact]
    by_remainder = sorted(range(len(exact)), key=lambda at: -(exact[at] % cent))
    for at in by_remainder[: int((amount - sum(rounded)) / cent)]:
        rounded[at] += cent
    return rounded


def line_shares(amount, lines, cent):
    totals = {}
    for line in lines:
        totals.setdefault(line["tax_category"], []).append(Fraction(line["total"]))
    by_category = shares(amount, [sum(each) for each in totals.values()], cent)
    parts = {name: iter(shares(share, totals[name], cent)) for name, share in zip(totals, by_category)}
    return [next(parts[line["tax_category"]]) for line in lines]


def given_amounts(sale, cent):
    """Returns what each line's records have to add up to. A sale without the keys prints none."""
    lines = sale["lines"]
    if not ("coupon" in sale or "freight" in sale or any("discount" in line for line in lines)):
        return [{} for _ in lines]
    coupons = line_shares(Fraction(sale.get("coupon", 0)), lines, cent)
    freights = line_shares(Fraction(sale.get("freight", 0)), lines, cent)
    return [
        {"given_discount": Fraction(line.get("discount", 0)) + coupon, "freight": freight}
        for line, coupon, freight in zip(lines, coupons, freights)
    ]


def audit_line(profile, line, given, records):
    """Returns the values of the line's records."""
    fields, repairs = profile["fields"], profile["repairs"]
    listed, quantity = Fraction(line["unit_price"]), Fraction(line["quantity"])
    rows = []
    for record in records:
        assert (record["item"], record["tax_category"]) == (line["item"], line["tax_category"])
        row = {name: read_field(record[name], fields["amount"]) for name in AMOUNTS}
        assert list(record)[8:] == ["surcharge", *given, "total"]
        for name in GIVEN:
            row[name] = read_field(record[name], fields["amount"]) if given else 0
        row["quantity"] = read_field(record["quantity"], fields["quantity"])
        row["unit_price"] = read_field(
            record["unit_price"], fields["unit_price"], repairs["max_price_decimals"]
        )
        assert row["total"] == row["gross"] - row["discount"] + row["surcharge"] + row["freight"]
        assert abs(row["unit_price"] - listed) <= allowance(repairs["max_price_change"], listed)
        adjustments = {"discount": row["discount"] - row["given_discount"], "surcharge": row["surcharge"]}
        for name, size in adjustments.items():
            assert 0 <= size <= allowance(repairs.get(f"max_{name}", {}), Fraction(line["total"]))
            assert (size > 0) == (record["repair"] == name)
        assert (len(records) > 1) == (record["repair"] == "split")
        assert record["repair"] != "unchanged" or row["unit_price"] == listed
        assert row["quantity"] > 0 and (quantity % 1 or not row["quantity"] % 1)
        rows.append(row)

    assert sum(row["quantity"] for row in rows) == quantity
    gross = Fraction(line["total"]) + Fraction(line.get("discount", 0))
    assert sum(row["total"] + row["given_discount"] - row["freight"] for row in rows) == gross
    weights = [row["gross"] for row in rows] if len(rows) > 1 else [1]
    for name, amount in given.items():
        assert [row[name] for row in rows] == shares(amount, weights, cent_of(fields))
    if len(rows) > 1:
        low, high = rows
        steps = [Fraction(1, 10**decimals) for decimals in range(16)]
        assert repairs["split"] and high["unit_price"] - low["unit_price"] in steps
    return rows


def audit_run(profile, sales):
    """Audits one run, and returns how often each repair was used and how many sales had none."""
    done = call(profile, sales)
    invoices = done.invoices()
    reported = re.findall(r"sale (\d+) is unfixable", done.stderr)
    assert done.returncode == (1 if reported else 0), (profile, done.stderr[-500:])
    answered = [int(id) for id in [invoice["id"] for invoice in invoices] + reported]
    assert sorted(answered) == list(range(len(sales)))
    assert answered[: len(invoices)] == sorted(answered[: len(invoices)]), "invoices are out of order"

    record_equations = [compiled(each) for each in profile["record_equations"]]
    sale_equations = [compiled(each) for each in profile["sale_equations"]]
    counts = Counter(unfixable=len(reported))
    for invoice in invoices:
        sale = sales[int(invoice["id"])]
        by_line = [[] for _ in sale["lines"]]
        for record in invoice["records"]:
            by_line[record["line"] - 1].append(record)
            counts[record["repair"]] += 1
        lines = zip(sale["lines"], given_amounts(sale, cent_of(profile["fields"])), by_line)
        rows = [row for each in lines for row in audit_line(profile, *each)]
        assert all(eval(each, FUNCTIONS, row) for each in record_equations for row in rows), invoice

        paid = read_field(invoice["paid"], profile["fields"]["amount"])
        assert paid == Fraction(sale["paid"]) == sum(row["total"] for row in rows)
        names = {"paid": paid, "total_of": lambda term: sum(eval(term, FUNCTIONS, r) for r in rows)}
        assert all(eval(each, FUNCTIONS, names) for each in sale_equations), invoice
    return counts, done.seconds


def audit_random_profiles(has_given_amounts):
    counts = Counter()
    for _ in range(150):
        profile = draw_profile()
        fields = profile["fields"]
        sales = [draw_sale(id, fields, rng.randint(1, 4), rng.choice([1, 3, 8])) for id in range(30)]
        if has_given_amounts:
            sales = [with_given_amounts(sale, fields) for sale in sales]
        counts += audit_run(profile, sales)[0]
    print("with given amounts:" if has_given_amounts else "random profiles:", dict(counts))
    assert len(counts) == 6 and min(counts.values()) > 100


def audit_large_runs():
    """With a cent's freedom in the price and splits, rounding alone leaves nothing unfixable."""
    limit = {"amount": "1"}
    profile = example_profile(max_price_decimals=4, max_discount=limit, max_surcharge=limit)
    profile["sale_equations"] = ["sum(1) <= 990", "sum(gross) = round(sum(quantity * unit_price), 2)"]
    fields = profile["fields"]
    for name, sales in [
        ("10,000 sales", [draw_sale(id, fields, 3, 3) for id in range(10_000)]),
        ("sales of 990 lines", [draw_sale(id, fields, 990, 3) for id in range(4)]),
    ]:
        counts, seconds = audit_run(profile, sales)
        print(f"{name}: {dict(counts)} in {seconds:.1f} s")
        assert counts["unfixable"] == 0

    # Every line brings its own denominator to this sum, and no choice of repairs can pass.
    hopeless = {**profile, "sale_equations": ["sum(gross / quantity) < 0"]}
    counts, seconds = audit_run(hopeless, [draw_sale(0, fields, 990, 2)])
    print(f"a hopeless sum of 990 quotients: {seconds:.1f} s")
    assert counts["unfixable"] == 1 and seconds < 6

    # Sharing mustn't take a pass over the lines for each category.
    sale = draw_sale(0, fields, 15_000, 2)
    for number, line in enumerate(sale["lines"]):
        line["tax_category"] = f"category {number % 10_000}"
    sale.update(coupon="12345.67", freight="89.01")
    sale["paid"] = printed(Fraction(sale["paid"]) - Fraction("12256.66"), 2)
    counts, seconds = audit_run({**profile, "sale_equations": []}, [sale])
    print(f"a coupon and freight over 10,000 categories: {seconds:.1f} s")
    assert counts["unfixable"] == 0 and seconds < 6


if __name__ == "__main__":
    audit_random_profiles(has_given_amounts=False)
    audit_large_runs()
    audit_random_profiles(has_given_amounts=True)
