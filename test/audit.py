#!/usr/bin/env python3
"""Runs the built program on random sales, and audits its output as a tax office would: from the
printed digits alone, with Python's own arithmetic and expression parser."""
import json
import math
import os
import random
import re
import subprocess
import time
from collections import Counter
from fractions import Fraction

AMOUNTS = ["gross", "discount", "surcharge", "total"]
rng = random.Random(1)


def rounding(to_integer):
    def apply(value, decimals):
        scale = 10 ** int(decimals)
        return Fraction(to_integer(abs(value) * scale), scale) * (-1 if value < 0 else 1)

    return apply


FUNCTIONS = {
    "Fraction": Fraction,
    "round": rounding(lambda value: math.floor(value + Fraction(1, 2))),
    "round_even": rounding(round),
    "truncate": rounding(math.floor),
}


def compiled(equation):
    source = re.sub(r"[\d.]+", r'Fraction("\g<0>")', equation).replace(" = ", " == ")
    source = re.sub(r"sum\(((?:[^()]|\([^()]*\))*)\)", r"total_of('\1')", source)
    return compile(source, equation, "eval")


def printed(value, decimals):
    whole, fraction = divmod(math.floor(value * 10**decimals), 10**decimals)
    return f"{whole}.{fraction:0{decimals}}" if decimals else str(whole)


def read_field(digits, field, max_decimals=None):
    whole, fraction = re.fullmatch(r"(\d+)(?:\.(\d+))?", digits).groups("")
    assert len(whole) <= field["whole_digits"], digits
    assert field["decimals"] <= len(fraction) <= (max_decimals or field["decimals"]), digits
    return Fraction(digits)


def allowance(limit, base):
    return Fraction(limit.get("amount", 0)) + base * Fraction(limit.get("percent", 0)) / 100


def audit_line(profile, line, records):
    """Returns the values of the line's records."""
    fields, repairs = profile["fields"], profile["repairs"]
    listed, quantity = Fraction(line["unit_price"]), Fraction(line["quantity"])
    rows = []
    for record in records:
        assert (record["item"], record["tax_category"]) == (line["item"], line["tax_category"])
        row = {name: read_field(record[name], fields["amount"]) for name in AMOUNTS}
        row["quantity"] = read_field(record["quantity"], fields["quantity"])
        row["unit_price"] = read_field(
            record["unit_price"], fields["unit_price"], repairs["max_price_decimals"]
        )
        assert row["total"] == row["gross"] - row["discount"] + row["surcharge"]
        assert abs(row["unit_price"] - listed) <= allowance(repairs["max_price_change"], listed)
        for name in ["discount", "surcharge"]:
            assert row[name] <= allowance(repairs.get(f"max_{name}", {}), row["total"])
            assert (row[name] > 0) == (record["repair"] == name)
        assert (len(records) > 1) == (record["repair"] == "split")
        assert record["repair"] != "unchanged" or row["unit_price"] == listed
        assert row["quantity"] > 0 and (quantity % 1 or not row["quantity"] % 1)
        rows.append(row)

    assert sum(row["quantity"] for row in rows) == quantity
    assert sum(row["total"] for row in rows) == Fraction(line["total"])
    if len(rows) > 1:
        low, high = rows
        steps = [Fraction(1, 10**decimals) for decimals in range(16)]
        assert repairs["split"] and high["unit_price"] - low["unit_price"] in steps
    return rows


def run(profile, sales):
    """Audits one run, and returns how often each repair was used and how many sales had none."""
    with open("profile.json", "w") as file:
        json.dump(profile, file)
    started = time.monotonic()
    done = subprocess.run(
        [os.environ["PROGRAM"], "--profile", "profile.json"],
        input="".join(json.dumps(sale) + "\n" for sale in sales),
        capture_output=True,
        text=True,
    )
    seconds = time.monotonic() - started
    invoices = [json.loads(line) for line in done.stdout.splitlines()]
    reported = re.findall(r"sale (\d+) is unfixable", done.stderr)
    assert done.returncode == (1 if reported else 0), (profile, done.stderr[-500:])
    answered = [int(id) for id in [invoice["id"] for invoice in invoices] + reported]
    assert sorted(answered) == list(range(len(sales)))
    assert answered[: len(invoices)] == sorted(answered[: len(invoices)]), "invoices are out of order"

    record_equations = [compiled(each) for each in profile["record_equations"]]
    sale_equations = [compiled(each) for each in profile["sale_equations"]]
    counts = Counter(unfixable=len(reported))
    for invoice in invoices:
        sale = sales[int(invoice["id"])]
        by_line = [[] for _ in sale["lines"]]
        for record in invoice["records"]:
            by_line[record["line"] - 1].append(record)
            counts[record["repair"]] += 1
        rows = [row for pair in zip(sale["lines"], by_line) for row in audit_line(profile, *pair)]
        assert all(eval(each, FUNCTIONS, row) for each in record_equations for row in rows), invoice

        paid = read_field(invoice["paid"], profile["fields"]["amount"])
        assert paid == Fraction(sale["paid"]) == sum(row["total"] for row in rows)
        names = {"paid": paid, "total_of": lambda term: sum(eval(term, FUNCTIONS, r) for r in rows)}
        assert all(eval(each, FUNCTIONS, names) for each in sale_equations), invoice
    return counts, seconds


def draw_sale(id, fields, line_count, digits):
    """Each total comes from a true quantity and price, which are then cut to fit their fields."""
    lines = []
    cents = fields["amount"]["decimals"]
    for number in range(line_count):
        quantity = 1 + Fraction(rng.randrange(10 ** (rng.randint(0, digits) + 15)), 10**15)
        quantity = rng.choice([quantity, math.floor(quantity)])
        price = Fraction(rng.randrange(10 ** (rng.randint(0, digits) + 16)), 10**16)
        lines.append({
            "item": f"item {number}",
            "tax_category": rng.choice(["ICMS 7", "ICMS 18", "exempt"]),
            "quantity": printed(quantity, fields["quantity"]["decimals"]),
            "unit_price": printed(price, min(fields["unit_price"]["decimals"] + id % 2, 15)),
            "total": printed(quantity * price, cents),
        })
    paid = sum(Fraction(line["total"]) for line in lines)
    return {"id": str(id), "paid": printed(paid, cents), "lines": lines}


def draw_profile():
    def field():
        decimals = rng.choice([0, 2, 2, 3, 4, 10, 15])
        return {"whole_digits": rng.choice([3, 11, 18, 18]), "decimals": decimals}

    def limit():
        return {"amount": rng.choice(["0", "0.01", "1"]), "percent": rng.choice(["0", "1", "100"])}

    fields = {"quantity": field(), "unit_price": field(), "amount": field()}
    cents, decimals = fields["amount"]["decimals"], fields["unit_price"]["decimals"]
    rules = [
        f"gross = round(quantity * unit_price, {cents})",
        f"gross = round_even(quantity * unit_price, {cents})",
        f"gross = truncate(quantity * unit_price, {cents})",
        f"abs(gross - quantity * unit_price) <= {printed(Fraction(1, 10**cents), cents)}",
        f"unit_price = round(gross / quantity, {decimals})",
    ]
    sale_rules = [
        "paid = sum(gross) - sum(discount) + sum(surcharge)",
        f"sum(gross) = round(sum(quantity * unit_price), {cents})",
        "sum(1) <= 4",
        "sum(surcharge) <= sum(discount)",
    ]
    repairs = {
        "max_price_change": limit(),
        "max_price_decimals": min(decimals + rng.choice([0, 0, 1, 8]), 15),
        "split": rng.random() < 0.6,
    }
    repairs.update({name: limit() for name in ["max_discount", "max_surcharge"] if rng.random() < 0.6})
    return {
        "fields": fields,
        "record_equations": [rng.choice(rules)],
        "sale_equations": rng.sample(sale_rules, rng.randint(0, 2)),
        "repairs": repairs,
    }


def audit_random_profiles():
    counts = Counter()
    for _ in range(150):
        profile = draw_profile()
        fields = profile["fields"]
        sales = [draw_sale(id, fields, rng.randint(1, 4), rng.choice([1, 3, 8])) for id in range(30)]
        counts += run(profile, sales)[0]
    print("random profiles:", dict(counts))
    assert len(counts) == 6 and min(counts.values()) > 100


def audit_large_runs():
    """With a cent's freedom in the price and splits, rounding alone leaves nothing unfixable."""
    fields = {
        "quantity": {"whole_digits": 11, "decimals": 4},
        "unit_price": {"whole_digits": 11, "decimals": 2},
        "amount": {"whole_digits": 13, "decimals": 2},
    }
    profile = {
        "fields": fields,
        "record_equations": ["gross = round(quantity * unit_price, 2)"],
        "sale_equations": ["sum(1) <= 990", "sum(gross) = round(sum(quantity * unit_price), 2)"],
        "repairs": {
            "max_price_change": {"amount": "0.01", "percent": "0.1"},
            "max_price_decimals": 4,
            "split": True,
            "max_discount": {"amount": "1"},
            "max_surcharge": {"amount": "1"},
        },
    }
    for name, sales in [
        ("10,000 sales", [draw_sale(id, fields, 3, 3) for id in range(10_000)]),
        ("sales of 990 lines", [draw_sale(id, fields, 990, 3) for id in range(4)]),
    ]:
        counts, seconds = run(profile, sales)
        print(f"{name}: {dict(counts)} in {seconds:.1f} s")
        assert counts["unfixable"] == 0

    # Every line brings its own denominator to this sum, and no choice of repairs can pass.
    hopeless = {**profile, "sale_equations": ["sum(gross / quantity) < 0"]}
    counts, seconds = run(hopeless, [draw_sale(0, fields, 990, 2)])
    print(f"a hopeless sum of 990 quotients: {seconds:.1f} s")
    assert counts["unfixable"] == 1 and seconds < 6


audit_random_profiles()
audit_large_runs()
