#!/usr/bin/env python3
"""Runs the built program on random sales, and audits its output as a tax office would: from the
printed digits alone, with Python's own arithmetic and expression parser."""
import json
import math
import os
import random
import re
import subprocess
import time
from collections import Counter
from fractions import Fraction

AMOUNTS = ["gross", "discount", "surcharge", "total"]
GIVEN = ["given_discount", "freight"]
rng = random.Random(1)


def rounding(to_integer):
    def apply(value, decimals):
        scale = 10 ** int(decimals)
        return Fraction(to_integer(abs(value) * scale), scale) * (-1 if value < 0 else 1)

    return apply


FUNCTIONS = {
    "Fraction": Fraction,
    "round": rounding(lambda value: math.floor(value + Fraction(1, 2))),
    "round_even": rounding(round),
    "truncate": rounding(math.floor),
}


def compiled(equation):
    source = re.sub(r"[\d.]+", r'Fraction("\g<0>")', equation).replace(" = ", " == ")
    source = re.sub(r"sum\(((?:[^()]|\([^()]*\))*)\)", r"total_of('\1')", source)
    return compile(source, equation, "eval")


def printed(value, decimals):
    whole, fraction = divmod(math.floor(value * 10**decimals), 10**decimals)
    return f"{whole}.{fraction:0{decimals}}" if decimals else str(whole)


def read_field(digits, field, max_decimals=None):
    whole, fraction = re.fullmatch(r"(\d+)(?:\.(\d+))?", digits).groups("")
    assert len(whole) <= field["whole_digits"], digits
    assert field["decimals"] <= len(fraction) <= (max_decimals or field["decimals"]), digits
    return Fraction(digits)


def allowance(limit, base):
    return Fraction(limit.get("amount", 0)) + base * Fraction(limit.get("percent", 0)) / 100


def shares(amount, weights, cent):
    whole = sum(weights)
    exact = [amount * weight / whole if amount else 0 for weight in weights]
    rounded = [share - share % cent for share in exact]
    by_remainder = sorted(range(len(exact)), key=lambda at: -(exact[at] % cent))
    for at in by_remainder[: int((amount - sum(rounded)) / cent)]:
        rounded[at] += cent
    return rounded


def line_shares(amount, lines, cent):
    totals = {}
    for line in lines:
        totals.setdefault(line["tax_category"], []).append(Fraction(line["total"]))
    by_category = shares(amount, [sum(each) for each in totals.values()], cent)
    parts = {name: iter(shares(share, totals[name], cent)) for name, share in zip(totals, by_category)}
    return [next(parts[line["tax_category"]]) for line in lines]


def given_amounts(sale, cent):
    """Returns what each line's records have to add up to. A sale without the keys prints none."""
    lines = sale["lines"]
    if not ("coupon" in sale or "freight" in sale or any("discount" in line for line in lines)):
        return [{} for _ in lines]
    coupons = line_shares(Fraction(sale.get("coupon", 0)), lines, cent)
    freights = line_shares(Fraction(sale.get("freight", 0)), lines, cent)
    return [
        {"given_discount": Fraction(line.get("discount", 0)) + coupon, "freight": freight}
        for line, coupon, freight in zip(lines, coupons, freights)
    ]


def cent_of(fields):
    return Fraction(1, 10 ** fields["amount"]["decimals"])


def audit_line(profile, line, given, records):
    """Returns the values of the line's records."""
    fields, repairs = profile["fields"], profile["repairs"]
    listed, quantity = Fraction(line["unit_price"]), Fraction(line["quantity"])
    rows = []
    for record in records:
        assert (record["item"], record["tax_category"]) == (line["item"], line["tax_category"])
        row = {name: read_field(record[name], fields["amount"]) for name in AMOUNTS}
        assert list(record)[8:] == ["surcharge", *given, "total"]
        for name in GIVEN:
            row[name] = read_field(record[name], fields["amount"]) if given else 0
        row["quantity"] = read_field(record["quantity"], fields["quantity"])
        row["unit_price"] = read_field(
            record["unit_price"], fields["unit_price"], repairs["max_price_decimals"]
        )
        assert row["total"] == row["gross"] - row["discount"] + row["surcharge"] + row["freight"]
        assert abs(row["unit_price"] - listed) <= allowance(repairs["max_price_change"], listed)
        adjustments = {"discount": row["discount"] - row["given_discount"], "surcharge": row["surcharge"]}
        for name, size in adjustments.items():
            assert 0 <= size <= allowance(repairs.get(f"max_{name}", {}), Fraction(line["total"]))
            assert (size > 0) == (record["repair"] == name)
        assert (len(records) > 1) == (record["repair"] == "split")
        assert record["repair"] != "unchanged" or row["unit_price"] == listed
        assert row["quantity"] > 0 and (quantity % 1 or not row["quantity"] % 1)
        rows.append(row)

    assert sum(row["quantity"] for row in rows) == quantity
    gross = Fraction(line["total"]) + Fraction(line.get("discount", 0))
    assert sum(row["total"] + row["given_discount"] - row["freight"] for row in rows) == gross
    weights = [row["gross"] for row in rows] if len(rows) > 1 else [1]
    for name, amount in given.items():
        assert [row[name] for row in rows] == shares(amount, weights, cent_of(fields))
    if len(rows) > 1:
        low, high = rows
        steps = [Fraction(1, 10**decimals) for decimals in range(16)]
        assert repairs["split"] and high["unit_price"] - low["unit_price"] in steps
    return rows


def call(profile, sales, *options):
    with open("profile.json", "w") as file:
        json.dump(profile, file)
    return subprocess.run(
        [os.environ["PROGRAM"], "--profile", "profile.json", *options],
        input="".join(json.dumps(sale) + "\n" for sale in sales),
        capture_output=True,
        text=True,
    )


def run(profile, sales):
    """Audits one run, and returns how often each repair was used and how many sales had none."""
    started = time.monotonic()
    done = call(profile, sales)
    seconds = time.monotonic() - started
    invoices = [json.loads(line) for line in done.stdout.splitlines()]
    reported = re.findall(r"sale (\d+) is unfixable", done.stderr)
    assert done.returncode == (1 if reported else 0), (profile, done.stderr[-500:])
    answered = [int(id) for id in [invoice["id"] for invoice in invoices] + reported]
    assert sorted(answered) == list(range(len(sales)))
    assert answered[: len(invoices)] == sorted(answered[: len(invoices)]), "invoices are out of order"

    record_equations = [compiled(each) for each in profile["record_equations"]]
    sale_equations = [compiled(each) for each in profile["sale_equations"]]
    counts = Counter(unfixable=len(reported))
    for invoice in invoices:
        sale = sales[int(invoice["id"])]
        by_line = [[] for _ in sale["lines"]]
        for record in invoice["records"]:
            by_line[record["line"] - 1].append(record)
            counts[record["repair"]] += 1
        lines = zip(sale["lines"], given_amounts(sale, cent_of(profile["fields"])), by_line)
        rows = [row for each in lines for row in audit_line(profile, *each)]
        assert all(eval(each, FUNCTIONS, row) for each in record_equations for row in rows), invoice

        paid = read_field(invoice["paid"], profile["fields"]["amount"])
        assert paid == Fraction(sale["paid"]) == sum(row["total"] for row in rows)
        names = {"paid": paid, "total_of": lambda term: sum(eval(term, FUNCTIONS, r) for r in rows)}
        assert all(eval(each, FUNCTIONS, names) for each in sale_equations), invoice
    return counts, seconds


def draw_sale(id, fields, line_count, digits):
    """Each total comes from a true quantity and price, which are then cut to fit their fields."""
    lines = []
    cents = fields["amount"]["decimals"]
    for number in range(line_count):
        quantity = 1 + Fraction(rng.randrange(10 ** (rng.randint(0, digits) + 15)), 10**15)
        quantity = rng.choice([quantity, math.floor(quantity)])
        price = Fraction(rng.randrange(10 ** (rng.randint(0, digits) + 16)), 10**16)
        lines.append({
            "item": f"item {number}",
            "tax_category": rng.choice(["ICMS 7", "ICMS 18", "exempt"]),
            "quantity": printed(quantity, fields["quantity"]["decimals"]),
            "unit_price": printed(price, min(fields["unit_price"]["decimals"] + id % 2, 15)),
            "total": printed(quantity * price, cents),
        })
    paid = sum(Fraction(line["total"]) for line in lines)
    return {"id": str(id), "paid": printed(paid, cents), "lines": lines}


def with_given_amounts(sale, fields):
    """Adds some of the three keys. Each is nothing, a few cents, any part of a total or all of it."""
    cents, cent = fields["amount"]["decimals"], cent_of(fields)

    def part_of(total):
        most = int(total / cent)
        return cent * rng.choice([0, min(rng.randint(1, 5), most), rng.randint(0, most), most])

    for line in sale["lines"]:
        if rng.random() < 0.4:
            discount = part_of(Fraction(line["total"]))
            line["total"] = printed(Fraction(line["total"]) - discount, cents)
            line["discount"] = printed(discount, cents)
    total = sum(Fraction(line["total"]) for line in sale["lines"])
    amounts = {name: part_of(total) for name in ["coupon", "freight"] if rng.random() < 0.7}
    amounts["paid"] = total - amounts.get("coupon", 0) + amounts.get("freight", 0)
    return {**sale, **{name: printed(amount, cents) for name, amount in amounts.items()}}


def draw_profile():
    def field():
        decimals = rng.choice([0, 2, 2, 3, 4, 10, 15])
        return {"whole_digits": rng.choice([3, 11, 18, 18]), "decimals": decimals}

    def limit():
        return {"amount": rng.choice(["0", "0.01", "1"]), "percent": rng.choice(["0", "1", "100"])}

    fields = {"quantity": field(), "unit_price": field(), "amount": field()}
    cents, decimals = fields["amount"]["decimals"], fields["unit_price"]["decimals"]
    rules = [
        f"gross = round(quantity * unit_price, {cents})",
        f"gross = round_even(quantity * unit_price, {cents})",
        f"gross = truncate(quantity * unit_price, {cents})",
        f"abs(gross - quantity * unit_price) <= {printed(Fraction(1, 10**cents), cents)}",
        f"unit_price = round(gross / quantity, {decimals})",
    ]
    sale_rules = [
        "paid = sum(gross) - sum(discount) + sum(surcharge) + sum(freight)",
        f"sum(gross) = round(sum(quantity * unit_price), {cents})",
        "sum(1) <= 4",
        "sum(surcharge) <= sum(discount)",
    ]
    repairs = {
        "max_price_change": limit(),
        "max_price_decimals": min(decimals + rng.choice([0, 0, 1, 8]), 15),
        "split": rng.random() < 0.6,
    }
    repairs.update({name: limit() for name in ["max_discount", "max_surcharge"] if rng.random() < 0.6})
    return {
        "fields": fields,
        "record_equations": [rng.choice(rules)],
        "sale_equations": rng.sample(sale_rules, rng.randint(0, 2)),
        "repairs": repairs,
    }


def audit_random_profiles(has_given_amounts):
    counts = Counter()
    for _ in range(150):
        profile = draw_profile()
        fields = profile["fields"]
        sales = [draw_sale(id, fields, rng.randint(1, 4), rng.choice([1, 3, 8])) for id in range(30)]
        if has_given_amounts:
            sales = [with_given_amounts(sale, fields) for sale in sales]
        counts += run(profile, sales)[0]
    print("with given amounts:" if has_given_amounts else "random profiles:", dict(counts))
    assert len(counts) == 6 and min(counts.values()) > 100


def audit_large_runs():
    """With a cent's freedom in the price and splits, rounding alone leaves nothing unfixable."""
    fields = {
        "quantity": {"whole_digits": 11, "decimals": 4},
        "unit_price": {"whole_digits": 11, "decimals": 2},
        "amount": {"whole_digits": 13, "decimals": 2},
    }
    profile = {
        "fields": fields,
        "record_equations": ["gross = round(quantity * unit_price, 2)"],
        "sale_equations": ["sum(1) <= 990", "sum(gross) = round(sum(quantity * unit_price), 2)"],
        "repairs": {
            "max_price_change": {"amount": "0.01", "percent": "0.1"},
            "max_price_decimals": 4,
            "split": True,
            "max_discount": {"amount": "1"},
            "max_surcharge": {"amount": "1"},
        },
    }
    for name, sales in [
        ("10,000 sales", [draw_sale(id, fields, 3, 3) for id in range(10_000)]),
        ("sales of 990 lines", [draw_sale(id, fields, 990, 3) for id in range(4)]),
    ]:
        counts, seconds = run(profile, sales)
        print(f"{name}: {dict(counts)} in {seconds:.1f} s")
        assert counts["unfixable"] == 0

    # Every line brings its own denominator to this sum, and no choice of repairs can pass.
    hopeless = {**profile, "sale_equations": ["sum(gross / quantity) < 0"]}
    counts, seconds = run(hopeless, [draw_sale(0, fields, 990, 2)])
    print(f"a hopeless sum of 990 quotients: {seconds:.1f} s")
    assert counts["unfixable"] == 1 and seconds < 6

    # Sharing mustn't take a pass over the lines for each category.
    sale = draw_sale(0, fields, 15_000, 2)
    for number, line in enumerate(sale["lines"]):
        line["tax_category"] = f"category {number % 10_000}"
    sale.update(coupon="12345.67", freight="89.01")
    sale["paid"] = printed(Fraction(sale["paid"]) - Fraction("12256.66"), 2)
    counts, seconds = run({**profile, "sale_equations": []}, [sale])
    print(f"a coupon and freight over 10,000 categories: {seconds:.1f} s")
    assert counts["unfixable"] == 0 and seconds < 6


if __name__ == "__main__":
    audit_random_profiles(has_given_amounts=False)
    audit_large_runs()
    audit_random_profiles(has_given_amounts=True)
