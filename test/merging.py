#!/usr/bin/env python3
"""Compares the built program's --merge with adding up the repeats by hand, on random sales."""
import re
import sys
from collections import Counter
from fractions import Fraction

sys.dont_write_bytecode = True
from helpers.decimals import printed
from helpers.draws import draw_profile, draw_sale, rng, with_given_amounts
from helpers.program import call
from helpers.samples import example_profile, sale_of, with_extra_sale_equations, with_repairs


def with_repeats(sale, fields):
    """Scans the sale's lines in any order and any number of times, some under another name or category."""
    lines = [dict(rng.choice(sale["lines"])) for _ in range(rng.randint(1, 7))]
    for line in lines:
        if rng.random() < 0.3:
            line.update(rng.choice([{"item": "item 0"}, {"tax_category": "exempt"}]))
        if "." in line["unit_price"] and rng.random() < 0.3:
            line["unit_price"] += "0"
    paid = sum(Fraction(line["total"]) for line in lines)
    return {**sale, "paid": printed(paid, fields["amount"]["decimals"]), "lines": lines}


def merged_by_hand(sale):
    """Returns the sale as staff would add it up, and the supplied lines in each of its own."""
    groups = {}
    for number, line in enumerate(sale["lines"], 1):
        key = (line["item"], line["tax_category"], Fraction(line["unit_price"]))
        groups.setdefault(key, []).append(number)
    lines = []
    for numbers in groups.values():
        scans = [sale["lines"][number - 1] for number in numbers]
        sums = {
            name: printed(sum(Fraction(scan.get(name, 0)) for scan in scans), 15)
            for name in ["quantity", "total", "discount"]
            if any(name in scan for scan in scans)
        }
        lines.append({**scans[0], **sums})
    return {**sale, "lines": lines}, list(groups.values())


def invoices_by_id(done):
    return {invoice["id"]: invoice for invoice in done.invoices()}


def reports_in(done):
    # A build for tests also warns of slow tasks on standard error.
    return re.findall(r"invoice-fit: input line .*", done.stderr)


def invoices_merged_by_hand(profile, sales):
    """Their records name the supplied lines, as those of --merge do."""
    by_hand = {sale["id"]: merged_by_hand(sale) for sale in sales}
    invoices = invoices_by_id(call(profile, [merged for merged, _ in by_hand.values()]))
    for id, invoice in invoices.items():
        _, groups = by_hand[id]
        for record in invoice["records"]:
            numbers = groups[record["line"] - 1]
            record["line"] = numbers[0]
            if len(numbers) > 1:
                record["merged_lines"] = numbers
    return invoices


def compare_merging(profile, sales, stuck=()):
    """Works out what --merge has to print from runs without it, and counts each kind of answer.

    A run that gets stuck with splits gives them up by itself, and its output doesn't show that it did.
    So `stuck` names the attempts that are known to end that way for these sales."""
    unsplit = with_repairs(profile, split=False)
    plain = call(profile, sales)
    attempts = {  # in README.md's order
        "merged": invoices_merged_by_hand(profile, sales),
        "as supplied": invoices_by_id(plain),
        "merged without splits": invoices_merged_by_hand(unsplit, sales),
        "as supplied without splits": invoices_by_id(call(unsplit, sales)),
    }
    for name in stuck:
        assert attempts[name] and attempts[name] == attempts[f"{name} without splits"]
        attempts[name] = {}

    reports = {re.search(r"sale (\d+) is unfixable", line)[1]: line for line in reports_in(plain)}
    counts, expected, expected_reports = Counter(), [], []
    for sale in sales:
        id = sale["id"]
        first = next((name for name, invoices in attempts.items() if id in invoices), None)
        if first:
            counts["only fitted by merging" if id in reports else first] += 1
            expected.append(attempts[first][id])
        else:
            counts["unfixable"] += 1
            expected_reports.append(reports[id])

    done = call(profile, sales, "--merge")
    assert done.invoices() == expected, profile
    assert reports_in(done) == expected_reports, profile
    assert done.returncode == (1 if expected_reports else 0)
    return counts


def audit_merging():
    counts = Counter()
    for _ in range(120):
        profile = draw_profile()
        fields = profile["fields"]
        # Each sale is fitted up to four times, and the search for a split is slow with many decimals.
        fields["quantity"]["decimals"] = rng.choice([0, 1, 3])
        sales = [with_repeats(draw_sale(id, fields, 3, rng.choice([1, 3, 8])), fields) for id in range(30)]
        sales[15:] = [with_given_amounts(sale, fields) for sale in sales[15:]]
        counts += compare_merging(profile, sales)
    print("with --merge:", dict(counts))
    assert len(counts) == 4 and min(counts.values()) > 20


def audit_giving_up_splits():
    """The random sales never get stuck with splits, so these were picked because they do."""
    rounded_sum = "sum(gross) = round(sum(quantity * unit_price), 2)"
    quotients = "abs(sum(quantity) - sum(gross / unit_price)) <= 0.00001"
    profile = with_extra_sale_equations(example_profile(), quotients, rounded_sum)
    sale = sale_of(
        "A 6 13.35 80.11", "B 3 4.31 12.91", "C 0.802 4.93 3.95",
        "D 0.965 4.93 4.75", "E 7 6.84 47.84", "A 24 13.35 320.44",
    )
    assert compare_merging(profile, [sale], stuck=["merged"]) == {"as supplied": 1}

    profile = with_extra_sale_equations(example_profile(), rounded_sum, "sum(1) <= 6")
    profile["record_equations"] = ["abs(gross - quantity * unit_price) <= 0.01"]
    both = ["merged", "as supplied"]
    sale = sale_of(
        "A 7 5.59 39.10", "B 8 11.63 93.00", "C 150 7.50 1125.66",
        "D 150 10.38 1556.76", "E 22 1.81 39.85", "E 150 1.81 271.06",
    )
    assert compare_merging(profile, [sale], stuck=both) == {"merged without splits": 1}

    sale = sale_of(
        "A 29 9.14 265.00", "B 300 16.53 4959.60", "C 300 13.99 4195.59",
        "D 150 11.81 1771.96", "E 0.800 13.52 10.81", "A 150 9.14 1370.76",
    )
    assert compare_merging(profile, [sale], stuck=["as supplied"]) == {"as supplied without splits": 1}


def audit_long_merge():
    """Merging mustn't take a pass over the lines for each item, or over an item's scans for each scan."""
    field = {"whole_digits": 11, "decimals": 2}
    profile = {
        "fields": {"quantity": field, "unit_price": field, "amount": field},
        "record_equations": ["gross = quantity * unit_price"],
        "repairs": {"max_price_change": {}},
    }
    scan = {"tax_category": "exempt", "quantity": 1, "unit_price": 1, "total": 1}
    lines = [{**scan, "item": f"item {at}" if at % 2 else "beer"} for at in range(200_000)]
    done = call(profile, [{"id": "0", "paid": len(lines), "lines": lines}], "--merge")
    print(f"100,000 scans of one item among 100,000 others: {done.seconds:.1f} s")
    [invoice] = done.invoices()
    beer, *others = invoice["records"]
    assert beer["merged_lines"] == list(range(1, 200_000, 2)) and len(others) == 100_000
    assert done.seconds < 20


audit_merging()
audit_giving_up_splits()
audit_long_merge()
