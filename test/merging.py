#!/usr/bin/env python3
"""Compares the built program's --merge with adding up the repeats by hand, on random sales."""
import re
import sys
from collections import Counter
from fractions import Fraction

sys.dont_write_bytecode = True
from helpers.decimals import printed
from helpers.draws import draw_profile, draw_sale, rng, with_given_amounts
from helpers.program import call


def with_repeats(sale, fields):
    """Scans the sale's lines in any order and any number of times, some under another name or category."""
    lines = [dict(rng.choice(sale["lines"])) for _ in range(rng.randint(1, 7))]
    for line in lines:
        if rng.random() < 0.3:
            line.update(rng.choice([{"item": "item 0"}, {"tax_category": "exempt"}]))
        if "." in line["unit_price"] and rng.random() < 0.3:
            line["unit_price"] += "0"
    paid = sum(Fraction(line["total"]) for line in lines)
    return {**sale, "paid": printed(paid, fields["amount"]["decimals"]), "lines": lines}


def merged_by_hand(sale):
    """Returns the sale as staff would add it up, and the supplied lines in each of its own."""
    groups = {}
    for number, line in enumerate(sale["lines"], 1):
        key = (line["item"], line["tax_category"], Fraction(line["unit_price"]))
        groups.setdefault(key, []).append(number)
    lines = []
    for numbers in groups.values():
        scans = [sale["lines"][number - 1] for number in numbers]
        sums = {
            name: printed(sum(Fraction(scan.get(name, 0)) for scan in scans), 15)
            for name in ["quantity", "total", "discount"]
            if any(name in scan for scan in scans)
        }
        lines.append({**scans[0], **sums})
    return {**sale, "lines": lines}, list(groups.values())


def compare_merging(profile, sales):
    """Works out what --merge has to print from two runs without it, and counts each kind of answer."""

    def invoices(done):
        return {each["id"]: each for each in done.invoices()}

    def reports_in(done):
        # A build for tests also warns of slow tasks on standard error.
        return re.findall(r"invoice-fit: input line .*", done.stderr)

    by_hand = [merged_by_hand(sale) for sale in sales]
    plain = call(profile, sales)
    as_supplied, as_merged = invoices(plain), invoices(call(profile, [sale for sale, _ in by_hand]))
    reports = {re.search(r"sale (\d+) is unfixable", line)[1]: line for line in reports_in(plain)}
    counts, expected, expected_reports = Counter(), [], []
    for sale, groups in by_hand:
        id = sale["id"]
        if id in as_merged:
            counts["merged" if id in as_supplied else "only fitted by merging"] += 1
            for record in as_merged[id]["records"]:
                numbers = groups[record["line"] - 1]
                record["line"] = numbers[0]
                if len(numbers) > 1:
                    record["merged_lines"] = numbers
            expected.append(as_merged[id])
        elif id in as_supplied:
            counts["only fitted as supplied"] += 1
            expected.append(as_supplied[id])
        else:
            counts["unfixable"] += 1
            expected_reports.append(reports[id])

    done = call(profile, sales, "--merge")
    assert done.invoices() == expected, profile
    assert reports_in(done) == expected_reports, profile
    assert done.returncode == (1 if expected_reports else 0)
    return counts


def audit_merging():
    counts = Counter()
    for _ in range(120):
        profile = draw_profile()
        fields = profile["fields"]
        # Each sale is fitted up to four times, and the search for a split is slow with many decimals.
        fields["quantity"]["decimals"] = rng.choice([0, 1, 3])
        sales = [with_repeats(draw_sale(id, fields, 3, rng.choice([1, 3, 8])), fields) for id in range(30)]
        sales[15:] = [with_given_amounts(sale, fields) for sale in sales[15:]]
        counts += compare_merging(profile, sales)
    print("with --merge:", dict(counts))
    assert len(counts) == 4 and min(counts.values()) > 20


def audit_long_merge():
    """Merging mustn't take a pass over the lines for each item, or over an item's scans for each scan."""
    field = {"whole_digits": 11, "decimals": 2}
    profile = {
        "fields": {"quantity": field, "unit_price": field, "amount": field},
        "record_equations": ["gross = quantity * unit_price"],
        "repairs": {"max_price_change": {}},
    }
    scan = {"tax_category": "exempt", "quantity": 1, "unit_price": 1, "total": 1}
    lines = [{**scan, "item": f"item {at}" if at % 2 else "beer"} for at in range(200_000)]
    done = call(profile, [{"id": "0", "paid": len(lines), "lines": lines}], "--merge")
    print(f"100,000 scans of one item among 100,000 others: {done.seconds:.1f} s")
    [invoice] = done.invoices()
    beer, *others = invoice["records"]
    assert beer["merged_lines"] == list(range(1, 200_000, 2)) and len(others) == 100_000
    assert done.seconds < 20


audit_merging()
audit_long_merge()
