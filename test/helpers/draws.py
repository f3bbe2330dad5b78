"""Random sales and profiles, which are the same on every run of a script."""
import math
import random
from fractions import Fraction

from helpers.decimals import cent_of, printed

rng = random.Random(1)


def draw_sale(id, fields, line_count, digits):
    """Each total comes from a true quantity and price, which are then cut to fit their fields."""
    lines = []
    cents = fields["amount"]["decimals"]
    for number in range(line_count):
        quantity = 1 + Fraction(rng.randrange(10 ** (rng.randint(0, digits) + 15)), 10**15)
        quantity = rng.choice([quantity, math.floor(quantity)])
        price = Fraction(rng.randrange(10 ** (rng.randint(0, digits) + 16)), 10**16)
        lines.append({
            "item": f"item {number}",
            "tax_category": rng.choice(["ICMS 7", "ICMS 18", "exempt"]),
            "quantity": printed(quantity, fields["quantity"]["decimals"]),
            "unit_price": printed(price, min(fields["unit_price"]["decimals"] + id % 2, 15)),
            "total": printed(quantity * price, cents),
        })
    paid = sum(Fraction(line["total"]) for line in lines)
    return {"id": str(id), "paid": printed(paid, cents), "lines": lines}


def with_given_amounts(sale, fields):
    """Adds some of the three keys. Each is nothing, a few cents, any part of a total or all of it."""
    cents, cent = fields["amount"]["decimals"], cent_of(fields)

    def part_of(total):
        most = int(total / cent)
        return cent * rng.choice([0, min(rng.randint(1, 5), most), rng.randint(0, most), most])

    for line in sale["lines"]:
        if rng.random() < 0.4:
            discount = part_of(Fraction(line["total"]))
            line["total"] = printed(Fraction(line["total"]) - discount, cents)
            line["discount"] = printed(discount, cents)
    total = sum(Fraction(line["total"]) for line in sale["lines"])
    amounts = {name: part_of(total) for name in ["coupon", "freight"] if rng.random() < 0.7}
    amounts["paid"] = total - amounts.get("coupon", 0) + amounts.get("freight", 0)
    return {**sale, **{name: printed(amount, cents) for name, amount in amounts.items()}}


def draw_profile():
    def field():
        decimals = rng.choice([0, 2, 2, 3, 4, 10, 15])
        return {"whole_digits": rng.choice([3, 11, 18, 18]), "decimals": decimals}

    def limit():
        return {"amount": rng.choice(["0", "0.01", "1"]), "percent": rng.choice(["0", "1", "100"])}

    fields = {"quantity": field(), "unit_price": field(), "amount": field()}
    cents, decimals = fields["amount"]["decimals"], fields["unit_price"]["decimals"]
    rules = [
        f"gross = round(quantity * unit_price, {cents})",
        f"gross = round_even(quantity * unit_price, {cents})",
        f"gross = truncate(quantity * unit_price, {cents})",
        f"abs(gross - quantity * unit_price) <= {printed(Fraction(1, 10**cents), cents)}",
        f"unit_price = round(gross / quantity, {decimals})",
    ]
    sale_rules = [
        "paid = sum(gross) - sum(discount) + sum(surcharge) + sum(freight)",
        f"sum(gross) = round(sum(quantity * unit_price), {cents})",
        "sum(1) <= 4",
        "sum(surcharge) <= sum(discount)",
    ]
    repairs = {
        "max_price_change": limit(),
        "max_price_decimals": min(decimals + rng.choice([0, 0, 1, 8]), 15),
        "split": rng.random() < 0.6,
    }
    repairs.update({name: limit() for name in ["max_discount", "max_surcharge"] if rng.random() < 0.6})
    return {
        "fields": fields,
        "record_equations": [rng.choice(rules)],
        "sale_equations": rng.sample(sale_rules, rng.randint(0, 2)),
        "repairs": repairs,
    }
