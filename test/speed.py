#!/usr/bin/env python3
"""Times the built program. Scripts run side by side, so this counts its own processor time."""
import sys
from fractions import Fraction

sys.dont_write_bytecode = True
from helpers.decimals import ROUNDINGS, printed
from helpers.draws import rng
from helpers.program import call
from helpers.samples import example_profile, sale_of, with_extra_sale_equations


def timed(name, limit, profile, sales):
    done = call(profile, sales)
    print(f"{name}: {done.cpu_seconds:.2f} s")
    assert done.cpu_seconds < limit, f"{name} took {done.cpu_seconds:.1f} s"
    assert done.returncode in (0, 1) and "by a fault" not in done.stderr, done.stderr[-500:]
    return done


def time_one_weighed_line():
    for decimals, count in [(3, 3_000), (10, 1_000)]:
        sales = [sale_of("A 0.35 19.90 6.99")] * count
        name = f"{count} sales of 0.35 at 19.90, with {decimals} price decimals"
        done = timed(name, 1, example_profile(max_price_decimals=decimals), sales)
        assert done.stdout == call(example_profile(max_price_decimals=decimals, split=False), sales).stdout
        surcharges = [invoice["records"][0]["surcharge"] for invoice in done.invoices()]
        assert surcharges == ["0.02"] * count


def draw_weighed_line(rounding):
    """The total comes from the true weight, which is then rounded to two decimals."""
    weight, price = Fraction(rng.randint(100, 1_500), 1_000), Fraction(rng.randint(199, 3_999), 100)
    quantity, total = ROUNDINGS["round"](weight, 2), ROUNDINGS[rounding](weight * price, 2)
    return f"A {printed(quantity, 2)} {printed(price, 2)} {printed(total, 2)}"


def time_any_weighed_lines():
    """Lines that have no split to find don't slow a batch, whichever way the rule is written."""
    for rounding, equations in [
        ("round", ["gross = round(quantity * unit_price, 2)"]),
        ("round_even", ["unit_price > 0", "round_even(unit_price * quantity, 2) = gross"]),
        ("truncate", ["gross = truncate(quantity * unit_price, 2)"]),
        ("round", ["abs(gross - quantity * unit_price) <= 0.01"]),
        ("round", ["abs(gross - round(quantity * unit_price, 2)) < 0.02"]),
        ("round", ["gross <= quantity * unit_price + 0.005", "gross >= quantity * unit_price - 0.005"]),
        ("round", ["gross = quantity * unit_price"]),
    ]:
        for decimals, limit in [(3, 2), (10, 6)]:
            profile = {**example_profile(max_price_decimals=decimals), "record_equations": equations}
            sales = [sale_of(draw_weighed_line(rounding)) for _ in range(2_000)]
            timed(f"2,000 weighed lines under {equations}, with {decimals} price decimals", limit, profile, sales)


def long_prices_under(equation):
    return with_extra_sale_equations(example_profile(max_price_decimals=10), equation)


def rounded_line(quantity, price):
    total = ROUNDINGS["round"](quantity * price, 2)
    return f"A {printed(quantity, 3)} {printed(price, 2)} {printed(total, 2)}"


def time_one_long_sale():
    """The owner's limit is 5 s. Scripts get a build that isn't optimized, and takes over twice as long."""
    lines = [rounded_line(Fraction(100 + 3 * i, 1_000), Fraction(199 + 7 * i, 100)) for i in range(990)]
    profile = long_prices_under("sum(quantity) = sum(gross / unit_price)")
    done = timed("a sale of 990 lines that can't pass a sum of quotients", 10, profile, [sale_of(*lines)])
    assert "sale 0 is unfixable: its records break `sum(quantity) = " in done.stderr


def time_any_long_sale():
    """Wherever an equation has its quotients, and whether or not the sale can pass it."""
    for equation in [
        "sum(quantity) = sum(gross / unit_price)",
        "sum(quantity) = round(sum(gross / unit_price), 12)",
        "abs(sum(quantity) - sum(gross / unit_price)) <= 0.0000000001",
        "sum(gross / unit_price) / sum(quantity) = 1",
        "sum(quantity / unit_price) = sum(gross / unit_price / unit_price)",
        "sum(gross / unit_price) < 0",
    ]:
        lines = [
            rounded_line(Fraction(rng.randint(100, 1_500), 1_000), Fraction(rng.randint(199, 3_999), 100))
            for _ in range(990)
        ]
        timed(f"990 random lines under {equation}", 20, long_prices_under(equation), [sale_of(*lines)])


time_one_weighed_line()
time_any_weighed_lines()
time_one_long_sale()
time_any_long_sale()
