"""Short ways for scripts to write sales and profiles."""
import json
from fractions import Fraction
from pathlib import Path

from helpers.decimals import printed


def sale_of(*written):
    """Each line is an item, a quantity, a price and a total, as in "A 2 4.50 9.00"."""
    keys = ["item", "quantity", "unit_price", "total"]
    lines = [{"tax_category": "T", **dict(zip(keys, line.split()))} for line in written]
    return {"id": "0", "paid": printed(sum(Fraction(line["total"]) for line in lines), 2), "lines": lines}


def example_profile(**repairs):
    """The profile in examples/, with these settings of its repairs changed."""
    source = Path(__file__).parents[2] / "examples" / "profile.json"
    return with_repairs(json.loads(source.read_text()), **repairs)


def with_repairs(profile, **repairs):
    return {**profile, "repairs": {**profile["repairs"], **repairs}}


def with_extra_sale_equations(profile, *equations):
    return {**profile, "sale_equations": [*profile["sale_equations"], *equations]}
