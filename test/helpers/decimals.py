"""Rounds and prints exact numbers, without any of the program's arithmetic."""
import math
from fractions import Fraction


def rounding(to_integer):
    def apply(value, decimals):
        scale = 10 ** int(decimals)
        return Fraction(to_integer(abs(value) * scale), scale) * (-1 if value < 0 else 1)

    return apply


ROUNDINGS = {
    "round": rounding(lambda value: math.floor(value + Fraction(1, 2))),
    "round_even": rounding(round),
    "truncate": rounding(math.floor),
}


def printed(value, decimals):
    whole, fraction = divmod(math.floor(value * 10**decimals), 10**decimals)
    return f"{whole}.{fraction:0{decimals}}" if decimals else str(whole)


def cent_of(fields):
    return Fraction(1, 10 ** fields["amount"]["decimals"])
