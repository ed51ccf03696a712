#!/usr/bin/env python3
"""Checks that a condition which a proof doesn't need can't lose that proof."""
import functools
import random
import time

from checker import PROVED, Question, ask, names_in
from known import TRIANGLE

SUM = "a + b + c + d >= 4"
CYCLE = "a^2*b + b^2*c + c^2*d + d^2*a >= 4"
PAIRS = "a*b + b*c + c*a - a*b*c <= 2"


@functools.cache
def seconds_allowed():
    """It's 10 for a release, which takes half a second over this problem.

    Without --thorough, `stet test --scripts` makes a build that's several times slower.
    """
    start = time.monotonic()
    ask(Question(PAIRS, "abc", ["a^2 + b^2 + c^2 + a*b*c = 4"]))
    return max(10, int(16 * (time.monotonic() - start)))


def check_proved(question, nonnegative, given):
    options = ["--time", f"{seconds_allowed()}s"]
    assert ask(Question(question, nonnegative, given), options=options) == PROVED, (question, given)


def check_spare_bounds():
    check_proved(SUM, "abcd", ["a*b*c*d = 1", *TRIANGLE])
    check_proved(SUM, "abcd", ["a*b*c*d = 1", "a <= 2", "b <= 3", "c <= 4", "d <= 5"])
    check_proved(CYCLE, "abcd", ["a*b*c*d = 1", "a + b <= 5"])
    check_proved(PAIRS, "abc", ["a^2 + b^2 + c^2 + a*b*c = 4", "a <= 2", "b <= 3"])


# Each is proved at once, and all ones meet its conditions.
QUICK = [
    (SUM, "abcd", ["a*b*c*d = 1"]),
    (SUM, "", ["a*b*c*d = 1", "a >= 0", "b >= 0", "c >= 0", "d >= 0"]),
    (CYCLE, "abcd", ["a*b*c*d = 1"]),
    (PAIRS, "abc", ["a^2 + b^2 + c^2 + a*b*c = 4"]),
    ("a^2*b + b^2*c + c^2*a >= 3*a*b*c", "abc", []),
    ("a^4*b + b^4*c + c^4*d + d^4*a >= a*b*c*d*(a + b + c + d)", "abcd", []),
    ("a^2*b*(a - b) + b^2*c*(b - c) + c^2*a*(c - a) >= 0", "abc", TRIANGLE),
    ("a^4 + b^4 + c^4 + 2027^4 >= 4*2027*a*b*c", "", []),
]

# All ones meet these too.
BOUNDS = [
    "{x} <= {n}", "{x} >= 1/{n}", "{x} + {y} <= {n}", "{x} + {y} >= {z}", "{x}*{y} <= {n}",
    "{x}^2 + {y}^2 <= {n}",
]
EQUATIONS = ["{x}^2 + {y} = 2*{z}", "{x} + {n}*{y} = {n} + {z}"]


# Each makes a different part of the search for fractions costly. All ones meet them.
POWERS = [
    "a^{n} + b^{n} = 2", "a^{n} + b = 2", "a^{n} + b^2 = 2", "a^{n}*b^{n} = 1", "a^{n} = 1",
    "a^{n} = b^{m}", "a^{n} + b^{n} <= 2", "a^{n} + b^{m} = 2*c^{n}",
]


def check_high_powers(rng):
    for form in POWERS:
        n = rng.randint(1000, 3000)
        question, nonnegative, needed = rng.choice([
            ("a^2 + b^2 >= 2*a*b", "", []),
            ("a^2 + b^2 >= 2", "", ["a + b = 2"]),
            ("a + b + c >= 3", "abc", ["a*b*c = 1"]),
        ])
        check_proved(question, nonnegative, [form.format(n=n, m=n - 1), *needed])


def check_drawn(rng):
    """Shuffles some spare conditions into each quick problem."""
    for question, nonnegative, needed in QUICK:
        given = list(needed)
        for choices in [BOUNDS] * rng.choice([2, 4, 20]) + [EQUATIONS] * rng.randint(0, 1):
            x, y, z = rng.sample(names_in(question), 3)
            given.append(rng.choice(choices).format(x=x, y=y, z=z, n=rng.randint(3, 9)))
        rng.shuffle(given)
        check_proved(question, nonnegative, given)


def main():
    check_spare_bounds()
    check_drawn(random.Random(1))
    check_high_powers(random.Random(2))


if __name__ == "__main__":
    main()
