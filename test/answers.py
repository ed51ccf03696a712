#!/usr/bin/env python3
"""Asks the built program known questions and random ones. checker.py checks each answer."""
import random
import time
from collections import Counter
from fractions import Fraction

from checker import FALSE, PROVED, UNDECIDED, Question, ask, expand, names_in, parse

KNOWN = [
    (PROVED, "", "a^2 + b^2 + c^2 >= a*b + b*c + c*a"),
    (PROVED, "abc", "(a + b)*(b + c)*(c + a) >= 8*a*b*c"),
    (PROVED, "abcde", "a*b*c*d*e <= ((a + b + c + d + e)/5)^5"),
    (PROVED, "", "a^8 + b^8 + c^8 + d^8 + e^8 + f^8 + g^8 + h^8 >= 8*a*b*c*d*e*f*g*h"),
    (PROVED, "", "(a*x + b*y + c*z)^2 <= (a^2 + b^2 + c^2)*(x^2 + y^2 + z^2)"),
    (PROVED, "", "a^2*(a - b)*(a - c) + b^2*(b - a)*(b - c) + c^2*(c - a)*(c - b) >= 0"),
    (PROVED, "", "(a^2 + b^2 + c^2)^2 >= 3*(a^3*b + b^3*c + c^3*a)"),
    (PROVED, "abc", "(a^2 + 2)*(b^2 + 2)*(c^2 + 2) >= 9*(a*b + b*c + c*a)"),
    (PROVED, "abc", "(a^5 - a^2 + 3)*(b^5 - b^2 + 3)*(c^5 - c^2 + 3) >= (a + b + c)^3"),
    (PROVED, "abcd", "a^4 + b^4 + c^4 + d^4 + 2*a*b*c*d >= (a*b)^2 + (a*c)^2 + (a*d)^2"
                     " + (b*c)^2 + (b*d)^2 + (c*d)^2"),
    (PROVED, "x", "(1 + x)^10 >= 1 + 10*x"),
    (PROVED, "", "x^100 + 99 >= 100*x"),
    (PROVED, "", "a^2 + b^2 >= (2 - 1/10^40)*a*b"),
    (FALSE, "", "a^2 + b^2 >= (2 + 1/10^40)*a*b"),
    (FALSE, "ab", "a^3 + b^3 + c^3 >= 3*a*b*c"),
    (FALSE, "", "(x^2 - 2)^2 >= 1/10^12"),
    (FALSE, "abc", "a^3 + b^3 + c^3 - 3*a*b*c >= 440367/100000*(a - b)*(b - c)*(c - a)"),
    # Motzkin's and Schur's aren't such mixes until they're multiplied. The second try does Schur's.
    (UNDECIDED, "", "x^4*y^2 + x^2*y^4 + 1 >= 3*x^2*y^2"),
    (PROVED, "", "(x^2 + y^2 + 1)*(x^4*y^2 + x^2*y^4 + 1 - 3*x^2*y^2) >= 0"),
    (PROVED, "abc", "a*(a - b)*(a - c) + b*(b - a)*(b - c) + c*(c - a)*(c - b) >= 0"),
    (PROVED, "abc", "(a + b + c)*(a*(a - b)*(a - c) + b*(b - a)*(b - c) + c*(c - a)*(c - b)) >= 0"),
]

TRIANGLE = ["a + b >= c", "b + c >= a", "c + a >= b"]
CUBE = ["a <= 1", "b <= 1", "c <= 1"]
SPHERE = ["a^2 + b^2 + c^2 = 3"]

# Each of these has to be settled in under ten seconds. The first nine were asked for by name.
KNOWN_GIVEN = [
    (PROVED, "abc", "a*b + b*c + c*a - 2*a*b*c <= 7/27", ["a + b + c = 1"]),
    (PROVED, "abc", "a^2 + b^2 + c^2 >= a + b + c", ["a*b*c = 1"]),
    (PROVED, "abc", "a + b + c <= 3", SPHERE),
    (PROVED, "abc", "a^2*b*(a - b) + b^2*c*(b - c) + c^2*a*(c - a) >= 0", TRIANGLE),
    (PROVED, "abc", "a*(a - b)*(a - c) + b*(b - c)*(b - a) + c*(c - a)*(c - b) >= 0",
     ["a >= b >= c"]),
    (PROVED, "abc", "a + b + c - a*b - b*c - c*a <= 1", CUBE),
    (FALSE, "abc", "a^2*b + b^2*c + c^2*a <= 0.148", ["a + b + c = 1"]),
    (FALSE, "abc", "a + b + c >= a*b + b*c + c*a", ["a*b*c = 1"]),
    (FALSE, "abc", "a + b + c >= 2", SPHERE),
    (PROVED, "abc", "a^2*b + b^2*c + c^2*a <= 4/27", ["a + b + c = 1"]),
    (PROVED, "abcd", "a*b*c + b*c*d + c*d*a + d*a*b <= 1/27 + 176/27*a*b*c*d",
     ["a + b + c + d = 1"]),
    (PROVED, "abc", "(a + b)*(b + c)*(c + a) >= 4*(a + b + c - 1)", ["a*b*c = 1"]),
    (PROVED, "abcd", "a^2 + b^2 + c^2 + d^2 >= a + b + c + d", ["a*b*c*d = 1"]),
    (PROVED, "", "2*(a + b + c) - a*b*c <= 10", ["a^2 + b^2 + c^2 = 9"]),
    (PROVED, "abc", "a + b + c >= a*b + b*c + c*a", ["a*b + b*c + c*a + a*b*c = 4"]),
    (PROVED, "abc", "a^2 + b^2 + c^2 + 4*a*b*c <= 1/2", [*TRIANGLE, "a + b + c = 1"]),
    (PROVED, "abc", "2*(a^3 + b^3 + c^3) - (a^2*b + b^2*c + c^2*a) <= 3", CUBE),
    (PROVED, "", "3*(a*x + b*y + c*z) >= (a + b + c)*(x + y + z)", ["a >= b >= c", "x >= y >= z"]),
    (PROVED, "", "a <= 7/3", ["a + b + c = 5", "a*b + b*c + c*a = 8"]),
    (FALSE, "", "a <= 2.33", ["a + b + c = 5", "a*b + b*c + c*a = 8"]),
    (FALSE, "abc", "a + b + c <= 1.732", ["a^2 + b^2 + c^2 = 1"]),
    (FALSE, "abc", "a + b + c >= 1.74", ["a*b + b*c + c*a = 1"]),
    (FALSE, "abc", "a^2 + b^2 + c^2 + 4*a*b*c >= 0.4815", [*TRIANGLE, "a + b + c = 1"]),
    # The first needs the second try. The other fails, but only at irrational numbers.
    (PROVED, "abc", "a + b + c >= 3", ["a*b*c = 1"]),
    (UNDECIDED, "", "a + b <= 1", ["a^2 + b^2 = 3"]),
]

# The first try settles none of these.
SECOND_TRY = [
    (PROVED, "abc", "a^2*b + b^2*c + c^2*a >= 3*a*b*c", []),
    (PROVED, "abcde", "(a + b + c + d + e)^2 >= 4*(a*b + b*c + c*d + d*e + e*a)", []),
    (PROVED, "abc", "a^2*b + b^2*c + c^2*a + a*b*c <= 4/27*(a + b + c)^3", []),
    (PROVED, "abcd", "a^4*b + b^4*c + c^4*d + d^4*a >= a*b*c*d*(a + b + c + d)", []),
    (PROVED, "abc", "a*b + b*c + c*a - a*b*c <= 2", ["a^2 + b^2 + c^2 + a*b*c = 4"]),
    (PROVED, "abc", "a^2*b + b^2*c + c^2*a <= 2 + a*b*c", SPHERE),
    (PROVED, "", "a + b + c >= 3", ["a*b*c = 1", "a >= 0", "b >= 0", "0 <= c"]),
    (PROVED, "ab", "a^2*b + b^2*c + c^2*a >= 3*a*b*c", ["c >= 0"]),
    # These fail, but only at irrational numbers. The sum times the last two is a square.
    (UNDECIDED, "ab", "a + b <= 1", ["a^2 + b^2 = 3"]),
    (UNDECIDED, "", "a + b >= 0", ["a^2 + b^2 = 3"]),
    (UNDECIDED, "a", "a + b >= 0", ["a^2 + b^2 = 3"]),
    # These are true. Both tries miss the first. The other is planted, and has no second try. The
    # first misses its proof, since the numerical solution is singular and can't be narrowed.
    (UNDECIDED, "abcde", "a + b + c + d + e >= 5", ["a*b*c*d*e = 1"]),
    (UNDECIDED, "a",
     "c^2 + (2*a + 2*c + 4)^2 + (b + c)^2*(2 - 3*c) + (c - b)^2*(b + 2*b^2 + a*c - 10/9)"
     " + 16*(a + c)^2*(a*c + 3*a*b - a - 11/9) + a^2 + b^2 + c^2 >= 0",
     ["3*c <= 2", "b + 2*b^2 + a*c >= 10/9", "a*c + 3*a*b - a >= 11/9"]),
]


def random_polynomial(rng, degree, terms):
    return " + ".join(
        "*".join([f"({rng.randint(-4, 4)})", *rng.choices("abc", k=rng.randint(0, degree))])
        for _ in range(terms)
    )


def random_expression(rng, depth):
    """Returns an expression that's nested in any way, with parentheses that it may not need."""
    if depth == 0:
        return rng.choice(["a", "B", "x2", "x10", "0", "1", "3", "0.25", "1.5"])
    form = rng.choice([
        "{} + ({})", "{} - ({})", "-({}) + ({})", "({})*({})", "({})^2", "({})^0", "({})/3",
        "({})/(-2)^3", "1/2*({})", "a*({})*B^2", "({})/0.4*x2", "{}",
    ])
    return form.format(random_expression(rng, depth - 1), random_expression(rng, depth - 1))


def check_reading(rng):
    """Asks small inequalities of every shape, and expects both kinds of answer."""
    outcomes = Counter()
    for _ in range(300):
        sides = [random_expression(rng, rng.randint(0, 3)) for _ in range(2)]
        question = rng.choice([" >= ", " <= "]).join(sides)
        nonnegative = [name for name in names_in(question) if rng.random() < 0.6]
        outcomes[ask(Question(question, nonnegative), rng)] += 1
    assert outcomes[PROVED] >= 30 and outcomes[FALSE] >= 30, outcomes


def planted_question(rng):
    """Returns a question, its conditions and its answer. A known point meets the conditions."""
    nonnegative = "abc"[:rng.randint(0, 3)]
    point = {name: Fraction(rng.randint(0, 6), rng.randint(1, 3)) for name in "abc"}

    def value(text):
        return expand(parse(text), point).get((), 0)

    given, terms = [], [f"({random_polynomial(rng, 1, 3)})^2" for _ in range(2)]
    for sign in rng.choice([["="], [">="], ["=", "<="], [">=", "<="], ["<=", ">=", "<="]]):
        side = f"{rng.choice('abc')} + {random_polynomial(rng, 2, 3)}"
        limit = value(side) + {"=": 0, ">=": -1, "<=": 1}[sign]
        given.append(f"{side} {sign} {limit}")
        factor = random_polynomial(rng, 1, 2)
        weight = {"=": f"({factor})", ">=": f"({factor})^2", "<=": f"(-1)*({factor})^2"}[sign]
        terms.append(f"{weight}*({side} - ({limit}))")
    total = " + ".join([*terms, "a^2 + b^2 + c^2"])
    if rng.random() < 0.5:
        return PROVED, nonnegative, f"{total} >= 0", given
    return FALSE, nonnegative, f"{total} >= {value(total) + Fraction(1, 10)}", given


def check_conditions(rng):
    for expected, nonnegative, question, given in KNOWN_GIVEN:
        start = time.monotonic()
        assert ask(Question(question, nonnegative, given), rng) == expected, question
        assert time.monotonic() - start < 10, question
    assert ask(Question("a >= 5", "ab", ["a + b = -1"], is_possible=False), rng) == PROVED
    assert ask(Question("y^3 >= 5", "", ["1 <= x <= 0"], is_possible=False), rng) == PROVED
    assert ask(Question("x <= 3/2", "", ["x^2 = 2"], is_possible=False), rng) == PROVED
    for _ in range(80):
        expected, nonnegative, question, given = planted_question(rng)
        assert ask(Question(question, nonnegative, given), rng) == expected, (question, given)


def check_second_try(rng):
    for expected, nonnegative, question, given in SECOND_TRY:
        assert ask(Question(question, nonnegative, given), rng) == expected, question


def main():
    typist = random.Random(2)
    for expected, nonnegative, question in KNOWN:
        assert ask(Question(question, nonnegative)) == expected, question
        assert ask(Question(question, nonnegative), typist) == expected, question
    check_reading(typist)
    check_conditions(random.Random(3))
    check_second_try(random.Random(4))

    rng = random.Random(1)
    for _ in range(60):
        nonnegative = "abc"[:rng.randint(0, 3)]
        squares = " + ".join(
            f"{rng.choice('1' + nonnegative)}*({random_polynomial(rng, 2, 3)})^2" for _ in range(4)
        )
        squares += " + a^2 + b^2 + c^2"
        assert ask(Question(f"{squares} >= 0", nonnegative)) == PROVED, squares
        ask(Question(f"{squares} + 1 >= {random_polynomial(rng, 3, 3)}", nonnegative))

    # A large case: a dense sextic with no symmetry.
    squares = " + ".join(f"({random_polynomial(rng, 3, 8)})^2" for _ in range(30))
    assert ask(Question(f"{squares} >= 0")) == PROVED, squares


if __name__ == "__main__":
    main()
