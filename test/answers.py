#!/usr/bin/env python3
"""Asks the built program known questions and random ones. checker.py checks each answer."""
import math
import random
import time
from collections import Counter
from fractions import Fraction

from checker import FALSE, PROVED, Question, ask, expand, names_in, parse
from known import GIVEN, KNOWN, PLAIN, SECOND_TRY


def random_polynomial(rng, degree, terms):
    return " + ".join(
        "*".join([f"({rng.randint(-4, 4)})", *rng.choices("abc", k=rng.randint(0, degree))])
        for _ in range(terms)
    )


def random_expression(rng, depth):
    """Returns an expression that's nested in any way, with parentheses that it may not need."""
    if depth == 0:
        return rng.choice(["a", "B", "x2", "x10", "0", "1", "3", "0.25", "1.5"])
    form = rng.choice([
        "{} + ({})", "{} - ({})", "-({}) + ({})", "({})*({})", "({})^2", "({})^0", "({})/3",
        "({})/(-2)^3", "1/2*({})", "a*({})*B^2", "({})/0.4*x2", "{}",
    ])
    return form.format(random_expression(rng, depth - 1), random_expression(rng, depth - 1))


def check_reading(rng):
    """Asks small inequalities of every shape, and expects both kinds of answer."""
    outcomes = Counter()
    for _ in range(300):
        sides = [random_expression(rng, rng.randint(0, 3)) for _ in range(2)]
        question = rng.choice([" >= ", " <= "]).join(sides)
        nonnegative = [name for name in names_in(question) if rng.random() < 0.6]
        outcomes[ask(Question(question, nonnegative), rng)] += 1
    assert outcomes[PROVED] >= 30 and outcomes[FALSE] >= 30, outcomes


def planted_question(rng):
    """Returns an answer, and a question that has it. A known point meets its conditions."""
    nonnegative = "abc"[:rng.randint(0, 3)]
    point = {name: Fraction(rng.randint(0, 6), rng.randint(1, 3)) for name in "abc"}

    def value(text):
        return expand(parse(text), point).get((), 0)

    given, terms = [], [f"({random_polynomial(rng, 1, 3)})^2" for _ in range(2)]
    for sign in rng.choice([["="], [">="], ["=", "<="], [">=", "<="], ["<=", ">=", "<="]]):
        side = f"{rng.choice('abc')} + {random_polynomial(rng, 2, 3)}"
        limit = value(side) + {"=": 0, ">=": -1, "<=": 1}[sign]
        given.append(f"{side} {sign} {limit}")
        factor = random_polynomial(rng, 1, 2)
        weight = {"=": f"({factor})", ">=": f"({factor})^2", "<=": f"(-1)*({factor})^2"}[sign]
        terms.append(f"{weight}*({side} - ({limit}))")
    total = " + ".join([*terms, "a^2 + b^2 + c^2"])
    if rng.random() < 0.5:
        return PROVED, Question(f"{total} >= 0", nonnegative, given)
    return FALSE, Question(f"{total} >= {value(total) + Fraction(1, 10)}", nonnegative, given)


def check_known(topic, rng, seconds=math.inf):
    """Asks each known problem of this topic as it's written, and again as a coach might type it."""
    for its_topic, expected, nonnegative, text, given in KNOWN:
        if its_topic != topic:
            continue
        for typist in None, rng:
            start = time.monotonic()
            assert ask(Question(text, nonnegative, given), typist) == expected, (text, given)
            assert time.monotonic() - start < seconds, (text, given)


def check_impossible(rng):
    """No fractions meet these conditions, so each proof has to end with the warning."""
    assert ask(Question("a >= 5", "ab", ["a + b = -1"], is_possible=False), rng) == PROVED
    assert ask(Question("y^3 >= 5", "", ["1 <= x <= 0"], is_possible=False), rng) == PROVED
    assert ask(Question("x <= 3/2", "", ["x^2 = 2"], is_possible=False), rng) == PROVED


def check_planted(rng):
    for _ in range(80):
        expected, question = planted_question(rng)
        assert ask(question, rng) == expected, question


def check_sums_of_squares(rng):
    for _ in range(60):
        nonnegative = "abc"[:rng.randint(0, 3)]
        squares = " + ".join(
            f"{rng.choice('1' + nonnegative)}*({random_polynomial(rng, 2, 3)})^2" for _ in range(4)
        )
        squares += " + a^2 + b^2 + c^2"
        assert ask(Question(f"{squares} >= 0", nonnegative)) == PROVED, squares
        ask(Question(f"{squares} + 1 >= {random_polynomial(rng, 3, 3)}", nonnegative))

    # A large case: a dense sextic with no symmetry.
    squares = " + ".join(f"({random_polynomial(rng, 3, 8)})^2" for _ in range(30))
    assert ask(Question(f"{squares} >= 0")) == PROVED, squares


def main():
    rng = random.Random(2)
    check_known(PLAIN, rng)
    check_reading(rng)

    rng = random.Random(3)
    check_known(GIVEN, rng, seconds=10)
    check_impossible(rng)
    check_planted(rng)

    check_known(SECOND_TRY, random.Random(4))
    check_sums_of_squares(random.Random(1))


if __name__ == "__main__":
    main()
