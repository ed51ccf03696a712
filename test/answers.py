#!/usr/bin/env python3
"""Checks what the built program prints, with a parser and arithmetic that share nothing with it.

The claims begin at the parsed inequality, and have their own definition of what printed text means.
This begins at the typed text, and leaves the meaning to Python.
"""
import ast
import os
import random
import re
import subprocess
from collections import Counter
from fractions import Fraction

PROVED, FALSE, UNDECIDED = 0, 1, 3


def parse(text):
    return ast.parse(text.replace("^", "**").strip(), mode="eval").body


# A polynomial maps each monomial, which is a sorted tuple of names, to its coefficient.
def add(p, q, sign=1):
    total = {m: p.get(m, 0) + sign * q.get(m, 0) for m in {*p, *q}}
    return {m: c for m, c in total.items() if c}


def multiply(p, q):
    product = Counter()
    for m, c in p.items():
        for n, d in q.items():
            product[tuple(sorted(m + n))] += c * d
    return add(product, {})


def expand(node, values={}):
    match node:
        case ast.Constant(number):
            return add({(): Fraction(str(number))}, {})
        case ast.Name(name):
            return add({(): values[name]} if values else {(name,): Fraction(1)}, {})
        case ast.UnaryOp(ast.USub(), inner):
            return add({}, expand(inner, values), -1)
        case ast.BinOp(left, ast.Pow(), ast.Constant(exponent)):
            base, power = expand(left, values), {(): Fraction(1)}
            for _ in range(exponent):
                power = multiply(power, base)
            return power
    p, q = expand(node.left, values), expand(node.right, values)
    match node.op:
        case ast.Add():
            return add(p, q)
        case ast.Sub():
            return add(p, q, -1)
        case ast.Mult():
            return multiply(p, q)
        case ast.Div():
            return multiply(p, {(): 1 / q[()]})


def is_positive_term(node, nonnegative):
    match node:
        case ast.Constant() | ast.BinOp(_, ast.Pow(), ast.Constant(2)):
            return True
        case ast.Name(name):
            return name in nonnegative
        case ast.BinOp(left, ast.Mult() | ast.Div(), right):
            return is_positive_term(left, nonnegative) and is_positive_term(right, nonnegative)
    return False


def respelled(question, rng):
    """Returns the question as a coach might type it, mostly with no * at all."""
    spellings = {
        "*": ["", "", " ", "·", " × "], "^": ["^", "**", " ^ "], "-": ["-", "−"],
        ">=": [">=", "≥"], "<=": ["<=", "≤"], " ": ["", " "],
    }
    # A * has to stay before a digit, and after the divisor in (a + b)/2*c.
    tokens = r"\)/[\d.]+\*|\*(?!\d)|[<>]=|[-^ ]"
    return re.sub(tokens, lambda token: rng.choice(spellings.get(token[0], [token[0]])), question)


def nonneg_options(nonnegative, names, rng):
    listed = rng.sample(list(nonnegative), len(nonnegative))
    ways = [[",".join(listed)], [", ".join(listed)], listed] if listed else [[]]
    if set(listed) == set(names):
        ways.append(["all"])
    return [word for value in rng.choice(ways) for word in ("--nonneg", value)]


def names_in(question):
    names = set(re.findall(r"[A-Za-z]\d*", question))
    return sorted(names, key=lambda name: (name[0], int(name[1:] or -1)))


def check_heading(lines, question, nonnegative, context):
    """The first lines have to repeat each side, the relation and the conditions."""
    left, relation, right = re.split("([<>]=)", question)
    shown_left, shown_right = lines[0].split(": ")[1].split(f" {relation} ")
    assert expand(parse(shown_left)) == expand(parse(left)), context
    assert expand(parse(shown_right)) == expand(parse(right)), context
    real = ", ".join(name for name in names_in(question) if name not in nonnegative)
    limited = ", ".join(name for name in names_in(question) if name in nonnegative)
    groups = [f"real {real}"] * bool(real) + [f"{limited} >= 0"] * bool(limited)
    assert lines[1:] == [f"for all {' and all '.join(groups)}"] * bool(groups), context


def answer(question, nonnegative, rng=None):
    """Runs the program, checks what it prints, and returns its exit code.

    With an rng, the question is typed another way, but still checked against what it means.
    """
    names = names_in(question)
    if rng:
        arguments = [respelled(question, rng), *nonneg_options(nonnegative, names, rng)]
    else:
        arguments = [*(["--nonneg", ",".join(nonnegative)] if nonnegative else []), question]
    run = subprocess.run([os.environ["PROGRAM"], *arguments], capture_output=True, text=True)
    context = f"{arguments}\n{run.stdout}{run.stderr}"
    assert run.returncode in (PROVED, FALSE, UNDECIDED), context
    check_heading(run.stdout.split("\n\n")[0].splitlines(), question, nonnegative, context)
    left, relation, right = re.split("([<>]=)", question)
    larger, smaller = (left, right) if relation == ">=" else (right, left)
    difference = parse(f"({larger}) - ({smaller})")
    heading = run.stdout.split(":")[0]
    lines = run.stdout.split("\n\n")[1].splitlines()
    if run.returncode == PROVED:
        assert heading == "Proved" and expand(parse(lines[0])) == expand(difference), context
        total = {}
        for at, line in enumerate(lines[1:]):
            assert line.startswith("  + " if at else "  = "), context
            assert is_positive_term(parse(line[4:]), nonnegative), context
            total = add(total, expand(parse(line[4:])))
        assert total == expand(difference), context
    elif run.returncode == FALSE:
        point = lines.pop(0).removeprefix("At ").split(", ") if names else []
        values = {name: Fraction(value) for name, value in (each.split(" = ") for each in point)}
        assert list(values) == names, context
        assert heading == "False" and all(values[name] >= 0 for name in nonnegative), context
        assert expand(difference, values)[()] < 0, context
        left_value, right_value = (expand(parse(side), values).get((), 0) for side in (left, right))
        assert lines == [f"  left side  = {left_value}", f"  right side = {right_value}"], context
    else:
        assert heading == "Undecided", context
    return run.returncode


KNOWN = [
    (PROVED, "", "a^2 + b^2 + c^2 >= a*b + b*c + c*a"),
    (PROVED, "abc", "(a + b)*(b + c)*(c + a) >= 8*a*b*c"),
    (PROVED, "abcde", "a*b*c*d*e <= ((a + b + c + d + e)/5)^5"),
    (PROVED, "", "a^8 + b^8 + c^8 + d^8 + e^8 + f^8 + g^8 + h^8 >= 8*a*b*c*d*e*f*g*h"),
    (PROVED, "", "(a*x + b*y + c*z)^2 <= (a^2 + b^2 + c^2)*(x^2 + y^2 + z^2)"),
    (PROVED, "", "a^2*(a - b)*(a - c) + b^2*(b - a)*(b - c) + c^2*(c - a)*(c - b) >= 0"),
    (PROVED, "", "(a^2 + b^2 + c^2)^2 >= 3*(a^3*b + b^3*c + c^3*a)"),
    (PROVED, "abc", "(a^2 + 2)*(b^2 + 2)*(c^2 + 2) >= 9*(a*b + b*c + c*a)"),
    (PROVED, "abc", "(a^5 - a^2 + 3)*(b^5 - b^2 + 3)*(c^5 - c^2 + 3) >= (a + b + c)^3"),
    (PROVED, "abcd", "a^4 + b^4 + c^4 + d^4 + 2*a*b*c*d >= (a*b)^2 + (a*c)^2 + (a*d)^2"
                     " + (b*c)^2 + (b*d)^2 + (c*d)^2"),
    (PROVED, "x", "(1 + x)^10 >= 1 + 10*x"),
    (PROVED, "", "x^100 + 99 >= 100*x"),
    (PROVED, "", "a^2 + b^2 >= (2 - 1/10^40)*a*b"),
    (FALSE, "", "a^2 + b^2 >= (2 + 1/10^40)*a*b"),
    (FALSE, "ab", "a^3 + b^3 + c^3 >= 3*a*b*c"),
    (FALSE, "", "(x^2 - 2)^2 >= 1/10^12"),
    (FALSE, "abc", "a^3 + b^3 + c^3 - 3*a*b*c >= 440367/100000*(a - b)*(b - c)*(c - a)"),
    # Motzkin's and Schur's are true but aren't such mixes, until they're multiplied by something.
    (UNDECIDED, "", "x^4*y^2 + x^2*y^4 + 1 >= 3*x^2*y^2"),
    (PROVED, "", "(x^2 + y^2 + 1)*(x^4*y^2 + x^2*y^4 + 1 - 3*x^2*y^2) >= 0"),
    (UNDECIDED, "abc", "a*(a - b)*(a - c) + b*(b - a)*(b - c) + c*(c - a)*(c - b) >= 0"),
    (PROVED, "abc", "(a + b + c)*(a*(a - b)*(a - c) + b*(b - a)*(b - c) + c*(c - a)*(c - b)) >= 0"),
]


def random_polynomial(rng, degree, terms):
    return " + ".join(
        "*".join([f"({rng.randint(-4, 4)})", *rng.choices("abc", k=rng.randint(0, degree))])
        for _ in range(terms)
    )


def random_expression(rng, depth):
    """Returns an expression that's nested in any way, with parentheses that it may not need."""
    if depth == 0:
        return rng.choice(["a", "B", "x2", "x10", "0", "1", "3", "0.25", "1.5"])
    form = rng.choice([
        "{} + ({})", "{} - ({})", "-({}) + ({})", "({})*({})", "({})^2", "({})^0", "({})/3",
        "({})/(-2)^3", "1/2*({})", "a*({})*B^2", "({})/0.4*x2", "{}",
    ])
    return form.format(random_expression(rng, depth - 1), random_expression(rng, depth - 1))


def check_reading(rng):
    """Asks small inequalities of every shape, and expects both kinds of answer."""
    outcomes = Counter()
    for _ in range(300):
        sides = [random_expression(rng, rng.randint(0, 3)) for _ in range(2)]
        question = rng.choice([" >= ", " <= "]).join(sides)
        nonnegative = [name for name in names_in(question) if rng.random() < 0.6]
        outcomes[answer(question, nonnegative, rng)] += 1
    assert outcomes[PROVED] >= 30 and outcomes[FALSE] >= 30, outcomes


def main():
    typist = random.Random(2)
    for expected, nonnegative, question in KNOWN:
        assert answer(question, nonnegative) == expected, question
        assert answer(question, nonnegative, typist) == expected, question
    check_reading(typist)

    rng = random.Random(1)
    for _ in range(60):
        nonnegative = "abc"[:rng.randint(0, 3)]
        squares = " + ".join(
            f"{rng.choice('1' + nonnegative)}*({random_polynomial(rng, 2, 3)})^2" for _ in range(4)
        )
        squares += " + a^2 + b^2 + c^2"
        assert answer(f"{squares} >= 0", nonnegative) == PROVED, squares
        answer(f"{squares} + 1 >= {random_polynomial(rng, 3, 3)}", nonnegative)

    # A large case: a dense sextic with no symmetry.
    squares = " + ".join(f"({random_polynomial(rng, 3, 8)})^2" for _ in range(30))
    assert answer(f"{squares} >= 0", "") == PROVED, squares


if __name__ == "__main__":
    main()
