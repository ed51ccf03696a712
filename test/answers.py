#!/usr/bin/env python3
"""Checks what the built program prints, with a parser and arithmetic that share nothing with it.

The claims begin at the parsed inequality, and have their own definition of what printed text means.
This begins at the typed text, and leaves the meaning to Python.
"""
import ast
import os
import random
import re
import subprocess
import time
from collections import Counter
from fractions import Fraction

PROVED, FALSE, UNDECIDED = 0, 1, 3
REMARK = "The divisor is 0 only where every variable is 0, and the inequality holds there too."


def parse(text):
    return ast.parse(text.replace("^", "**").strip(), mode="eval").body


# A polynomial maps each monomial, which is a sorted tuple of names, to its coefficient.
def add(p, q, sign=1):
    total = {m: p.get(m, 0) + sign * q.get(m, 0) for m in {*p, *q}}
    return {m: c for m, c in total.items() if c}


def multiply(p, q):
    product = Counter()
    for m, c in p.items():
        for n, d in q.items():
            product[tuple(sorted(m + n))] += c * d
    return add(product, {})


def expand(node, values={}):
    match node:
        case ast.Constant(number):
            return add({(): Fraction(str(number))}, {})
        case ast.Name(name):
            return add({(): values[name]} if values else {(name,): Fraction(1)}, {})
        case ast.UnaryOp(ast.USub(), inner):
            return add({}, expand(inner, values), -1)
        case ast.BinOp(left, ast.Pow(), ast.Constant(exponent)):
            base, power = expand(left, values), {(): Fraction(1)}
            for _ in range(exponent):
                power = multiply(power, base)
            return power
    p, q = expand(node.left, values), expand(node.right, values)
    match node.op:
        case ast.Add():
            return add(p, q)
        case ast.Sub():
            return add(p, q, -1)
        case ast.Mult():
            return multiply(p, q)
        case ast.Div():
            return multiply(p, {(): 1 / q[()]})


def is_positive_term(node, nonnegative, gaps):
    match node:
        case ast.Constant() | ast.BinOp(_, ast.Pow(), ast.Constant(2)):
            return True
        case ast.Name(name):
            return name in nonnegative
        case ast.BinOp(left, ast.Mult() | ast.Div(), right):
            return all(is_positive_term(part, nonnegative, gaps) for part in (left, right))
    return expand(node) in gaps


def pairs_in(chains):
    """Returns the left side, the sign and the right side of each condition."""
    split = [re.split("([<>]?=)", chain) for chain in chains]
    return [parts[at:at + 3] for parts in split for at in range(0, len(parts) - 2, 2)]


def gap(left, sign, right):
    return parse(f"({right}) - ({left})" if sign == "<=" else f"({left}) - ({right})")


def respelled(question, rng):
    """Returns the question as a coach might type it, mostly with no * at all."""
    spellings = {
        "*": ["", "", " ", "·", " × "], "^": ["^", "**", " ^ "], "-": ["-", "−"],
        ">=": [">=", "≥"], "<=": ["<=", "≤"], " ": ["", " "],
    }
    # A * has to stay before a digit, and after the divisor in (a + b)/2*c.
    tokens = r"\)/[\d.]+\*|\*(?!\d)|[<>]=|[-^ ]"
    return re.sub(tokens, lambda token: rng.choice(spellings.get(token[0], [token[0]])), question)


def nonneg_options(nonnegative, names, rng):
    listed = rng.sample(list(nonnegative), len(nonnegative))
    ways = [[",".join(listed)], [", ".join(listed)], listed] if listed else [[]]
    if set(listed) == set(names):
        ways.append(["all"])
    return [word for value in rng.choice(ways) for word in ("--nonneg", value)]


def names_in(question):
    names = set(re.findall(r"[A-Za-z]\d*", question))
    return sorted(names, key=lambda name: (name[0], int(name[1:] or -1)))


def check_pair(shown, left, sign, right, context):
    shown_left, shown_right = shown.split(f" {sign} ")
    assert expand(parse(shown_left)) == expand(parse(left)), context
    assert expand(parse(shown_right)) == expand(parse(right)), context


def check_heading(lines, question, names, nonnegative, conditions, context):
    """The first lines have to repeat each side, the relation and the conditions."""
    check_pair(lines.pop(0).split(": ")[1], *pairs_in([question])[0], context)
    real = ", ".join(name for name in names if name not in nonnegative)
    limited = ", ".join(name for name in names if name in nonnegative)
    groups = [f"real {real}"] * bool(real) + [f"{limited} >= 0"] * bool(limited)
    if groups:
        assert lines.pop(0) == f"for all {' and all '.join(groups)}", context
    assert len(lines) == len(conditions), context
    for line, condition in zip(lines, conditions):
        assert line.startswith("given "), context
        check_pair(line.removeprefix("given "), *condition, context)


def check_proof(lines, divisor, difference, nonnegative, conditions, context):
    """`divisor` is what each term ends with, which is nothing or a / and a sum."""
    assert expand(parse(lines[0])) == expand(difference), context
    total, terms = {}, []
    for at, line in enumerate(lines[1:]):
        assert line.startswith("  + " if at else "  = ") and line.endswith(divisor), context
        assert not divisor or isinstance(parse(line[4:]).op, ast.Div), context
        terms.append(line[4:].removesuffix(divisor))
        total = add(total, expand(parse(terms[-1])))
    assert total == multiply(expand(difference), expand(parse(divisor[1:] or "1"))), context

    # From the end, each equation may account for one term.
    unused = [expand(gap(*each)) for each in conditions if each[1] == "="]
    while terms:
        match parse(terms[-1]):
            case ast.BinOp(_, ast.Mult(), last) if expand(last) in unused:
                unused.remove(expand(last))
                terms.pop()
            case _:
                break
    gaps = [expand(gap(*each)) for each in conditions if each[1] != "="]
    for term in terms:
        assert is_positive_term(parse(term), nonnegative, gaps), context
        assert isinstance(parse(f"{term}*1").op, ast.Mult), context  # Even a lone gap is a factor.


def holds_at(condition, values):
    value = expand(gap(*condition), values).get((), 0)
    return value == 0 if condition[1] == "=" else value >= 0


def check_divisor(remarks, question, names, nonnegative, conditions, context):
    """The sum mustn't be negative, and a remark has to account for the point where it's 0."""
    known = set(nonnegative)
    for _ in names:
        for left, sign, right in conditions:
            for greater, lesser, wrong_way in (left, right, "<="), (right, left, ">="):
                if sign != wrong_way and is_positive_term(parse(lesser), known, []):
                    known.add(greater.strip())
    assert known >= set(names), context
    origin = dict.fromkeys(names, 0)
    if all(holds_at(condition, origin) for condition in conditions):
        assert holds_at(pairs_in([question])[0], origin) and remarks == [[REMARK]], context
    else:
        assert not remarks, context


def checked_point(text, names, nonnegative, conditions, context):
    """Returns the values that the text gives, which have to meet every condition."""
    pairs = [each.split(" = ") for each in text.split(", ")] if names else []
    values = {name: Fraction(value) for name, value in pairs}
    assert list(values) == names and all(values[name] >= 0 for name in nonnegative), context
    assert all(holds_at(condition, values) for condition in conditions), context
    return values


def answer(question, nonnegative, rng=None, given=(), is_possible=True, options=()):
    """Runs the program, checks what it prints, and returns its exit code.

    With an rng, the question is typed another way, but still checked against what it means.
    `is_possible` says whether a proof has to end with numbers that meet the conditions.
    """
    names = names_in(" ".join([question, *given]))
    if rng:
        arguments = [respelled(question, rng), *nonneg_options(nonnegative, names, rng)]
    else:
        arguments = [*(["--nonneg", ",".join(nonnegative)] if nonnegative else []), question]
    for chain in given:
        arguments += ["--given", respelled(chain, rng) if rng else chain]
    arguments += options
    run = subprocess.run([os.environ["PROGRAM"], *arguments], capture_output=True, text=True)
    context = f"{arguments}\n{run.stdout}{run.stderr}"
    assert run.returncode in (PROVED, FALSE, UNDECIDED), context
    opening, lines, *ending = (part.splitlines() for part in run.stdout.split("\n\n"))
    conditions = pairs_in(given)
    check_heading(opening, question, names, nonnegative, conditions, context)
    left, relation, right = pairs_in([question])[0]
    difference = gap(left, relation, right)
    heading = run.stdout.split(":")[0]
    divisor = f"/({' + '.join(names)})"
    if run.returncode == PROVED and lines[-1].endswith(divisor):
        remarks = [ending.pop(0)] if len(ending) > bool(given) else []
        check_divisor(remarks, question, names, nonnegative, conditions, context)
    else:
        divisor = ""
    assert len(ending) == (run.returncode == PROVED and bool(given)), context
    if run.returncode == PROVED:
        assert heading == "Proved", context
        check_proof(lines, divisor, difference, nonnegative, conditions, context)
        if given and is_possible:
            [[line]] = ending
            assert line.startswith("The conditions hold at "), context
            checked_point(line.split(" at ")[1], names, nonnegative, conditions, context)
        elif given:
            warning = "Found no numbers that meet the conditions. Check that some do."
            assert ending == [[warning]], context
    elif run.returncode == FALSE:
        point = lines.pop(0).removeprefix("At ") if names else ""
        values = checked_point(point, names, nonnegative, conditions, context)
        assert heading == "False" and expand(difference, values)[()] < 0, context
        left_value, right_value = (expand(parse(side), values).get((), 0) for side in (left, right))
        assert lines == [f"  left side  = {left_value}", f"  right side = {right_value}"], context
    else:
        assert heading == "Undecided", context
    return run.returncode


KNOWN = [
    (PROVED, "", "a^2 + b^2 + c^2 >= a*b + b*c + c*a"),
    (PROVED, "abc", "(a + b)*(b + c)*(c + a) >= 8*a*b*c"),
    (PROVED, "abcde", "a*b*c*d*e <= ((a + b + c + d + e)/5)^5"),
    (PROVED, "", "a^8 + b^8 + c^8 + d^8 + e^8 + f^8 + g^8 + h^8 >= 8*a*b*c*d*e*f*g*h"),
    (PROVED, "", "(a*x + b*y + c*z)^2 <= (a^2 + b^2 + c^2)*(x^2 + y^2 + z^2)"),
    (PROVED, "", "a^2*(a - b)*(a - c) + b^2*(b - a)*(b - c) + c^2*(c - a)*(c - b) >= 0"),
    (PROVED, "", "(a^2 + b^2 + c^2)^2 >= 3*(a^3*b + b^3*c + c^3*a)"),
    (PROVED, "abc", "(a^2 + 2)*(b^2 + 2)*(c^2 + 2) >= 9*(a*b + b*c + c*a)"),
    (PROVED, "abc", "(a^5 - a^2 + 3)*(b^5 - b^2 + 3)*(c^5 - c^2 + 3) >= (a + b + c)^3"),
    (PROVED, "abcd", "a^4 + b^4 + c^4 + d^4 + 2*a*b*c*d >= (a*b)^2 + (a*c)^2 + (a*d)^2"
                     " + (b*c)^2 + (b*d)^2 + (c*d)^2"),
    (PROVED, "x", "(1 + x)^10 >= 1 + 10*x"),
    (PROVED, "", "x^100 + 99 >= 100*x"),
    (PROVED, "", "a^2 + b^2 >= (2 - 1/10^40)*a*b"),
    (FALSE, "", "a^2 + b^2 >= (2 + 1/10^40)*a*b"),
    (FALSE, "ab", "a^3 + b^3 + c^3 >= 3*a*b*c"),
    (FALSE, "", "(x^2 - 2)^2 >= 1/10^12"),
    (FALSE, "abc", "a^3 + b^3 + c^3 - 3*a*b*c >= 440367/100000*(a - b)*(b - c)*(c - a)"),
    # Motzkin's and Schur's aren't such mixes until they're multiplied. The second try does Schur's.
    (UNDECIDED, "", "x^4*y^2 + x^2*y^4 + 1 >= 3*x^2*y^2"),
    (PROVED, "", "(x^2 + y^2 + 1)*(x^4*y^2 + x^2*y^4 + 1 - 3*x^2*y^2) >= 0"),
    (PROVED, "abc", "a*(a - b)*(a - c) + b*(b - a)*(b - c) + c*(c - a)*(c - b) >= 0"),
    (PROVED, "abc", "(a + b + c)*(a*(a - b)*(a - c) + b*(b - a)*(b - c) + c*(c - a)*(c - b)) >= 0"),
]

TRIANGLE = ["a + b >= c", "b + c >= a", "c + a >= b"]
CUBE = ["a <= 1", "b <= 1", "c <= 1"]
SPHERE = ["a^2 + b^2 + c^2 = 3"]

# Each of these has to be settled in under ten seconds. The first nine were asked for by name.
KNOWN_GIVEN = [
    (PROVED, "abc", "a*b + b*c + c*a - 2*a*b*c <= 7/27", ["a + b + c = 1"]),
    (PROVED, "abc", "a^2 + b^2 + c^2 >= a + b + c", ["a*b*c = 1"]),
    (PROVED, "abc", "a + b + c <= 3", SPHERE),
    (PROVED, "abc", "a^2*b*(a - b) + b^2*c*(b - c) + c^2*a*(c - a) >= 0", TRIANGLE),
    (PROVED, "abc", "a*(a - b)*(a - c) + b*(b - c)*(b - a) + c*(c - a)*(c - b) >= 0",
     ["a >= b >= c"]),
    (PROVED, "abc", "a + b + c - a*b - b*c - c*a <= 1", CUBE),
    (FALSE, "abc", "a^2*b + b^2*c + c^2*a <= 0.148", ["a + b + c = 1"]),
    (FALSE, "abc", "a + b + c >= a*b + b*c + c*a", ["a*b*c = 1"]),
    (FALSE, "abc", "a + b + c >= 2", SPHERE),
    (PROVED, "abc", "a^2*b + b^2*c + c^2*a <= 4/27", ["a + b + c = 1"]),
    (PROVED, "abcd", "a*b*c + b*c*d + c*d*a + d*a*b <= 1/27 + 176/27*a*b*c*d",
     ["a + b + c + d = 1"]),
    (PROVED, "abc", "(a + b)*(b + c)*(c + a) >= 4*(a + b + c - 1)", ["a*b*c = 1"]),
    (PROVED, "abcd", "a^2 + b^2 + c^2 + d^2 >= a + b + c + d", ["a*b*c*d = 1"]),
    (PROVED, "", "2*(a + b + c) - a*b*c <= 10", ["a^2 + b^2 + c^2 = 9"]),
    (PROVED, "abc", "a + b + c >= a*b + b*c + c*a", ["a*b + b*c + c*a + a*b*c = 4"]),
    (PROVED, "abc", "a^2 + b^2 + c^2 + 4*a*b*c <= 1/2", [*TRIANGLE, "a + b + c = 1"]),
    (PROVED, "abc", "2*(a^3 + b^3 + c^3) - (a^2*b + b^2*c + c^2*a) <= 3", CUBE),
    (PROVED, "", "3*(a*x + b*y + c*z) >= (a + b + c)*(x + y + z)", ["a >= b >= c", "x >= y >= z"]),
    (PROVED, "", "a <= 7/3", ["a + b + c = 5", "a*b + b*c + c*a = 8"]),
    (FALSE, "", "a <= 2.33", ["a + b + c = 5", "a*b + b*c + c*a = 8"]),
    (FALSE, "abc", "a + b + c <= 1.732", ["a^2 + b^2 + c^2 = 1"]),
    (FALSE, "abc", "a + b + c >= 1.74", ["a*b + b*c + c*a = 1"]),
    (FALSE, "abc", "a^2 + b^2 + c^2 + 4*a*b*c >= 0.4815", [*TRIANGLE, "a + b + c = 1"]),
    # The first needs the second try. The other fails, but only at irrational numbers.
    (PROVED, "abc", "a + b + c >= 3", ["a*b*c = 1"]),
    (UNDECIDED, "", "a + b <= 1", ["a^2 + b^2 = 3"]),
]

# The first try settles none of these.
SECOND_TRY = [
    (PROVED, "abc", "a^2*b + b^2*c + c^2*a >= 3*a*b*c", []),
    (PROVED, "abcde", "(a + b + c + d + e)^2 >= 4*(a*b + b*c + c*d + d*e + e*a)", []),
    (PROVED, "abc", "a^2*b + b^2*c + c^2*a + a*b*c <= 4/27*(a + b + c)^3", []),
    (PROVED, "abcd", "a^4*b + b^4*c + c^4*d + d^4*a >= a*b*c*d*(a + b + c + d)", []),
    (PROVED, "abc", "a*b + b*c + c*a - a*b*c <= 2", ["a^2 + b^2 + c^2 + a*b*c = 4"]),
    (PROVED, "abc", "a^2*b + b^2*c + c^2*a <= 2 + a*b*c", SPHERE),
    (PROVED, "", "a + b + c >= 3", ["a*b*c = 1", "a >= 0", "b >= 0", "0 <= c"]),
    (PROVED, "ab", "a^2*b + b^2*c + c^2*a >= 3*a*b*c", ["c >= 0"]),
    # These fail, but only at irrational numbers. The sum times the last two is a square.
    (UNDECIDED, "ab", "a + b <= 1", ["a^2 + b^2 = 3"]),
    (UNDECIDED, "", "a + b >= 0", ["a^2 + b^2 = 3"]),
    (UNDECIDED, "a", "a + b >= 0", ["a^2 + b^2 = 3"]),
    # These are true. Both tries miss the first. The other is planted, and has no second try. The
    # first misses its proof, since the numerical solution is singular and can't be narrowed.
    (UNDECIDED, "abcde", "a + b + c + d + e >= 5", ["a*b*c*d*e = 1"]),
    (UNDECIDED, "a",
     "c^2 + (2*a + 2*c + 4)^2 + (b + c)^2*(2 - 3*c) + (c - b)^2*(b + 2*b^2 + a*c - 10/9)"
     " + 16*(a + c)^2*(a*c + 3*a*b - a - 11/9) + a^2 + b^2 + c^2 >= 0",
     ["3*c <= 2", "b + 2*b^2 + a*c >= 10/9", "a*c + 3*a*b - a >= 11/9"]),
]


def random_polynomial(rng, degree, terms):
    return " + ".join(
        "*".join([f"({rng.randint(-4, 4)})", *rng.choices("abc", k=rng.randint(0, degree))])
        for _ in range(terms)
    )


def random_expression(rng, depth):
    """Returns an expression that's nested in any way, with parentheses that it may not need."""
    if depth == 0:
        return rng.choice(["a", "B", "x2", "x10", "0", "1", "3", "0.25", "1.5"])
    form = rng.choice([
        "{} + ({})", "{} - ({})", "-({}) + ({})", "({})*({})", "({})^2", "({})^0", "({})/3",
        "({})/(-2)^3", "1/2*({})", "a*({})*B^2", "({})/0.4*x2", "{}",
    ])
    return form.format(random_expression(rng, depth - 1), random_expression(rng, depth - 1))


def check_reading(rng):
    """Asks small inequalities of every shape, and expects both kinds of answer."""
    outcomes = Counter()
    for _ in range(300):
        sides = [random_expression(rng, rng.randint(0, 3)) for _ in range(2)]
        question = rng.choice([" >= ", " <= "]).join(sides)
        nonnegative = [name for name in names_in(question) if rng.random() < 0.6]
        outcomes[answer(question, nonnegative, rng)] += 1
    assert outcomes[PROVED] >= 30 and outcomes[FALSE] >= 30, outcomes


def planted_question(rng):
    """Returns a question, its conditions and its answer. A known point meets the conditions."""
    nonnegative = "abc"[:rng.randint(0, 3)]
    point = {name: Fraction(rng.randint(0, 6), rng.randint(1, 3)) for name in "abc"}

    def value(text):
        return expand(parse(text), point).get((), 0)

    given, terms = [], [f"({random_polynomial(rng, 1, 3)})^2" for _ in range(2)]
    for sign in rng.choice([["="], [">="], ["=", "<="], [">=", "<="], ["<=", ">=", "<="]]):
        side = f"{rng.choice('abc')} + {random_polynomial(rng, 2, 3)}"
        limit = value(side) + {"=": 0, ">=": -1, "<=": 1}[sign]
        given.append(f"{side} {sign} {limit}")
        factor = random_polynomial(rng, 1, 2)
        weight = {"=": f"({factor})", ">=": f"({factor})^2", "<=": f"(-1)*({factor})^2"}[sign]
        terms.append(f"{weight}*({side} - ({limit}))")
    total = " + ".join([*terms, "a^2 + b^2 + c^2"])
    if rng.random() < 0.5:
        return PROVED, nonnegative, f"{total} >= 0", given
    return FALSE, nonnegative, f"{total} >= {value(total) + Fraction(1, 10)}", given


def check_conditions(rng):
    for expected, nonnegative, question, given in KNOWN_GIVEN:
        start = time.monotonic()
        assert answer(question, nonnegative, rng, given) == expected, question
        assert time.monotonic() - start < 10, question
    assert answer("a >= 5", "ab", rng, ["a + b = -1"], is_possible=False) == PROVED
    assert answer("y^3 >= 5", "", rng, ["1 <= x <= 0"], is_possible=False) == PROVED
    assert answer("x <= 3/2", "", rng, ["x^2 = 2"], is_possible=False) == PROVED
    for _ in range(80):
        expected, nonnegative, question, given = planted_question(rng)
        assert answer(question, nonnegative, rng, given) == expected, (question, given)


def check_second_try(rng):
    for expected, nonnegative, question, given in SECOND_TRY:
        assert answer(question, nonnegative, rng, given) == expected, question


def main():
    typist = random.Random(2)
    for expected, nonnegative, question in KNOWN:
        assert answer(question, nonnegative) == expected, question
        assert answer(question, nonnegative, typist) == expected, question
    check_reading(typist)
    check_conditions(random.Random(3))
    check_second_try(random.Random(4))

    rng = random.Random(1)
    for _ in range(60):
        nonnegative = "abc"[:rng.randint(0, 3)]
        squares = " + ".join(
            f"{rng.choice('1' + nonnegative)}*({random_polynomial(rng, 2, 3)})^2" for _ in range(4)
        )
        squares += " + a^2 + b^2 + c^2"
        assert answer(f"{squares} >= 0", nonnegative) == PROVED, squares
        answer(f"{squares} + 1 >= {random_polynomial(rng, 3, 3)}", nonnegative)

    # A large case: a dense sextic with no symmetry.
    squares = " + ".join(f"({random_polynomial(rng, 3, 8)})^2" for _ in range(30))
    assert answer(f"{squares} >= 0", "") == PROVED, squares


if __name__ == "__main__":
    main()
