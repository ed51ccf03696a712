"""Checks what the built program prints, with a parser and arithmetic that share nothing with it.

The claims begin at the parsed inequality, and have their own definition of what printed text means.
This begins at the typed text, and leaves the meaning to Python.
"""
import ast
import os
import re
import subprocess
from collections import Counter
from dataclasses import dataclass
from fractions import Fraction

PROVED, FALSE, UNDECIDED = 0, 1, 3
HEADINGS = {PROVED: "Proved", FALSE: "False", UNDECIDED: "Undecided"}
REMARK = "The divisor is 0 only where every variable is 0, and the inequality holds there too."
WARNING = "Found no numbers that meet the conditions. Check that some do."


def parse(text):
    return ast.parse(text.replace("^", "**").strip(), mode="eval").body


# A polynomial maps each monomial, which is a sorted tuple of names, to its coefficient.
def add(p, q, sign=1):
    total = {m: p.get(m, 0) + sign * q.get(m, 0) for m in {*p, *q}}
    return {m: c for m, c in total.items() if c}


def multiply(p, q):
    product = Counter()
    for m, c in p.items():
        for n, d in q.items():
            product[tuple(sorted(m + n))] += c * d
    return add(product, {})


def expand(node, values={}):
    match node:
        case ast.Constant(number):
            return add({(): Fraction(str(number))}, {})
        case ast.Name(name):
            return add({(): values[name]} if values else {(name,): Fraction(1)}, {})
        case ast.UnaryOp(ast.USub(), inner):
            return add({}, expand(inner, values), -1)
        case ast.BinOp(left, ast.Pow(), ast.Constant(exponent)):
            base, power = expand(left, values), {(): Fraction(1)}
            for _ in range(exponent):
                power = multiply(power, base)
            return power
    p, q = expand(node.left, values), expand(node.right, values)
    match node.op:
        case ast.Add():
            return add(p, q)
        case ast.Sub():
            return add(p, q, -1)
        case ast.Mult():
            return multiply(p, q)
        case ast.Div():
            return multiply(p, {(): 1 / q[()]})


def is_positive_term(node, nonnegative, gaps):
    match node:
        case ast.Constant() | ast.BinOp(_, ast.Pow(), ast.Constant(2)):
            return True
        case ast.Name(name):
            return name in nonnegative
        case ast.BinOp(left, ast.Mult() | ast.Div(), right):
            return all(is_positive_term(part, nonnegative, gaps) for part in (left, right))
    return expand(node) in gaps


def pairs_in(chains):
    """Returns the left side, the sign and the right side of each condition."""
    split = [re.split("([<>]?=)", chain) for chain in chains]
    return [parts[at:at + 3] for parts in split for at in range(0, len(parts) - 2, 2)]


def gap(left, sign, right):
    return parse(f"({right}) - ({left})" if sign == "<=" else f"({left}) - ({right})")


def names_in(question):
    names = set(re.findall(r"[A-Za-z]\d*", question))
    return sorted(names, key=lambda name: (name[0], int(name[1:] or -1)))


@dataclass
class Question:
    """An inequality and its chains of conditions, with every * in place."""
    text: str
    nonnegative: str | list = ""
    given: tuple | list = ()
    is_possible: bool = True  # whether a proof has to end with numbers that meet the conditions

    def __post_init__(self):
        self.names = names_in(" ".join([self.text, *self.given]))
        [self.inequality] = pairs_in([self.text])
        self.conditions = pairs_in(self.given)


def respelled(question, rng):
    """Returns the question as a coach might type it, mostly with no * at all."""
    spellings = {
        "*": ["", "", " ", "·", " × "], "^": ["^", "**", " ^ "], "-": ["-", "−"],
        ">=": [">=", "≥"], "<=": ["<=", "≤"], " ": ["", " "],
    }
    # A * has to stay before a digit, and after the divisor in (a + b)/2*c.
    tokens = r"\)/[\d.]+\*|\*(?!\d)|[<>]=|[-^ ]"
    return re.sub(tokens, lambda token: rng.choice(spellings.get(token[0], [token[0]])), question)


def nonneg_options(nonnegative, names, rng):
    listed = rng.sample(list(nonnegative), len(nonnegative))
    ways = [[",".join(listed)], [", ".join(listed)], listed] if listed else [[]]
    if set(listed) == set(names):
        ways.append(["all"])
    return [word for value in rng.choice(ways) for word in ("--nonneg", value)]


def arguments_for(question, rng):
    """With an rng, the question is typed another way."""
    if rng:
        text = respelled(question.text, rng)
        arguments = [text, *nonneg_options(question.nonnegative, question.names, rng)]
    else:
        nonneg = ["--nonneg", ",".join(question.nonnegative)] if question.nonnegative else []
        arguments = [*nonneg, question.text]
    for chain in question.given:
        arguments += ["--given", respelled(chain, rng) if rng else chain]
    return arguments


def check_pair(shown, left, sign, right):
    shown_left, shown_right = shown.split(f" {sign} ")
    assert expand(parse(shown_left)) == expand(parse(left))
    assert expand(parse(shown_right)) == expand(parse(right))


def check_opening(lines, heading, question):
    """The first lines have to repeat each side, the relation and the conditions."""
    shown_heading, shown_inequality = lines.pop(0).split(": ")
    assert shown_heading == heading
    check_pair(shown_inequality, *question.inequality)
    real = ", ".join(name for name in question.names if name not in question.nonnegative)
    limited = ", ".join(name for name in question.names if name in question.nonnegative)
    groups = [f"real {real}"] * bool(real) + [f"{limited} >= 0"] * bool(limited)
    if groups:
        assert lines.pop(0) == f"for all {' and all '.join(groups)}"
    assert len(lines) == len(question.conditions)
    for line, condition in zip(lines, question.conditions):
        assert line.startswith("given ")
        check_pair(line.removeprefix("given "), *condition)


def check_identity(lines, divisor, question):
    """`divisor` is what each term ends with, which is nothing or a / and a sum."""
    difference = expand(gap(*question.inequality))
    assert expand(parse(lines[0])) == difference
    total, terms = {}, []
    for at, line in enumerate(lines[1:]):
        assert line.startswith("  + " if at else "  = ") and line.endswith(divisor)
        assert not divisor or isinstance(parse(line[4:]).op, ast.Div)
        terms.append(line[4:].removesuffix(divisor))
        total = add(total, expand(parse(terms[-1])))
    assert total == multiply(difference, expand(parse(divisor[1:] or "1")))

    # From the end, each equation may account for one term.
    unused = [expand(gap(*each)) for each in question.conditions if each[1] == "="]
    while terms:
        match parse(terms[-1]):
            case ast.BinOp(_, ast.Mult(), last) if expand(last) in unused:
                unused.remove(expand(last))
                terms.pop()
            case _:
                break
    gaps = [expand(gap(*each)) for each in question.conditions if each[1] != "="]
    for term in terms:
        assert is_positive_term(parse(term), question.nonnegative, gaps)
        assert isinstance(parse(f"{term}*1").op, ast.Mult)  # Even a lone gap is a factor.


def holds_at(condition, values):
    value = expand(gap(*condition), values).get((), 0)
    return value == 0 if condition[1] == "=" else value >= 0


def check_divisor(remarks, question):
    """The sum mustn't be negative, and a remark has to account for the point where it's 0."""
    known = set(question.nonnegative)
    for _ in question.names:
        for left, sign, right in question.conditions:
            for greater, lesser, wrong_way in (left, right, "<="), (right, left, ">="):
                if sign != wrong_way and is_positive_term(parse(lesser), known, []):
                    known.add(greater.strip())
    assert known >= set(question.names)
    origin = dict.fromkeys(question.names, 0)
    if all(holds_at(condition, origin) for condition in question.conditions):
        assert holds_at(question.inequality, origin) and remarks == [[REMARK]]
    else:
        assert not remarks


def checked_point(text, question):
    """Returns the values that the text gives, which have to meet every condition."""
    pairs = [each.split(" = ") for each in text.split(", ")] if question.names else []
    values = {name: Fraction(value) for name, value in pairs}
    assert list(values) == question.names
    assert all(values[name] >= 0 for name in question.nonnegative)
    assert all(holds_at(condition, values) for condition in question.conditions)
    return values


def check_ending(lines, question):
    [line] = lines
    if question.is_possible:
        assert line.startswith("The conditions hold at ")
        checked_point(line.split(" at ")[1], question)
    else:
        assert line == WARNING


def check_proof(paragraphs, question):
    """It's an identity, any remark on its divisor, and an ending if there are conditions."""
    identity, *remarks = paragraphs
    if question.given:
        check_ending(remarks.pop(), question)
    divisor = f"/({' + '.join(question.names)})"
    if identity[-1].endswith(divisor):
        check_divisor(remarks, question)
        check_identity(identity, divisor, question)
    else:
        assert not remarks
        check_identity(identity, "", question)


def check_counterexample(paragraphs, question):
    [lines] = paragraphs
    values = checked_point(lines.pop(0).removeprefix("At ") if question.names else "", question)
    assert not holds_at(question.inequality, values)
    left, right = (expand(parse(side), values).get((), 0) for side in question.inequality[::2])
    assert lines == [f"  left side  = {left}", f"  right side = {right}"]


def check_answer(exit_code, text, question):
    assert exit_code in HEADINGS
    opening, *paragraphs = (paragraph.splitlines() for paragraph in text.split("\n\n"))
    check_opening(opening, HEADINGS[exit_code], question)
    if exit_code == PROVED:
        check_proof(paragraphs, question)
    elif exit_code == FALSE:
        check_counterexample(paragraphs, question)
    else:
        assert len(paragraphs) == 1


def ask(question, rng=None, options=()):
    """Runs the program, checks what it prints, and returns its exit code.

    With an rng, the question is typed another way, but still checked against what it means.
    """
    arguments = [*arguments_for(question, rng), *options]
    run = subprocess.run([os.environ["PROGRAM"], *arguments], capture_output=True, text=True)
    try:
        check_answer(run.returncode, run.stdout, question)
    except Exception as error:
        raise AssertionError(f"{arguments}\n{run.stdout}{run.stderr}") from error
    return run.returncode
