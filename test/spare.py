#!/usr/bin/env python3
"""Checks that a condition which a proof doesn't need can't lose that proof."""
import answers


# --time counts processor time, so a busy machine doesn't change the answer.
def check_proved(question, nonnegative, given):
    code = answers.answer(question, nonnegative, given=given, options=["--time", "10s"])
    assert code == answers.PROVED, (question, given)


SUM = "a + b + c + d >= 4"
CYCLE = "a^2*b + b^2*c + c^2*d + d^2*a >= 4"
PAIRS = "a*b + b*c + c*a - a*b*c <= 2"


def check_spare_bounds():
    check_proved(SUM, "abcd", ["a*b*c*d = 1", *answers.TRIANGLE])
    check_proved(SUM, "abcd", ["a*b*c*d = 1", "a <= 2", "b <= 3", "c <= 4", "d <= 5"])
    check_proved(CYCLE, "abcd", ["a*b*c*d = 1", "a + b <= 5"])
    check_proved(PAIRS, "abc", ["a^2 + b^2 + c^2 + a*b*c = 4", "a <= 2", "b <= 3"])


check_spare_bounds()
