"""Problems whose answers are known."""
from checker import FALSE, PROVED, UNDECIDED

# The topics.
PLAIN = "with no conditions"
GIVEN = "with conditions"
SECOND_TRY = "that the first try doesn't settle"

TRIANGLE = ["a + b >= c", "b + c >= a", "c + a >= b"]
CUBE = ["a <= 1", "b <= 1", "c <= 1"]
SPHERE = ["a^2 + b^2 + c^2 = 3"]

# Each row has a topic, the answer, the nonnegative variables, the inequality and its conditions.
KNOWN = [
    (PLAIN, PROVED, "", "a^2 + b^2 + c^2 >= a*b + b*c + c*a", []),
    (PLAIN, PROVED, "abc", "(a + b)*(b + c)*(c + a) >= 8*a*b*c", []),
    (PLAIN, PROVED, "abcde", "a*b*c*d*e <= ((a + b + c + d + e)/5)^5", []),
    (PLAIN, PROVED, "", "a^8 + b^8 + c^8 + d^8 + e^8 + f^8 + g^8 + h^8 >= 8*a*b*c*d*e*f*g*h", []),
    (PLAIN, PROVED, "", "(a*x + b*y + c*z)^2 <= (a^2 + b^2 + c^2)*(x^2 + y^2 + z^2)", []),
    (PLAIN, PROVED, "", "a^2*(a - b)*(a - c) + b^2*(b - a)*(b - c) + c^2*(c - a)*(c - b) >= 0", []),
    (PLAIN, PROVED, "", "(a^2 + b^2 + c^2)^2 >= 3*(a^3*b + b^3*c + c^3*a)", []),
    (PLAIN, PROVED, "abc", "(a^2 + 2)*(b^2 + 2)*(c^2 + 2) >= 9*(a*b + b*c + c*a)", []),
    (PLAIN, PROVED, "abc", "(a^5 - a^2 + 3)*(b^5 - b^2 + 3)*(c^5 - c^2 + 3) >= (a + b + c)^3", []),
    (PLAIN, PROVED, "abcd",
     "a^4 + b^4 + c^4 + d^4 + 2*a*b*c*d >= (a*b)^2 + (a*c)^2 + (a*d)^2"
     " + (b*c)^2 + (b*d)^2 + (c*d)^2", []),
    (PLAIN, PROVED, "x", "(1 + x)^10 >= 1 + 10*x", []),
    (PLAIN, PROVED, "", "x^100 + 99 >= 100*x", []),
    (PLAIN, PROVED, "", "a^2 + b^2 >= (2 - 1/10^40)*a*b", []),
    (PLAIN, FALSE, "", "a^2 + b^2 >= (2 + 1/10^40)*a*b", []),
    (PLAIN, FALSE, "ab", "a^3 + b^3 + c^3 >= 3*a*b*c", []),
    (PLAIN, FALSE, "", "(x^2 - 2)^2 >= 1/10^12", []),
    (PLAIN, FALSE, "abc", "a^3 + b^3 + c^3 - 3*a*b*c >= 440367/100000*(a - b)*(b - c)*(c - a)", []),
    # Motzkin's and Schur's aren't such mixes until they're multiplied. The second try does Schur's.
    (PLAIN, UNDECIDED, "", "x^4*y^2 + x^2*y^4 + 1 >= 3*x^2*y^2", []),
    (PLAIN, PROVED, "", "(x^2 + y^2 + 1)*(x^4*y^2 + x^2*y^4 + 1 - 3*x^2*y^2) >= 0", []),
    (PLAIN, PROVED, "abc", "a*(a - b)*(a - c) + b*(b - a)*(b - c) + c*(c - a)*(c - b) >= 0", []),
    (PLAIN, PROVED, "abc",
     "(a + b + c)*(a*(a - b)*(a - c) + b*(b - a)*(b - c) + c*(c - a)*(c - b)) >= 0", []),

    (GIVEN, PROVED, "abc", "a*b + b*c + c*a - 2*a*b*c <= 7/27", ["a + b + c = 1"]),
    (GIVEN, PROVED, "abc", "a^2 + b^2 + c^2 >= a + b + c", ["a*b*c = 1"]),
    (GIVEN, PROVED, "abc", "a + b + c <= 3", SPHERE),
    (GIVEN, PROVED, "abc", "a^2*b*(a - b) + b^2*c*(b - c) + c^2*a*(c - a) >= 0", TRIANGLE),
    (GIVEN, PROVED, "abc", "a*(a - b)*(a - c) + b*(b - c)*(b - a) + c*(c - a)*(c - b) >= 0",
     ["a >= b >= c"]),
    (GIVEN, PROVED, "abc", "a + b + c - a*b - b*c - c*a <= 1", CUBE),
    (GIVEN, FALSE, "abc", "a^2*b + b^2*c + c^2*a <= 0.148", ["a + b + c = 1"]),
    (GIVEN, FALSE, "abc", "a + b + c >= a*b + b*c + c*a", ["a*b*c = 1"]),
    (GIVEN, FALSE, "abc", "a + b + c >= 2", SPHERE),
    (GIVEN, PROVED, "abc", "a^2*b + b^2*c + c^2*a <= 4/27", ["a + b + c = 1"]),
    (GIVEN, PROVED, "abcd", "a*b*c + b*c*d + c*d*a + d*a*b <= 1/27 + 176/27*a*b*c*d",
     ["a + b + c + d = 1"]),
    (GIVEN, PROVED, "abc", "(a + b)*(b + c)*(c + a) >= 4*(a + b + c - 1)", ["a*b*c = 1"]),
    (GIVEN, PROVED, "abcd", "a^2 + b^2 + c^2 + d^2 >= a + b + c + d", ["a*b*c*d = 1"]),
    (GIVEN, PROVED, "", "2*(a + b + c) - a*b*c <= 10", ["a^2 + b^2 + c^2 = 9"]),
    (GIVEN, PROVED, "abc", "a + b + c >= a*b + b*c + c*a", ["a*b + b*c + c*a + a*b*c = 4"]),
    (GIVEN, PROVED, "abc", "a^2 + b^2 + c^2 + 4*a*b*c <= 1/2", [*TRIANGLE, "a + b + c = 1"]),
    (GIVEN, PROVED, "abc", "2*(a^3 + b^3 + c^3) - (a^2*b + b^2*c + c^2*a) <= 3", CUBE),
    (GIVEN, PROVED, "", "3*(a*x + b*y + c*z) >= (a + b + c)*(x + y + z)",
     ["a >= b >= c", "x >= y >= z"]),
    (GIVEN, PROVED, "", "a <= 7/3", ["a + b + c = 5", "a*b + b*c + c*a = 8"]),
    (GIVEN, FALSE, "", "a <= 2.33", ["a + b + c = 5", "a*b + b*c + c*a = 8"]),
    (GIVEN, FALSE, "abc", "a + b + c <= 1.732", ["a^2 + b^2 + c^2 = 1"]),
    (GIVEN, FALSE, "abc", "a + b + c >= 1.74", ["a*b + b*c + c*a = 1"]),
    (GIVEN, FALSE, "abc", "a^2 + b^2 + c^2 + 4*a*b*c >= 0.4815", [*TRIANGLE, "a + b + c = 1"]),
    # The first needs the second try. The other fails, but only at irrational numbers.
    (GIVEN, PROVED, "abc", "a + b + c >= 3", ["a*b*c = 1"]),
    (GIVEN, UNDECIDED, "", "a + b <= 1", ["a^2 + b^2 = 3"]),

    (SECOND_TRY, PROVED, "abc", "a^2*b + b^2*c + c^2*a >= 3*a*b*c", []),
    (SECOND_TRY, PROVED, "abcde", "(a + b + c + d + e)^2 >= 4*(a*b + b*c + c*d + d*e + e*a)", []),
    (SECOND_TRY, PROVED, "abc", "a^2*b + b^2*c + c^2*a + a*b*c <= 4/27*(a + b + c)^3", []),
    (SECOND_TRY, PROVED, "abcd", "a^4*b + b^4*c + c^4*d + d^4*a >= a*b*c*d*(a + b + c + d)", []),
    (SECOND_TRY, PROVED, "abc", "a*b + b*c + c*a - a*b*c <= 2", ["a^2 + b^2 + c^2 + a*b*c = 4"]),
    (SECOND_TRY, PROVED, "abc", "a^2*b + b^2*c + c^2*a <= 2 + a*b*c", SPHERE),
    (SECOND_TRY, PROVED, "", "a + b + c >= 3", ["a*b*c = 1", "a >= 0", "b >= 0", "0 <= c"]),
    (SECOND_TRY, PROVED, "ab", "a^2*b + b^2*c + c^2*a >= 3*a*b*c", ["c >= 0"]),
    # These fail, but only at irrational numbers. The sum times the last two is a square.
    (SECOND_TRY, UNDECIDED, "ab", "a + b <= 1", ["a^2 + b^2 = 3"]),
    (SECOND_TRY, UNDECIDED, "", "a + b >= 0", ["a^2 + b^2 = 3"]),
    (SECOND_TRY, UNDECIDED, "a", "a + b >= 0", ["a^2 + b^2 = 3"]),
    # These are true. Both tries miss the first. The other is planted, and has no second try. The
    # first misses its proof, since the numerical solution is singular and can't be narrowed.
    (SECOND_TRY, UNDECIDED, "abcde", "a + b + c + d + e >= 5", ["a*b*c*d*e = 1"]),
    (SECOND_TRY, UNDECIDED, "a",
     "c^2 + (2*a + 2*c + 4)^2 + (b + c)^2*(2 - 3*c) + (c - b)^2*(b + 2*b^2 + a*c - 10/9)"
     " + 16*(a + c)^2*(a*c + 3*a*b - a - 11/9) + a^2 + b^2 + c^2 >= 0",
     ["3*c <= 2", "b + 2*b^2 + a*c >= 10/9", "a*c + 3*a*b - a >= 11/9"]),
]
