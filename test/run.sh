#!/bin/sh
# Tests the output and exit codes of the built program, $PROGRAM. It runs in an empty folder.
set -eu

# Runs a command, saves what it prints in the files out and err, and checks its exit code.
expect_exit() {
  expected_code=$1
  shift
  code=0
  "$@" > out 2> err || code=$?
  if [ "$code" != "$expected_code" ]; then
    echo "$*: expected exit code $expected_code, but got $code: $(cat err)"
    exit 1
  fi
}

expect_text() {
  grep -qF -- "$2" "$1" || { echo "expected '$2' in $1, but got: $(cat "$1")"; exit 1; }
}

expect_exit 1 "$PROGRAM" 'x^2 >= x'
expect_text out 'At x = 1/2'

expect_exit 2 "$PROGRAM" 'x^2 > x'
expect_text err 'strict inequality'

expect_exit 3 "$PROGRAM" 'x^4y^2 + x^2y^4 + 1 >= 3x^2y^2'
expect_text out 'Found neither'

expect_exit 3 "$PROGRAM" --time 1s '(a + b + c)^400 >= 3^999999999'
expect_text out 'Ran out of time after 1s'

# The first try gives up on this within a second, and the second takes over a minute.
expect_exit 3 timeout 30 "$PROGRAM" --time 3s --nonneg all \
  'a^7b + 2b^7c + 3c^7d + 4d^7a + (a - b)^2(c - 2d)^6 >= a^2b^2c^2d^2'
expect_text out 'Ran out of time after 3s'

expect_exit 0 "$PROGRAM" --time 10s 'x^2+y^2 >= 2xy' --given 'x^2027+y^2027=2'
diff - out <<'END'
Proved: x^2 + y^2 >= 2*x*y
for all real x, y
given x^2027 + y^2027 = 2

x^2 + y^2 - 2*x*y
  = (x - y)^2

The conditions hold at x = 1, y = 1
END

# The four spare bounds make the search long, so this proof is the detour's.
expect_exit 0 "$PROGRAM" 'a+b+c+d >= 4' --nonneg all --given 'abcd=1' \
  --given 'a<=2' --given 'b<=3' --given 'c<=4' --given 'd<=5'
diff - out <<'END'
Proved: a + b + c + d >= 4
for all a, b, c, d >= 0
given a*b*c*d = 1
given a <= 2
given b <= 3
given c <= 4
given d <= 5

a + b + c + d - 4
  = 2*a*d*(b*c - 1)^2/(a + b + c + d)
  + 2*b*d*(a*c - 1)^2/(a + b + c + d)
  + (c + d - 2)^2/(a + b + c + d)
  + (a + b - 2)^2/(a + b + c + d)
  + (-2*a*c - 2*b*c + 8)*(a*b*c*d - 1)/(a + b + c + d)

The conditions hold at a = 1, b = 1, c = 1, d = 1
END

expect_exit 2 "$PROGRAM" --time 1s 'x/3^999999999 >= 0'
expect_text err 'too large to work out'

expect_exit 2 "$PROGRAM" --time 1s 'x >= 0' --given 'x >= 1' --given 'x/3^999999999 = 1'
expect_text err "--given number 2, 'x/3^999999999 = 1': a number is too large"

# On a small machine, memory runs out before the program's own limit does.
expect_exit 3 env STET_MEMORY=64M "$PROGRAM" '(a + b + c + d + e + f + g + h)^64 >= 0'
expect_text out 'Undecided: (a + b + c + d + e + f + g + h)^64 >= 0'
expect_text out 'Ran out of memory. It may be true, or it may be false.'

expect_exit 2 env STET_MEMORY=64M "$PROGRAM" 'x/3^999999999 >= 0'
expect_text err 'too large to work out'

expect_exit 2 "$PROGRAM" --time 0s 'x^2 >= 0'
expect_text err 'at least 100ms'

expect_exit 0 "$PROGRAM" --help
expect_text out usage
