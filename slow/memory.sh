#!/bin/sh
# Fills the program's own limit of 4 GiB, which is more than the gate should ask of a machine.
# Run it as: PROGRAM=out/polyproof slow/memory.sh
set -eu

code=0
printed=$("$PROGRAM" '(a + b + c + d + e + f + g + h)^64 >= 0' 2>&1) || code=$?
echo "$printed" | grep -F 'Ran out of memory. It may be true, or it may be false.'
echo "$printed" | grep -F 'its limit is 4194304 KB'
[ "$code" = 3 ]
