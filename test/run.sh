#!/bin/sh
# Runs the built program, $PROGRAM, on large scripts and for each exit code.
set -e

# Takes an exit code, some text that must be printed, and the program's arguments.
check() {
  expected=$1
  text=$2
  shift 2
  code=0
  "$PROGRAM" "$@" > out 2>&1 || code=$?
  if [ "$code" != "$expected" ] || ! grep -qF -- "$text" out; then
    echo "$*: expected '$text' and exit code $expected, but got $code and:"
    tail out
    exit 1
  fi
}

check 0 'r3 moved to b4' --rounds 11 --two-faced 3 --silent 6
check 1 'CONFLICT: E and F' --replicas 6 --rounds 4 --two-faced 1-4
check 2 'no replica E' --silent E

check 0 '■ b49997' --rounds 50000 --two-faced D
check 0 '■ b197' --replicas 100 --rounds 200 --two-faced 1-33 --silent AX
check 0 '◀ commit B C D' --rounds 10000 --cut D:1-9990
check 0 'r60001..r80000 moved to b5' --requests 20000 --two-faced 4
check 0 '(B restarts)' --rounds 50000 --two-faced D --restart B:49990
check 0 '■ b1002' --rounds 1005 --silent 1 $(seq 3 3 999 | sed 's/^/--silent=/') --restart B:1000

check 1 'CONFLICT: B and D' --rounds 1000 --withhold 3 --cut D:4-7 --propose 5:b0 --without lock
check 0 'Stalled on a ruled-out branch: A D E F G.' -n 7 -r 20000 --two-faced 2 --stale 3 --without third
check 0 '■ b19998' --rounds 20000 --two-faced D --withhold 1-20000 --without third
check 0 "■ b19996'" --rounds 20000 $(seq 4 4 20000 | awk '{ print "--propose=" $1 ":b" $1 - 1 }')
