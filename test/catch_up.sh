#!/bin/sh
# Catching up should cost about what was missed. So however a replica falls behind, the run should
# take a small multiple of its time with no cut.
set -e

# Takes a run's arguments, and then those that make some replicas fall behind and come back.
check() {
  began=$(date +%s)
  "$PROGRAM" $1 > uncut
  limit=$((5 * ($(date +%s) - began + 1)))
  if ! timeout "$limit" "$PROGRAM" $1 $2 > out; then
    echo "$1 $2: failed, or took over $limit s"
    failed=1
  elif ! awk '/^replica/ { rows = 1; next } rows && !NF { exit } rows { print $(NF - 3) }' out |
    sort -n | awk 'NR == 1 { least = $1 } END { exit !(least >= 0.99 * $1) }'; then
    echo "$1 $2: a replica has yet to execute what it missed"
    tail out
    failed=1
  fi
}

failed=0
check '-r 10000 --requests 300' '--cut D:1-9990'
check '-r 200000' '--cut D:1-199990'
check '-r 200000 --requests 0' '--cut D:1-100000'
check '-r 20000 --requests 30' '--cut A:100-10000'
check '-r 20000 --requests 30' '--cut B:1-9000 --cut C:10000-19000 --restart B:9005'
check '-r 20000 --requests 30 --late 20 --loss 10' '--cut D:1-19900'
check '-r 20000 --requests 30 --without third --without consecutive' '--cut D:1-19990'
check '-r 20000 --requests 30 -n 10 --two-faced A' '--cut I,J:1-19900'
exit $failed
