#!/bin/sh
# Two authors each append a word every tick, and accept the clash as it comes back. That's 2,802
# edits, resolves included.
set -eu

awk 'BEGIN {
  print "authors ann bo\nnetwork delay 100"
  for (round = 1; round <= 750; round++) {
    print "ann append \"a \"\nbo append \"b \"\nwait 1"
    if (round >= 100) print "ann resolve 1\nbo resolve 1"
  }
  print "settle"
}' > script

awk 'BEGIN {
  for (i = 0; i < 850; i++) prose = prose (i < 100 ? "" : "a ") (i < 750 ? "b " : "")
  print "tick 850: the copies agree"
  print "  ann  \"" prose "\"  (1 clash)"
  print "  bo   \"" prose "\"  (1 clash)"
}' > expected

timeout 30 "$PROGRAM" script > out
cmp expected out
