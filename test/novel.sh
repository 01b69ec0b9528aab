#!/bin/sh
# Merges a manuscript of half a million characters over a bad network. While cy is away, ann deletes
# all of it, and cy adds a word in the middle.
set -eu

awk 'BEGIN {
  print "authors ann bo cy"
  print "network loss 30% repeat 10% delay 1..20"
  for (chapter = 1; chapter <= 25; chapter++) {
    printf "%s append \"", chapter % 2 ? "ann" : "bo"
    for (i = 0; i < 1000; i++) printf "The sea rolled on.  "
    print "\""
    print "settle"
  }
  print "cy offline"
  print "cy insert \"Still\" at 250000"
  print "cy crash"
  print "ann delete 0..500000"
  print "bo append \" here.\""
  print "bo crash while saving"
  print "settle"
  print "bo restart"
  print "cy restart"
  print "cy online"
  print "settle"
}' > script

cat > expected <<'END'
  ann  "Still here."  (1 clash)
  bo   "Still here."  (1 clash)
  cy   "Still here."  (1 clash)
END

"$PROGRAM" script > out
tail -n 3 out | diff expected -
