#!/bin/sh
# Gets a manuscript of half a million characters back onto a new laptop, over a bad network. Ann
# writes each chapter on another laptop, and starts typing on her last before it has caught up.
set -eu

awk 'BEGIN {
  print "authors ann bo cy"
  for (chapter = 1; chapter <= 25; chapter++) {
    printf "ann append \""
    for (i = 0; i < 1000; i++) printf "The sea rolled on.  "
    print "\""
    print "wait 1"
    print "ann new laptop"
  }
  print "network loss 30% repeat 10% delay 1..20"
  print "ann append \"Still here. \""
  print "ann crash while saving"
  print "settle"
  print "ann restart"
  print "settle"
  print "ann clashes"
}' > script

awk 'BEGIN {
  printf "\"Still here. "
  for (i = 0; i < 25000; i++) printf "The sea rolled on.  "
  print "\"  (1 clash)"
}' > copy

"$PROGRAM" script > out
test "$(grep -c '^    ann inserted' out)" = 26
tail -n 3 out | cut -c 8- > copies
cat copy copy copy | cmp - copies
