#!/bin/sh
# Lists and resolves the clashes in a manuscript of half a million characters. While dee writes most
# of it, the others each change the same 1,000 words offline, and add 1,000 more at the end.
set -eu

awk 'function chapter(author) {
  printf "%s append \"", author
  for (i = 0; i < 1000; i++) printf "The sea rolled on.  "
  print "\""
}
BEGIN {
  print "authors ann bo cy dee"
  chapter("dee")
  print "settle"
  split("ann bo cy", names)
  split("fog ice sky", words)
  for (n = 1; n <= 3; n++) {
    print names[n], "offline"
    for (i = 0; i < 1000; i++) {
      printf "%s replace %d..%d with \"%s\"\n", names[n], 20 * i + 4, 20 * i + 7, words[n]
      printf "%s append \"%s \"\n", names[n], words[n]
    }
  }
  for (n = 1; n <= 24; n++) chapter("dee")
  for (n = 1; n <= 3; n++) print names[n], "online"
  print "settle"
  print "ann clashes"
  print "ann resolve 1001 with \"The end.\""
  print "ann resolve 1"
  print "settle"
}' > script

cat > expected <<'END'
  1000 at 25978..25987: "fog rolled on.  The " "skyicefog" " rolled on.  sky sky"
    ann replaced "sea" with "fog"
    bo replaced "sea" with "ice"
    cy replaced "sea" with "sky"
END

"$PROGRAM" script > out
head -n 1 out | grep -q 'ann has 1,001 clashes$'
grep -A 3 '^  1000 at' out | diff expected -
test "$(grep -c '^    [a-z]* inserted' out)" = 3024
test "$(grep -c 'rolled on.  The end."  (999 clashes)$' out)" = 4
