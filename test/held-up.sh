#!/bin/sh
# Quotes a manuscript of half a million characters, all of which follows one lost space. Ann deletes
# her first chapter before she loses the laptop.
set -eu

awk 'BEGIN {
  print "authors ann bo"
  print "ann offline"
  print "ann append \" \""
  print "ann online"
  for (chapter = 0; chapter <= 25; chapter++) {
    printf "ann append \""
    for (i = 0; i < 1000; i++) printf "Sea %02d rolled on.   ", chapter
    print "\""
  }
  print "ann delete 1..20001"
  print "wait 1"
  print "ann new laptop"
  print "settle"
}' > script

awk 'BEGIN {
  print "       waiting for ann:1, to apply 520,000 insertions and 20,000 deletions"
  printf "         after ann:1: \""
  for (chapter = 1; chapter <= 25; chapter++) {
    for (i = 0; i < 1000; i++) printf "Sea %02d rolled on.   ", chapter
  }
  print "\""
}' > waiting

"$PROGRAM" script > out
{ echo '  ann  ""'; cat waiting; echo '  bo   ""'; cat waiting; } > expected
tail -n +2 out | cmp expected -
