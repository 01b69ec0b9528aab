#!/bin/sh
# However a few thousand edits and resolves are spread over authors, ticks and places, they take
# seconds. In each round, every author types a word at the end, or at both ends. Once their edits
# have crossed, they resolve each clash in every round.
set -eu

# play AUTHORS ROUNDS DELAY ENDS [TEXT], where the resolves put TEXT in place of their stretches.
play() {
  awk -v authors="$1" -v rounds="$2" -v delay="$3" -v ends="$4" -v text="${5-}" 'BEGIN {
    count = split(authors, names)
    print "authors", authors
    print names[1], "append \"The middle. \"\nsettle\nnetwork delay", delay
    for (round = 1; round <= rounds; round++) {
      for (n = 1; n <= count; n++) {
        print names[n], "append \"so \""
        if (ends == 2) print names[n], "insert \"so \" at 0"
      }
      print "wait 1"
      for (n = 1; round >= delay && n <= count; n++) {
        for (end = 1; end <= ends; end++) {
          print names[n], "resolve 1" (text == "" ? "" : " with \"" text "\"")
        }
      }
    }
    print "settle"
  }' > script

  timeout 60 "$PROGRAM" script > out || { echo "exit code $? for: $*"; exit 1; }
  head -n 1 out | grep -q 'the copies agree$'
  test "$(tail -n +2 out | cut -c 8- | sort -u | wc -l)" = 1
}

play "ann bo" 750 200 1
play "ann bo" 1000 500 1
play "ann bo cy dee" 375 50 1
play "ann bo cy dee eve fay" 300 150 1
play "ann bo cy" 300 100 2
play "ann bo cy" 500 100 1 "mended "
