#!/bin/sh
# However a few thousand edits and resolves are spread over authors, ticks and places, they take
# seconds. In each round, every author types a word at the end, or at both ends. Once their edits
# have crossed, they resolve each clash in every round.
set -eu

# play SECONDS AUTHORS ROUNDS DELAY ENDS [TEXT], where the resolves put TEXT in place of their
# stretches. An author's word is the first two letters of their name.
play() {
  awk -v authors="$2" -v rounds="$3" -v delay="$4" -v ends="$5" -v text="${6-}" 'BEGIN {
    count = split(authors, names)
    print "authors", authors
    print names[1], "append \"The middle. \"\nsettle\nnetwork delay", delay
    for (round = 1; round <= rounds; round++) {
      for (n = 1; n <= count; n++) {
        word = "\"" substr(names[n], 1, 2) " \""
        print names[n], "append", word
        if (ends == 2) print names[n], "insert", word, "at 0"
      }
      print "wait 1"
      for (n = 1; round >= delay && n <= count; n++) {
        for (end = 1; end <= ends; end++) {
          print names[n], "resolve 1" (text == "" ? "" : " with \"" text "\"")
        }
      }
    }
    print "settle"
  }' > script

  timeout "$1" "$PROGRAM" script > out || { echo "exit code $? for: $*"; exit 1; }
  head -n 1 out | grep -q 'the copies agree$'
  test "$(tail -n +2 out | cut -c 8- | sort -u | wc -l)" = 1
}

# These 2,800 edits have to take under 30 seconds, and give just this prose.
play 30 "ann bo" 750 100 1
awk 'BEGIN {
  prose = "The middle. "
  for (i = 0; i < 850; i++) prose = prose (i < 100 ? "" : "an ") (i < 750 ? "bo " : "")
  print "tick 851: the copies agree"
  print "  ann  \"" prose "\"  (1 clash)"
  print "  bo   \"" prose "\"  (1 clash)"
}' | cmp - out

play 60 "ann bo" 750 200 1
play 60 "ann bo" 1000 500 1
play 60 "ann bo cy dee" 375 50 1
play 60 "ann bo cy dee eve fay" 300 150 1
play 60 "ann bo cy" 300 100 2
play 60 "ann bo cy" 500 100 1 "mended "
