#!/bin/sh
# Tests the output and exit codes of the built program, $PROGRAM. It runs in an empty folder.
set -eu

cat > script <<'END'
authors ann bo
network loss 50% repeat 50% delay 1..9
ann append "Chapter "
settle
bo append "one"
settle
END
"$PROGRAM" script > out
grep -q 'the copies agree' out
grep -qF '  ann  "Chapter one"' out
"$PROGRAM" < script | diff out -

code=0
echo 'ann expect "Chapter two"' | cat script - | "$PROGRAM" > out 2> err || code=$?
test "$code" = 1
grep -qF 'line 7: expected ann to have "Chapter two"' err

# The longest wait is over at once.
echo 'wait 4294967295' | cat script - | timeout 30 "$PROGRAM" > out
grep -qF '  bo   "Chapter one"' out
