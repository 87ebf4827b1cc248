#!/bin/sh
# Runs the built program, $PROGRAM, on a small list and on a missing one.
set -eu

cat > list.txt <<'END'
table: Rose
  shape: round
  places: 4
guest: Ada
  languages: English
guest: Ben
  languages: English
guest: Mei
  languages: Cantonese
END

"$PROGRAM" list.txt > plan.txt
sed '1,/^Left out$/d' plan.txt > left_out.txt
grep -q '^Mei (Rose, place [1-4])' left_out.txt
test "$(grep -c '(Rose, place' left_out.txt)" = 1

code=0
"$PROGRAM" missing.txt 2> error.txt || code=$?
test "$code" = 2
grep -q 'no such file or folder' error.txt
