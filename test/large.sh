#!/bin/sh
# Runs $PROGRAM on two lists that both have the same 1,000 households, far more than a wedding has.
set -eu

awk 'BEGIN {
  print "Guests,Events,Address,Reply"
  for (i = 0; i < 1000; i++) {
    surname = "X"
    for (digit = 1; digit <= 100; digit *= 10) {
      letter = substr("abcdefghij", int(i / digit) % 10 + 1, 1)
      surname = surname letter letter letter
    }
    printf "Sam and Jo %s plus two children,all; kids ceremony only,%d Elm St,2\n", surname, i + 1
  }
}' > bride.csv
cp bride.csv groom.csv

code=0
"$PROGRAM" --events ceremony,dinner --out site bride.csv groom.csv > stdout || code=$?
[ "$code" = 1 ]

cat > expected <<'END'
1,000 households in 2,000 parties

Event     Named  Unnamed  Headcount
ceremony   2000     2000       4000
dinner     2000        0       2000

3,000 questions are open in questions.csv, so these numbers may change:
  1000 companions
  2000 reply
END
diff expected stdout
[ "$(wc -l < site/import.csv)" -eq 4001 ]
[ "$(wc -l < site/labels.csv)" -eq 1001 ]
[ "$(grep -c attending site/import.csv)" = 0 ]

# The couple types a reply for every row, first under Ids without anchors and then under the new ones.
{
  echo Id,Answer
  sed -n 's|.*\(Q[0-9a-f]*\)/whose_reply/.*|\1,"Sam and Jo yes, others no"|p' site/questions.csv
} > answers.csv
mv answers.csv site/questions.csv
for _ in first second; do
  code=0
  "$PROGRAM" --events ceremony,dinner --out site bride.csv groom.csv > stdout || code=$?
  [ "$code" = 1 ]
  [ "$(tail -n 1 stdout)" = "  1000 companions" ]
  [ "$(grep -c attending site/import.csv)" = 2000 ]
  [ "$(grep -c declined site/import.csv)" = 2000 ]
done

# Without Jo, each reply for two is for Sam and one child.
sed 's/Sam and Jo/Sam/' bride.csv > groom.csv
cp groom.csv bride.csv
code=0
"$PROGRAM" --events ceremony,dinner --out hosts bride.csv groom.csv > stdout || code=$?
[ "$code" = 1 ]
[ "$(tail -n 1 stdout)" = "  1000 companions" ]
[ "$(grep -c ',Sam,.*attending' hosts/import.csv)" = 1000 ]
[ "$(grep -c 'unnamed child.*attending' hosts/import.csv)" = 1000 ]
[ "$(grep -c declined hosts/import.csv)" = 1000 ]
