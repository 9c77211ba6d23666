#!/bin/sh
# Draws the longest match that's allowed, with the highest scores, and a great many wides.
set -eu

header=team,striker,non_striker,runs,extras,call,dismissed
rows() { yes "$2" | head -n "$1"; }

{ echo $header; rows 6000 Owls,A,B,3,0,,; rows 3000 Foxes,C,D,2,0,,; rows 3000 Foxes,C,D,4,0,,; } > close.csv
"$PROGRAM" close.csv --overs 1000 -o close.svg
grep -q 'Match tied' close.svg
test "$(grep -c "class='over'" close.svg)" = 2000
test "$(grep -c "class='turning-point'" close.svg)" = 3

{ echo $header; rows 6000 Owls,A,B,999,999,penalty,; rows 200000 Foxes,C,D,0,1,wide,; } > wides.csv
"$PROGRAM" wides.csv --overs 1000 -o wides.svg
grep -q 'Foxes need 11,788,001 runs from 6,000 balls' wides.svg

# Every one of these no-balls has two new batters and a new bowler, all with long names that begin alike.
stem='Warnakulasuriya Patabendige Ushantha Joseph Chaminda'
{
  echo $header,bowler,how,fielder
  seq 20000 | sed "s/.*/Owls,$stem A&,$stem B&,999,999,no-ball,,$stem C&,,/"
  rows 6000 Owls,A,B,0,4,bye,,Kim,,
} > crowd.csv
"$PROGRAM" crowd.csv --overs 1000 --chart scorecard -o crowd.svg
test "$(grep -c "class='batter'" crowd.svg)" = 40002
test "$(grep -c "class='bowler'" crowd.svg)" = 20001
grep -q '>39984000/0<' crowd.svg
grep -q '>999<' crowd.svg  # Kim's overs are all maidens, but for the first, which has the no-balls.

# Each of those no-balls is a partnership too.
"$PROGRAM" crowd.csv --overs 1000 --chart partnerships --best-stands 10 -o best.svg
test "$(grep -c "class='partnership'" best.svg)" = 10
grep -q '>19,991 other partnerships: 39,942,018 runs<' best.svg  # Each made 1,998.
