#!/bin/sh
# Runs the built program, $PROGRAM, on real files. It starts in an empty folder.
set -eu

printf 'Dish,Also called\nSea bass,fish\n' > menu.csv
printf 'Title\nDr\n' > titles.csv
printf 'Guests,Meals\nDr Sue Hill +1,"2 fish, Sue no nuts"\n' > list.csv
"$PROGRAM" list.csv --menu menu.csv --titles titles.csv --out out
grep -q '^2,Guest of Dr Sue Hill,,,,,companion' out/people.csv
grep -q '^Sea bass  *2$' out/kitchen.txt

code=0
"$PROGRAM" missing.csv --menu menu.csv --titles titles.csv --out out 2> err || code=$?
test "$code" = 2
grep -q 'no such file or folder' err
