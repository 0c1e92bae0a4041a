#!/bin/sh
# Runs the built program, $PROGRAM, on a very long list and on cells as long as a spreadsheet allows.
set -eu

printf 'Dish,Also called,For\nSea bass,fish\nPasta,kids meal,children\n' > menu.csv
printf 'Title\nDr\n' > titles.csv

repeat() { awk -v count="$1" -v text="$2" 'BEGIN { while (count--) printf "%s", text }'; }
unpack() { "$PROGRAM" list.csv --menu menu.csv --titles titles.csv --out out "$@" > summary; }

{
  echo 'Guests,Party size,Meals'
  repeat 20000 'Ana and Luis Ortega plus two kids,4,"two fish, one kids meal, Ana no nuts"\n'
} > list.csv
unpack
grep -q '^80,000 people, 80,000 attending, 20,000 notes' summary
grep -q '^Sea bass  *40000$' out/kitchen.txt
grep -q '^Undecided  *20000$' out/kitchen.txt
test "$(grep -c 'Ana no nuts' out/kitchen.txt)" = 20000

{
  echo 'Guests,Meals'
  repeat 20 'The Nguyens (999),999 fish\n'
} > list.csv
unpack
grep -q '^19,980 people, 19,980 attending, 0 notes' summary
grep -q '^Sea bass  *19980$' out/kitchen.txt

{
  echo 'Guests,Party size,RSVP,Meals'
  repeat 5000 'Dr and Dr John and Jane Smith,2,Cancelled,2 fish\n'
  repeat 5000 '"Tom Marsh, Olivia (7), Jack (4)",3,"Tom no nuts, sadly not",1 fish\n'
} > list.csv
unpack
grep -q '^25,000 people, 0 attending, 5,000 notes' summary
test "$(grep -c ',child,awaiting reply,' out/people.csv)" = 10000

printf 'Guests,Meals,Notes\n%s,%s,"%s"\n' \
  "$(repeat 8000 'Ana ')" "$(repeat 8000 'Ana ')" "$(repeat 5000 'kiwi, ')" > list.csv
unpack
grep -q '^1 person, 1 attending, 2 notes' summary

# Each party is split across two of 20,000 tables, and the first table gets the last party's kids.
awk 'BEGIN { print "Table,Seats"; while (n < 20000) print ++n ",4" }' > tables.csv
awk 'BEGIN {
  print "Guests,Meals,Table"
  while (n++ < 20000) {
    print "Ana and Luis Ortega plus two kids,4 fish; one coeliac," n "; kids " n % 20000 + 1
  }
}' > list.csv
unpack --tables tables.csv
grep -q '^80,000 people, 80,000 attending, 80,000 seated, 20,000 notes' summary
test "$(grep -c '(4 of 4 seats taken, 0 available)$' out/kitchen.txt)" = 20000
test "$(grep -c 'WHOLE PARTY: one coeliac$' out/kitchen.txt)" = 80000
sed -n 4p out/place-cards.csv | grep -q '^20001,Child 1 with'

printf 'Guests,Table\nThe Nguyens (999),"%s"\nAna Ruiz,"%sAna 2"\nAna Hill,"%s"\n' \
  "$(repeat 10000 '1, ')" "$(repeat 6000 'Ana, ')" "$(repeat 5000 'table ')" > list.csv
unpack --tables tables.csv
grep -q '^1,001 people, 1,001 attending, 1,000 seated, 1 note' summary
grep -q 'The table "1" has 4 seats, but we count 999 people' out/questions.txt

# Each of 10,000 households answers twice, and only mentions its allergy the first time.
awk 'BEGIN {
  print "Guests,Meals"
  while (n++ < 20000) {
    print "Ana and Luis Ortega" n % 10000 "," (n <= 10000 ? "2 fish; Ana no nuts" : "2 pasta")
  }
}' > list.csv
unpack --latest 2> replaced
grep -q '^20,000 people, 20,000 attending, 10,000 notes, .* 10,000 rows replaced$' summary
grep -q '^Sea bass  *0$' out/kitchen.txt
test "$(wc -l < replaced)" -eq 10000
tail -n 1 replaced | grep -q '^unpack-guests: row 10001 is replaced by row 20001$'

# One household answers 20,000 times, each with a note of its own and one that's repeated.
awk 'BEGIN { print "Guests,Meals,Notes"; while (n++ < 20000) print "Sue Hill,no nuts,form " n }' \
  > list.csv
unpack --latest 2> replaced
grep -q '^1 person, 1 attending, 20,001 notes, .* 19,999 rows replaced$' summary

# Each of 20,000 rows names nobody, and so keeps its seat.
{
  echo 'Guests,Meals'
  repeat 20000 'Guest,fish\n'
} > list.csv
unpack --latest
grep -q '^20,000 people, 20,000 attending, 0 notes, .* 0 rows replaced$' summary

# The only refusal under an unknown heading is on the last row.
{
  echo 'Guests,Going?'
  repeat 20000 'Sue Hill,yes\n'
  echo 'Tom Lee,No (0)'
} > list.csv
code=0
unpack 2> refused || code=$?
test "$code" = 2
grep -q '"Going?" may hold the replies' refused
