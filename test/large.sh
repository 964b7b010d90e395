#!/bin/sh
# Runs the built program, $PROGRAM, on halls that are far larger than a senior center's.
set -eu

# Prints a square hall, given its side, the gap between its routes, its rows of seats and their gap.
square_hall() {
  printf '{"room": {"width": %s, "length": %s}, "routes": [' "$1" "$1"
  for at in $(seq 0 "$2" "$1"); do
    [ "$at" = 0 ] || printf ','
    printf '[[%s, 0], [%s, %s]], [[0, %s], [%s, %s]]' "$at" "$at" "$1" "$at" "$1" "$at"
  done
  printf '], "amplifier": {"amps": 1000, "volts": 1000}, "seats": [{"name": "Seat", "at": [0, 0],'
  printf '"rows": %s, "columns": %s, "spacing": [%s, %s]}]}' "$3" "$3" "$4" "$4"
}

expect_seats() {
  counted=$(awk '$1 == "Seats" && $3 == "weak," { print $2 + $4 + $6 }' out)
  [ "$counted" = "$1" ] || { echo "expected $1 seats, but $counted were counted"; exit 1; }
}

# Five routes each way are compared in full. A grid of 4 by 4 cells has 9,349 rings.
square_hall 32 8 20 1.6 | "$PROGRAM" > out
expect_seats 400
grep -q '^  perimeter  *9349 ' out
if grep -q 'With so many routes' out; then echo "the search was cut short"; exit 1; fi

# A fine grid still gets an answer, and is told that the search was cut short.
square_hall 100 1 50 2 | "$PROGRAM" > out
expect_seats 2500
grep -q 'With so many routes' out

# With a route every meter, a hall of 30 by 20 m has 97,650 rectangles. They get 10 seconds.
routes=$({
  seq 0 30 | sed 's/.*/[[&, 0], [&, 20]]/'
  seq 0 20 | sed 's/.*/[[0, &], [30, &]]/'
} | paste -sd ,)
echo '{
  "room": {"width": 30, "length": 20}, "amplifier": {"amps": 4, "volts": 3.7},
  "routes": ['"$routes"'],
  "seats": [{"name": "Seat", "at": [11, 7.5], "columns": 9, "rows": 6, "spacing": [1, 1]}]
}' | timeout 10 "$PROGRAM" > out
grep -q '^  Seats    0 weak, 54 good, 0 too strong$' out

# The largest block of seats.
square_hall 100 50 1000 0.1 | "$PROGRAM" > out
expect_seats 1000000

# The most seatings that a file may have. slow/largest_seatings.sh gives them the largest block.
seatings=$(seq 12 | sed 's/.*/{"name": "&", "seats": []}/' | paste -sd ,)
square_hall 100 50 300 0.3 | sed "s/}\$/, \"seatings\": [$seatings]}/" > hall.json
sed 's/"amps"/"clicks": 1000, &/' hall.json > knob.json
for option in '' --one-current; do
  "$PROGRAM" hall.json $option > report
  [ "$(grep -c '^Seating: ' report)" = 12 ]
  grep ' in all$' report > out
  expect_seats 1080000

  # And the most clicks.
  "$PROGRAM" knob.json $option > out
  [ "$(grep -c '^  Knob     click [0-9]* of 1000$' out)" = 12 ]
  sed '/^  Knob /d; /^  Warning /d; /^Seats that change at click /,/^$/d' out | cmp - report
done

# A loop around the largest room would need tens of kilovolts.
code=0
square_hall 1000 500 1000 1 | "$PROGRAM" > out || code=$?
[ "$code" = 1 ]
grep -q "^No layout: the amplifier can't drive any" out
