#!/bin/sh
# Runs the built program, $PROGRAM, on the largest block of seats, shared by twelve seatings. It
# takes about 2 GB of memory.
set -eu

seatings=$(seq 12 | sed 's/.*/{"name": "&", "seats": []}/' | paste -sd ,)
hall='{
  "room": {"width": 100, "length": 100}, "amplifier": {"amps": 1000, "volts": 1000},
  "routes": [[[0, 0], [100, 0], [100, 100], [0, 100], [0, 0]], [[50, 0], [50, 100]],
    [[0, 50], [100, 50]]],
  "seats": [{"name": "Seat", "at": [0, 0], "rows": 1000, "columns": 1000, "spacing": [0.1, 0.1]}],
  "seatings": ['$seatings']
}'
for option in '' --one-current; do
  counted=$(echo "$hall" | "$PROGRAM" $option | awk '/ in all$/ { print $2 + $4 + $6 }')
  [ "$counted" = 12000000 ] || { echo "expected 12000000 seats, but got '$counted'"; exit 1; }
done
