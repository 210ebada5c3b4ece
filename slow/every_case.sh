#!/bin/sh
# Deals every case that the built program can choose at random, with a liar and without. The program
# panics at one that can't be won. This takes a quarter of an hour, so the gate doesn't run it.
#
#     stet build && PROGRAM=tmp/main slow/every_case.sh
set -e

deal() {
  for number in $(seq "$1" 4 99999); do
    timeout 10 "$PROGRAM" "$number" < /dev/null > /dev/null || { echo "case $number failed"; exit 1; }
    timeout 2 "$PROGRAM" --liar "$number" < /dev/null > /dev/null ||
      { echo "case $number failed with a liar"; exit 1; }
  done
}

workers=
for first in 1 2 3 4; do
  deal "$first" &
  workers="$workers $!"
done

status=0
for worker in $workers; do wait "$worker" || status=1; done
exit "$status"
