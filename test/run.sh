#!/bin/sh
# Tests the built program, $PROGRAM. It runs in an empty folder.
set -eu

expect_text() {
  grep -qF -- "$1" out || { echo "expected '$1', but got: $(tail -c 2000 out)"; exit 1; }
}

wait_for_text() {
  for _ in $(seq 200); do
    if grep -qF -- "$1" out; then return; fi
    sleep 0.1
  done
  expect_text "$1"
}

# Each reply arrives before the next line is typed, even through pipes.
mkfifo keyboard
: > out
"$PROGRAM" --seed 2 < keyboard > out &
game=$!
exec 3> keyboard
wait_for_text 'Type a circuit'
echo 'dig acacia, dig balsa' >&3
wait_for_text '18:00  home'
echo go >&3
wait_for_text 'Day 2 of 8'

# The duel ends by itself while the input is still open.
printf 'go\ngo\ngo\ngo\ngo\ngo\ngo\n' >&3
wait "$game"
exec 3>&-
expect_text 'The replay'
expect_text 'The rival wins'

# A line of a million stops, bytes that aren't text and 20,000 changes of plan do no harm.
{
  yes 'a b' | head -n 500000 | tr '\n' ' '
  printf '\n\377\000\033[2J\n'
  yes 'dig fig' | head -n 20000
  printf go
} | "$PROGRAM" > out
expect_text "doesn't fit in the day"
expect_text "isn't a tree"
expect_text 'How day 1 went'
expect_text 'You leave early'

# On the last day of the busiest duel, thousands of charts and a million trees to track do no harm.
{
  printf 'dig d d d d d d d\ngo\nd d d d d d d d d d\n'
  yes go | head -n 6
  yes 'track
track dragon
plan' | head -n 3000
  printf 'track '
  yes 'a b' | head -n 500000 | tr '\n' ' '
  printf '\ngo\n'
} | "$PROGRAM" --seed 2 > out
expect_text '  Day 7 '
expect_text 'You repeat 10 of'
expect_text 'Track one tree at a time.'
expect_text 'of your 77.'
