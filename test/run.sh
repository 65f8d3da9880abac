#!/bin/sh
set -eu
# Plays the built program, $PROGRAM, in an empty folder.

# A whole game ends by itself, and its seed repeats it.
for turn in $(seq 29); do printf 'draw\ndiscard a\n'; done > moves
"$PROGRAM" --rival squire < moves > first
grep -q 'The music stops' first
seed=$(sed -n '1s/.*(seed \(.*\))/\1/p' first)
"$PROGRAM" --rival squire --seed "$seed" < moves > second
cmp first second

# A ten-megabyte line and one that isn't UTF-8 are only mistakes.
{
  printf 'draw\nlay '
  head -c 10000000 /dev/zero | tr '\0' a
  printf '\n\377\376\nlay c e f\n'
} > odd
"$PROGRAM" --seed 1 < odd > out
grep -q 'only be danced once' out
grep -q "don't know that command" out
grep -q 'You dance them home' out

# A lay can be made and taken back any number of times.
{ echo draw; for again in $(seq 20000); do printf 'lay acfgbdh\nundo\n'; done; } |
  "$PROGRAM" --seed 4 > out
test "$(grep -c '^You take back dance 1: ' out)" = 20000
tail -n 1 out | grep -q 'You have 0 bars'

# However often that's done, the rival still holds back the ending that was named.
{
  printf 'draw\nlay a e h\n'
  for again in $(seq 10000); do printf 'lay e f\nlay a b\nundo\nundo\n'; done
  echo 'x c'
} | "$PROGRAM" --seed 1236 > out
test "$(grep -c '^You take back dance ' out)" = 20000
grep -q '^The Fool discards Second Corners/2' out

# Without --save, no file is made.
test "$(ls -A | tr '\n' ' ')" = 'first moves odd out second '

# The longest match, against the hardest rival, ends the same in one sitting or in twelve.
{ cat moves; echo next; } > deal
for deal in $(seq 12); do cat deal; done | "$PROGRAM" --seed 7 --rival squire --deals 12 > whole
grep -q 'after 12 of 12 deals' whole
for deal in $(seq 12); do
  "$PROGRAM" --seed 7 --rival squire --deals 12 --save kept < deal > sitting
done
test "$(tail -n 15 whole)" = "$(tail -n 15 sitting)"

# A folder, a pipe and a huge file aren't saved games.
mkdir folder
mkfifo pipe
for name in folder pipe odd; do
  code=0
  "$PROGRAM" --save "$name" < /dev/null > out 2> errors || code=$?
  test "$code" = 1
  grep -q ": $name: " errors
done
