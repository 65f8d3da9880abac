#!/bin/sh
set -eu
# Plays the built program, $PROGRAM, in an empty folder.

# A whole game ends by itself, and its seed repeats it.
for turn in $(seq 29); do printf 'draw\ndiscard a\n'; done > moves
"$PROGRAM" --rival squire < moves > first
grep -q 'The music stops' first
seed=$(sed -n '1s/.*(seed \(.*\))/\1/p' first)
"$PROGRAM" --rival squire --seed "$seed" < moves > second
cmp first second

# A ten-megabyte line and one that isn't UTF-8 are only mistakes.
{
  printf 'draw\nlay '
  head -c 10000000 /dev/zero | tr '\0' a
  printf '\n\377\376\nlay c e f\n'
} > odd
"$PROGRAM" --seed 1 < odd > out
grep -q 'only be danced once' out
grep -q "don't know that command" out
grep -q 'You dance them home' out
