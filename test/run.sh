#!/bin/sh
# Plays the built program, $PROGRAM, in an empty folder.
set -eu

# Plays a morning to its end, with each kind of command.
play() {
  for _ in 1 2 3 4 5 6 7 8 9 10; do
    printf 'meetings\nhint\npreview throw gita, sweets dev\nshirt\nwait\n'
  done | "$PROGRAM" "--morning=$1" > out
  grep -q 'turn 10 of 10' out
  grep -q '^Final score: You 0, ' out
}

for morning in $(seq 1 50) 0 -9223372036854775808 9223372036854775807; do
  play "$morning"
done

# A line has no limit on its length, and a plan may be far longer than the game.
{
  head -c 10000000 /dev/zero | tr '\0' x
  printf '\npreview wait'
  yes ', wait' | head -n 1000000 | tr -d '\n'
  printf '\nquit\n'
} | "$PROGRAM" > out
grep -q "That isn't a command" out
grep -q "won't work at 12:00" out

# Such a plan isn't played at all, and one that lasts until noon is.
{
  printf 'throw hari'
  yes ', wait' | head -n 1000000 | tr -d '\n'
  printf '\nthrow hari, invite chitra hall, w, w, w, w, w, w, w, w\n'
} | "$PROGRAM" --morning 12 > out
grep -q "won't work at 12:00" out
test "$(grep -c '^== .*, turn ' out)" = 1
grep -q '^Final score: You 28, Meera 117, Kabir 111.$' out

# Whole matches with the longest names fit in 80 columns, and name a winner.
for morning in $(seq 1 3 60) -9223372036854775808 9223372036854775805; do
  yes 'hint
throw gita
preview throw hari, sweets dev
wait' | "$PROGRAM" "--morning=$morning" --match --pink parvathi --green gauranga > out
  tail -n 1 out | grep -q ' the match'
  test "$(grep -c '.\{81\}' out)" = 0
done

# The line between a match's mornings has no limit either.
{
  echo done
  head -c 10000000 /dev/zero | tr '\0' x
  printf '\ndone\n\ndone\n'
} | "$PROGRAM" --match > out
grep -q '^Match after 3 of 3: You 0, ' out
