#!/bin/sh
# Runs the built game, $PROGRAM, in an empty folder.
set -e

repeat() {
  awk -v times="$1" -v text="$2" 'BEGIN { while (times-- > 0) printf "%s", text }'
}

# A thoughtful timetable lasts the season, and the game stops reading when it's over.
cat > season <<'END'
rest ada
rest bram
rest cleo
round ada 14-15 A5 B1
round ada 15-17 E4 F4 G3 E2 D2 C2 B2 B3 C4 D4
round bram 9-11 B2 C1 D2 D3 E3 D3 C4 B4
round bram 11-12 F3 A4
round bram 15-19 B4 C4 D5 E4 F4 E3 D3 C2 B2 B3
round cleo 9-10 A2 A5
round cleo 12-15 B1 D1 F3 F5 B5
bin B4
bin E4
END
repeat 40 'go\n' >> season
"$PROGRAM" --seed 1 < season > out
test "$(grep -c '^=== Evening of day' out)" = 28
grep -q '^=== The season is over ===$' out

# Every evening's scraps add up, and each day begins with what the last one left.
awk '/^Scraps:/ {
  if ($2 + $6 != $9 + $12 + $15 || (days > 0 && $2 != lying)) wrong = 1
  lying = $15
  days++
}
END { exit wrong || days != 28 }' out

# The seed that's shown for a random season plays it again.
"$PROGRAM" < season > first
seed=$(sed -n '1s/.*(seed \(.*\))/\1/p' first)
"$PROGRAM" --seed "$seed" < season > second
cmp first second

# Doing nothing gets the keeper dismissed.
{ printf 'rest ada\nrest bram\nrest cleo\n'; repeat 40 'go\n'; } | "$PROGRAM" --seed 1 > out
grep -q '^=== Dismissed ===$' out

# A round with a million stops is walked, and bytes that aren't text are just a mistake.
{ printf 'round ada 7-19'; repeat 500000 ' A1 G5'; printf '\n\377\376\ngo\n'; } > long
"$PROGRAM" --seed 1 < long > out
test "$(grep -c "^That isn't a command" out)" = 1
grep -q '^=== Evening of day 1 ===$' out

# So is one for today only, beside a standing one, and the next day has the standing one again.
{
  printf 'round ada 7-19'; repeat 500000 ' A1 G5'
  printf '\ntoday round ada 7-19'; repeat 500000 ' G1 A5'
  printf '\nroute\ngo\nroute\nlook G1\n'
} > long
"$PROGRAM" --seed 1 < long > out
test "$(awk '$1 == 7 { printf "%s ", $2 }' out)" = 'G1 A1 '
grep -q "^Ada's visits     1 " out

# It carries on by the clock, though its hours are taken off one after another.
{
  printf 'round ada 7-19'; repeat 500000 ' A1 G5'; printf '\n'
  for hour in 7 8 9 10 11 12 13 14 15 16 17; do printf 'rest ada %s-%s\n' $hour $((hour + 1)); done
  printf 'route\n'
} > long
"$PROGRAM" --seed 1 < long > out
test "$(awk '$1 == 18 { print $2, $3, $4, $5 }' out)" = 'G5 F4 E3 D2'

# A long morning can all be taken back, even one that began with a million stops.
{
  printf 'round ada 7-19'; repeat 500000 ' A1 G5'
  printf '\n'; repeat 100 'today rest cleo\n'; printf 'rest ada\n'
  repeat 50000 'bin A1\nunbin A1\n'
  repeat 100103 'undo\n'
  printf 'go\n'
} > long
"$PROGRAM" --seed 1 < long > out
test "$(grep -c '^Taken back' out)" = 100102
test "$(grep -c "^There's nothing to undo" out)" = 1
printf 'go\n' | "$PROGRAM" --seed 1 | sed -n '/^=== Evening/,$p' > first
sed -n '/^=== Evening/,$p' out | cmp - first

# A seed has to be a number.
status=0
"$PROGRAM" --seed soon < /dev/null 2> err || status=$?
test "$status" = 2
grep -q -e '--seed has to be an integer' err
