#!/bin/sh
# Plays the built program, $PROGRAM.
set -eu

# Every legal cut fights one whole bout. Taps left over after a bout are refused as cuts.
for height in $(seq 1 10); do
  for feet in $(seq 1 $((11 - height))); do
    for arms in $(seq 1 $((12 - height - feet))); do
      echo "$height $feet $arms"
      printf '%s\n' a1 b2 c1 a3 d2 b1 e1 a2 c2 b3 d1 e2 c3 d3 e3
    done
  done
done > moves
"$PROGRAM" --seed 1 < moves > out
test "$(grep -c '^Score:' out)" = 220
wins=$(grep -c 'You win!' out)
losses=$(grep -c 'The computer wins' out)
grep -q "^Score: you $wins, computer $losses\." out
for event in 'on his face' 'over backward' 'steps out' 'leaning on his opponent' '^Time is up'; do
  grep -q "$event" out || { echo "no bout had: $event"; exit 1; }
done

# A huge line, and one that isn't UTF-8, are refused like any other mistake.
{ head -c 1000000 /dev/zero; printf '\n\377\376\n4 4 4\n'; } | "$PROGRAM" > out
test "$(grep -c '^Type three whole numbers' out)" = 2
grep -q '^You cut 4 4 4' out

# Input that can't be read, such as a folder, is an error and not the end of the game.
status=0
"$PROGRAM" < . > out 2> errors || status=$?
test "$status" = 1
grep -q '^wrestlers: ' errors
test "$(grep -c Goodbye out)" = 0

# Tournaments follow one another, with extreme cuts. Taps also answer the pauses.
for cut in '1 1 1' '10 1 1' '1 10 1' '1 1 10' '2 5 5'; do
  printf 'tournament\n%s\n' "$cut"
  for _ in $(seq 1 32); do printf '%s\n' a1 b1 a2; done
done > moves
"$PROGRAM" --seed 1 < moves > out
test "$(grep -c '^Rank ' out)" = 35
test "$(grep -c '^You (@) take' out)" = 30
test "$(grep -cE '^The [A-Za-z]+ (beats the|and the [A-Za-z]+ draw)' out)" = 75
test "$(grep -cE ' the champion|^The title is shared' out)" = 5
test "$(grep -c '^It had studied' out)" = "$(($(grep -c '^You tap' out) - 25))"
test "$(grep -c '^Score:' out)" = 0

# Asking for a hint before every tap changes no other line, in bouts with extreme cuts. What's left
# over after a bout is refused as cuts.
play_bouts() {
  for cut in '1 1 1' '10 1 1' '1 10 1' '1 1 10' '2 5 5' '1 5 6' '3 5 4' '5 4 3'; do
    echo "$cut"
    for _ in 1 2 3 4 5; do printf "$1%s\n" a1 b1 a2; done
  done | "$PROGRAM" --seed 1
}
play_bouts '' > plain
play_bouts 'hint\n' > out
for line in '^Hint 3 of 3' '^No hints left'; do grep -q "$line" out; done
other_lines() { sed -E '/^(Hint [1-3] of|No hint|Type three whole)/,+1d' "$1"; }
test "$(other_lines out)" = "$(other_lines plain)"
test "$(grep -c '^Score:' out)" = 8
