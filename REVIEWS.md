# Reviews

## 2027-01-08, at e5270cf (after hints were added)
**No bug found.**

### What I tried
- 351 sessions of the built program, checked against a model that I wrote for this: 3,224 of the
  player's bouts, 20,589 exchanges, 364 tournaments (32 shared titles) and 4,045 hints. It checked
  positions, endings, the score, both heads, that no tap in a hat is outclassed, the favored tap,
  each hint, every table and the title. Its physics and scoring were copied from the program's, so
  it couldn't find a fault in those.
- 176 of those sessions again from the east, where every line mirrored. The other 175 again without
  their hints, where no other line changed.
- Those sessions' unstudied hats against an exact solver. The worst was 2,319 points short.
- 400 million exchanges in a copy of the physics, many of them steered toward a clinch. The bodies
  stayed 20 mm apart at the shoulder, and one head never hid the other.
- Odd input: CR LF, bad and extreme numbers, bad options, each command word at the wrong question, a
  100 MB line (43 s, in proportion to its size), closed input, a full disk, and piping the game into
  itself.

### For the owner to decide
1. **Is a hint at 99.9% meant to be given?** This is the open question in NOTES.md. With
   `--seed 400029`, type `2 4 5`, `C3`, `hint`. It says "expect E1 (99.9%)", and the computer then
   taps E1, where one more ticket would have had the hint refused. Of 4,045 hints, 35 were at 99% or
   more, and 107 more askings were refused as certain.
2. **Should a hint say when no tap can help?** With `--seed 400026`, type `3 2 4`, `D2`, `A2`,
   `hint`. It says "try A1" and uses a hint, though all 15 taps then lose. The tie-break for "try"
   can also name a tap that another outclasses (47 hints), which the computer itself would never
   pick. That costs nothing against the hat, and it's what the ticket asks for.
3. **Should `q` quit?** `q` and `?` work as `quit` and `help`, which nothing tells the player. Type
   `tournament`, `4 4 4`, and then `q` at "Ready for day 2?". The game ends and the tournament is
   lost, though NOTES.md says that any line but `help` or `quit` goes on.
4. **Should more of the tap question be proved?** The program does all of these rightly, but in a
   scratch copy every claim was still proved when I made it:
   - print a ticket from the hat before you tap, which gives away a tap that's certain
   - take `hint` for a mistyped tap once two hints were used
   - use up a hint without printing it
   - name the wrong strength for a tap, in hints too

## 2027-01-09, at 536496d (a second look, where the first didn't go)
**No bug found.** The four questions above are still open.

### What I tried
- The physics and pictures, judged from the printed lines alone, in 18,000 bouts with random cuts
  (133,352 pictures). Every fall, lean and distance from the edge agreed with the limits in NOTES.md
  and the printed sizes. Nobody leaned on an opponent who was out of reach, or fell while he was
  held up. Both heads were always drawn, and never changed places.
- The draws in those bouts. Each rival and each tap came up as often as its odds say, within chance.
- 150 sessions against builds from before hints (6c431a0) and, up to their tournament, from before
  tournaments (883eaea). Only the help differed.
- 4,053 studied hats, against the usual hat that a scratch copy printed for the same position. The
  rest of the tickets always went by largest remainders.
- This ticket's six cases, and the seeded bouts of the ticket on the judges' line.
- Whether hints help. With cautious random taps, following them raised wins from 17% to 24% (6,000
  bouts each). In a copy of the physics, no cut can be sure to win the first exchange against any
  rival, or be beaten in it for sure.
- A real terminal: Ctrl-D on an empty line and in mid-line, Ctrl-C, stopping and resuming, the
  resize signal, arrow keys, non-blocking input, and two minutes idle. Also the extreme seeds.

### For the owner to decide
5. **Should a hint warn when "try" loses to "expect"?** With `--seed 2`, type `4 2 4`, `hint`. It
   says "expect B3 (47.4%), and try B3." Type `B3`. The computer taps B3, and you fall and lose in
   the first exchange, where D1, D2, E1, E2 and E3 were safe against its whole hat. The ticket asks
   for the best total, which can be a gamble, but the line reads as if "try" answered "expect". Of
   16,474 hints, 821 named a tap that loses on the spot to the expected one. In 173 of those,
   another tap couldn't have lost on the spot.
6. **Should the picture show what the words say?** The words follow the rules in both of these:
   - A wrestler can lean on one whom he isn't drawn touching. With `--seed 114632`, type `1 2 1`,
     `C1`, `A3`, `B2`, `A2`, `B1`. The computer's wrestler "stays up only by leaning on his
     opponent", but his arms pass over your head, and yours end 11 columns short of him. Of 12,983
     pictures of leaning, 772 had the two at least three columns apart on every row that they share.
   - One who "steps out of the ring" is nearly always drawn inside it, with his heel on the last
     `=` (3,590 of 3,830). With `--seed 100151`, type `3 1 8`, `B3`, `A2`.
