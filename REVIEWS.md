# Reviews

## 2027-01-08, at e5270cf (after hints were added)
**No bug found.**

### What I tried
- 351 sessions of the built program, checked against a model that I wrote for this: 3,224 of the
  player's bouts, 20,589 exchanges, 364 tournaments (32 shared titles) and 4,045 hints. It checked
  positions, endings, the score, both heads, that no tap in a hat is outclassed, the favored tap,
  each hint, every table and the title. Its physics and scoring were copied from the program's, so
  it couldn't find a fault in those.
- 176 of those sessions again from the east, where every line mirrored. The other 175 again without
  their hints, where no other line changed.
- Those sessions' unstudied hats against an exact solver. The worst was 2,319 points short.
- 400 million exchanges in a copy of the physics, many of them steered toward a clinch. The bodies
  stayed 20 mm apart at the shoulder, and one head never hid the other.
- Odd input: CR LF, bad and extreme numbers, bad options, each command word at the wrong question, a
  100 MB line (43 s, in proportion to its size), closed input, a full disk, and piping the game into
  itself.

### For the owner to decide
1. **Is a hint at 99.9% meant to be given?** This is the open question in NOTES.md. With
   `--seed 400029`, type `2 4 5`, `C3`, `hint`. It says "expect E1 (99.9%)", and the computer then
   taps E1, where one more ticket would have had the hint refused. Of 4,045 hints, 35 were at 99% or
   more, and 107 more askings were refused as certain.
2. **Should a hint say when no tap can help?** With `--seed 400026`, type `3 2 4`, `D2`, `A2`,
   `hint`. It says "try A1" and uses a hint, though all 15 taps then lose. The tie-break for "try"
   can also name a tap that another outclasses (47 hints), which the computer itself would never
   pick. That costs nothing against the hat, and it's what the ticket asks for.
3. **Should `q` quit?** `q` and `?` work as `quit` and `help`, which nothing tells the player. Type
   `tournament`, `4 4 4`, and then `q` at "Ready for day 2?". The game ends and the tournament is
   lost, though NOTES.md says that any line but `help` or `quit` goes on.
4. **Should more of the tap question be proved?** The program does all of these rightly, but in a
   scratch copy every claim was still proved when I made it:
   - print a ticket from the hat before you tap, which gives away a tap that's certain
   - take `hint` for a mistyped tap once two hints were used
   - use up a hint without printing it
   - name the wrong strength for a tap, in hints too
