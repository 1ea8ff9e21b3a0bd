# Notes

## Rules that must always hold
1. No wrestler uses more paper than the allowance, and any cut that fits is accepted.
2. The computer picks its tap without seeing mine.
3. The computer never picks a tap that is worse than another against every reply. That goes by its
   own table of the coming exchange, and no deeper look is wanted.
4. Swapping the two sides mirrors the result exactly.
5. The wrestlers never slide through each other.
6. A wrestler who is down never wins, and every bout ends.
7. I fight with the wrestler that I cut.
8. Nothing shows me the computer's tap before I've made mine.
9. The odds shown are those that the computer drew from.
10. If both are standing after 15 exchanges, the judges pick the one whose feet have advanced
    further. Any lead wins, however small, lean doesn't count, and an exact tie is a draw.
11. The judges' line names as ahead the one who wins, and its margin is exactly what they measured.
    A winner's margin is never 0.000.
12. Swapping the two sides leaves the judges' line word for word the same.

## Other rules
- The game is one person against the computer. No game for two people is wanted.
- The ring's edge is 72 mm from the center, and a wrestler is out once his heel is past it. Both
  start 30 mm from the center. The spots are 40 mm apart.
- A wrestler tips over past 14°, plus 1° for each square of feet. While either one's arms reach the
  other, he can lean 17° further forward, but no further back.
- The box bounces eight times in an exchange, and the first fall stops it. If both go down on the
  same bounce, the bout is drawn, and scores for nobody.
- As in sumo, the first one down loses. A wrestler who is leaning on one who goes down is still
  standing, and wins.
- The help says how a bout is won, in four indented lines right after its first.
- The judges' line says who is ahead (you, the computer or neither), and a winner's margin. That's
  the difference between the two advances, in millimeters, with three decimals and no sign.
- A bout that ends with somebody down has no judges' line, even in the 15th exchange.
- The computer enters one of six wrestlers, drawn by chance before it sees your cut.
- Apart from the judges' margin, lengths and angles are printed rounded up to a tenth, so what's
  past a limit looks past it.
- A mistyped line is asked for again, and costs no turn. The end of the input is the same as `quit`,
  and exits with 0. Unreadable input exits with 1, and a bad option with 2. Output that can't be
  written exits with 101, or with 141 if it's a closed pipe.
- Taps with equal odds are listed in the hat's order, so that the line mirrors.
- A picture always shows both heads. One that would be past its side is drawn at the edge.
