# Notes

## Open questions
- SPEC.md says "both players", and also "the computer". This is taken to mean one person against
  the computer. Is a game for two people at one keyboard wanted too?
- SPEC.md doesn't say what makes one outcome "worse" than another when nobody falls. The computer
  looks one exchange ahead: a win is best, a loss is worst, and the rest rank by ground and balance.
  Is that enough? Judged by how the bout ends, it can pick a tap that's worse than another against
  every reply. With 2 1 1 on the west against the Crab, after these taps (yours/its):
  `A2/D1 D2/C1 A3/E1 B3/B3 D2/D2 E3/D1 C2/C1 A1/C3 A3/E1 D2/A3 C2/B3 A1/E3 E1/A1`
  it picks B1 76% of the time, and C2 is better whatever you tap. Looking two exchanges ahead would
  take about 100 times as long, and would only be exact in the last two.
- SPEC.md doesn't say how a bout ends if nobody falls. Two steady wrestlers can stall for good, so
  judges decide after 15 exchanges. Should `help` say so? Today you first hear of them when they
  decide. They also measure to 0.001 mm, so one can win while both positions print alike. The
  alternative is to call that a draw.
- SPEC.md doesn't say what happens to a wrestler who is leaning on one who falls. Today he counts as
  standing, and wins, though the report says that he "stays up only by leaning on his opponent".
  The alternative is that he falls too, for a draw.

## Rules that must always hold
1. No wrestler uses more paper than the allowance, and any cut that fits is accepted.
2. The computer picks its tap without seeing mine.
3. The computer never picks a tap that is worse than another against every reply.
4. Swapping the two sides mirrors the result exactly.
5. The wrestlers never slide through each other.
6. A wrestler who is down never wins, and every bout ends.
7. I fight with the wrestler that I cut.
8. Nothing shows me the computer's tap before I've made mine.
9. The odds shown are those that the computer drew from.
10. If nobody falls, whoever's feet have advanced further wins, and an exact tie is a draw.

## Other rules
- The ring's edge is 72 mm from the center, and a wrestler is out once his heel is past it. Both
  start 30 mm from the center. The spots are 40 mm apart.
- A wrestler tips over past 14°, plus 1° for each square of feet. While either one's arms reach the
  other, he can lean 17° further forward, but no further back.
- The box bounces eight times in an exchange, and the first fall stops it. If both go down on the
  same bounce, the bout is drawn, and scores for nobody.
- The computer enters one of six wrestlers, drawn by chance before it sees your cut.
- Lengths and angles are printed rounded up to a tenth, so what's past a limit looks past it.
- A mistyped line is asked for again, and costs no turn. The end of the input is the same as `quit`,
  and exits with 0. Unreadable input exits with 1, and a bad option with 2. Output that can't be
  written exits with 101, or with 141 if it's a closed pipe.
- Taps with equal odds are listed in the hat's order, so that the line mirrors.
- A picture always shows both heads. One that would be past its side is drawn at the edge.
