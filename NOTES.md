# Notes

## Rules that must always hold
These hold in single bouts and in tournaments alike.

1. No wrestler uses more paper than the allowance, and any cut that fits is accepted.
2. The computer picks its tap without seeing mine, and nothing shows me its tap before I've made
   mine.
3. The computer never picks a tap that is worse than another against every reply. That goes by its
   own table of the coming exchange, and no deeper look is wanted.
4. Swapping the two sides mirrors the result exactly. The judges' line stays word for word the same,
   and so do a tournament's results and standings.
5. The wrestlers never slide through each other.
6. A wrestler who is down never wins, and every bout ends.
7. I fight with the wrestler that I cut.
8. The odds that I'm shown after I tap are those that the computer drew from, and a hint's odds and
   risk agree with them. A hint warns me exactly when its tap can lose in this exchange.
9. If both are standing after 15 exchanges, the judges pick the one whose feet have advanced
   further. Any lead wins, however small, lean doesn't count, and an exact tie is a draw. Their line
   names as ahead the one who wins, and gives exactly the margin that they measured, which for a
   winner is never 0.000.
10. In a finished tournament, every two wrestlers have met exactly once. The standings count exactly
    the bouts fought, and nobody has more points than a champion.
11. A rival studies only taps that have already been played.
12. Asking for a hint changes nothing else. With the same seed, cuts and taps, every other line is
    the same, apart from the repeated question.
13. Only `quit`, in any case, and the end of the input quit. `q` is a line like any other.
14. One who "steps out of the ring" is drawn with his heel at least one column past the last `=`,
    however little he's over. One who's still in never is.
15. When one "stays up only by leaning on his opponent" and neither is lying down, some row of the
    picture joins one's body or head to the other's, by arms with no blank between.

## Other rules
- No game for two people is wanted.
- The ring's edge is 72 mm from the center, and a wrestler is out once his heel is past it. Both
  start 30 mm from the center. The spots are 40 mm apart.
- A wrestler tips over past 14°, plus 1° for each square of feet. While either one's arms reach the
  other, he can lean 17° further forward, but no further back.
- The box bounces eight times in an exchange, and the first fall stops it. Two go down at once only
  if it's on the same bounce. A drawn bout counts for nobody in the "Score:" line.
- A wrestler who is leaning on one who goes down is still standing, and wins.
- The help says how a bout is won, in four indented lines right after its first.
- The judges' line says who is ahead (you, the computer or neither), and a winner's margin. That's
  the difference between the two advances, in millimeters, with three decimals and no sign.
- A bout that ends with somebody down has no judges' line, even in the 15th exchange.
- In a single bout, the computer enters one of six wrestlers, drawn by chance before it sees my
  cut.
- The computer's scoring puts a win above all else and a loss below, and what one side gains the
  other loses. While the bout goes on, and all else being equal, more ground scores higher and more
  lean never does.
- Apart from the judges' margin, lengths and angles are printed rounded up to a tenth, so what's
  past a limit looks past it.
- A mistyped line is asked for again, and costs no turn. The end of the input is the same as `quit`,
  and exits with 0. Unreadable input exits with 1, and a bad option with 2. Output that can't be
  written exits with 101, or with 141 if it's a closed pipe.
- Taps with equal odds are listed in the hat's order, so that the line mirrors.
- A picture always shows both heads. One that would be past its side is drawn at the edge.
- In a picture of leaning, it's the lower pair of arms that joins the two, even if that draws them
  longer than they were cut.
- One who topples while his heel is over the edge is said to topple, and is drawn lying, with no
  heel.

## Other rules of a tournament
- `tournament` may be in any case. In a bout or a tournament the word is a mistyped line. The help
  explains the points and the studying.
- The wrestlers are 1 me, 2 the Ox, 3 the Crane, 4 the Pagoda, 5 the Mantis, 6 the Tortoise and 7
  the Crab. On day D of seven, two meet if their numbers add up to D + 1 or D + 8, and one rests.
- A day prints who rests, my bout, a line for each other bout by its lower number, and the
  standings. Days 1 to 6 end in a pause, where any line but `help`, `?` or `quit` goes on, even
  `tournament`.
- The other bouts are really played, with the lower number on the west side whichever side is mine,
  and with no studying. A fall in the 15th exchange is a win "in exchange 15". A draw's line is the
  same whether both fell or the judges tied, and names the lower number first.
- In every day's table, the points that those who are level took from each other are counted once,
  over the whole group. Any who share a rank (1, 2, 2, 4) are listed by number.
- The title goes to all who have rank 1 after day 7. Quitting early crowns nobody. The "Score:" line
  counts only single bouts, and a tournament doesn't print it.
- The five taps that a rival studies may come from earlier bouts of this tournament. Single bouts
  never study, and each tournament starts afresh.
- The rival favors the tap with the highest total against those five, where a repeat counts again.
  Among equals it takes the highest total against all 15 taps, which keeps rule 3, and then the
  first from its own end.
- The tickets that don't come of studying are shared in the proportions of the hat that it would
  have used in a single bout, so the favored tap gets its share of those too. The tickets left over
  by rounding down go to the largest remainders.
- The "It had studied" line comes right after the odds. It gives my five taps, oldest first, and
  only the tickets that came of studying.

## Other rules of hints
- `hint`, in any case, prints one line at the tap question, which is then asked again. It isn't a
  tap that a rival studies. At the other questions it's a line like any other. The help tells of
  hints in two lines.
- "Expect" is the tap that the "Its odds were" line will list first, with any studying counted in.
- "Try" is my tap with the highest total against all 1,000 tickets, by the computer's scoring seen
  from my side. Among equals it's the nearest to my own end, and then the softest.
- The risk has any studying counted in, and a draw isn't a loss. It has no bearing on which taps are
  named, and a hint at 100.0% risk is still given and counted.
- No hints are carried over to the next bout, and asking again in the same exchange uses none. After
  the third, a later exchange gets "No hints left in this bout."
- If I have a hint left but every ticket is on one tap, the line is "No hint this time, as it would
  give away the computer's tap. You haven't used one." Any other hint is given, even at 99.9%.
