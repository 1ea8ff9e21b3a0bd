# Notes

## Rules that must always hold
1. No wrestler uses more paper than the allowance, and any cut that fits is accepted.
2. The computer picks its tap without seeing mine.
3. The computer never picks a tap that is worse than another against every reply. That goes by its
   own table of the coming exchange, and no deeper look is wanted.
4. Swapping the two sides mirrors the result exactly.
5. The wrestlers never slide through each other.
6. A wrestler who is down never wins, and every bout ends.
7. I fight with the wrestler that I cut.
8. Nothing shows me the computer's tap before I've made mine.
9. The odds shown are those that the computer drew from.
10. If both are standing after 15 exchanges, the judges pick the one whose feet have advanced
    further. Any lead wins, however small, lean doesn't count, and an exact tie is a draw.
11. The judges' line names as ahead the one who wins, and its margin is exactly what they measured.
    A winner's margin is never 0.000.
12. Swapping the two sides leaves the judges' line word for word the same.
13. In a finished tournament, every two wrestlers have met exactly once. The standings count exactly
    the bouts fought, and nobody has more points than a champion.
14. A rival studies only taps that have already been played. Every rule above holds in tournaments
    too, and swapping sides gives the same results and standings.
15. Until I start a tournament, every seed plays as it did before there were any, apart from the
    help, hints and their warnings, `q`, and the pictures of stepping out and of leaning. Those
    change no tap, position, result or table.
16. Asking for a hint changes nothing else. With the same seed, cuts and taps, every other line is
    the same, apart from the repeated question.
17. The odds in a hint are the ones that I'm shown after I tap.
18. Only `quit`, in any case, and the end of the input quit. `q` is a line like any other.
19. A hint warns me exactly when its tap can lose in this exchange, and its risk agrees with the
    odds that I'm then shown.
20. One who "steps out of the ring" is drawn with his heel at least one column past the last `=`,
    however little he's over. One who's still in never is.
21. When one "stays up only by leaning on his opponent" and neither is lying down, some row of the
    picture joins one's body or head to the other's, by arms with no blank between.

## Other rules
- The game is one person against the computer. No game for two people is wanted.
- The ring's edge is 72 mm from the center, and a wrestler is out once his heel is past it. Both
  start 30 mm from the center. The spots are 40 mm apart.
- A wrestler tips over past 14°, plus 1° for each square of feet. While either one's arms reach the
  other, he can lean 17° further forward, but no further back.
- The box bounces eight times in an exchange, and the first fall stops it. If both go down on the
  same bounce, the bout is drawn, and counts for nobody in the "Score:" line.
- As in sumo, the first one down loses. A wrestler who is leaning on one who goes down is still
  standing, and wins.
- The help says how a bout is won, in four indented lines right after its first.
- The judges' line says who is ahead (you, the computer or neither), and a winner's margin. That's
  the difference between the two advances, in millimeters, with three decimals and no sign.
- A bout that ends with somebody down has no judges' line, even in the 15th exchange.
- In a single bout, the computer enters one of six wrestlers, drawn by chance before it sees your
  cut.
- Apart from the judges' margin, lengths and angles are printed rounded up to a tenth, so what's
  past a limit looks past it.
- A mistyped line is asked for again, and costs no turn. The end of the input is the same as `quit`,
  and exits with 0. Unreadable input exits with 1, and a bad option with 2. Output that can't be
  written exits with 101, or with 141 if it's a closed pipe.
- Taps with equal odds are listed in the hat's order, so that the line mirrors.
- A picture always shows both heads. One that would be past its side is drawn at the edge.
- In a picture of leaning, it's the lower pair of arms that joins the two, even if that draws them
  longer than they were cut.
- One who topples while his heel is over the edge is said to topple, and is drawn lying, with no
  heel.

## Other rules of a tournament
- `tournament`, in any case, starts one at the cut question. It asks for one cut, which I keep. In a
  bout or a tournament the word is a mistyped line. The help explains the points and the studying.
- The wrestlers are 1 me, 2 the Ox, 3 the Crane, 4 the Pagoda, 5 the Mantis, 6 the Tortoise and 7
  the Crab. On day D of seven, two meet if their numbers add up to D + 1 or D + 8, and one rests.
- A day prints who rests, my bout, a line for each other bout by its lower number, and the
  standings. Days 1 to 6 end in a pause, where any line but `help`, `?` or `quit` goes on, even
  `tournament`.
- The other bouts are really played, with the lower number on the west side whichever side is mine,
  and with no studying. A fall in the 15th exchange is a win "in exchange 15". A draw's line is the
  same whether both fell or the judges tied, and names the lower number first.
- A win is 2 points and a draw 1. Those level on points are ranked by the points that they've taken
  from each other, counted once over the whole group. Any still level share a rank (1, 2, 2, 4), and
  are listed by number. That goes for every day's table.
- The title goes to all who have rank 1 after day 7. Quitting early crowns nobody. The "Score:" line
  counts only single bouts, and a tournament doesn't print it.
- Once I've made five taps in this tournament, my rival studies my last five before each exchange,
  even those from earlier bouts. Single bouts never do, and each tournament starts afresh.
- It favors the tap with the highest total against those five, where a repeat counts again. Among
  equals it takes the highest total against all 15 taps, which keeps rule 3, and then the first from
  its own end.
- That tap gets 50 tickets for each day gone by. The rest are shared in the proportions of the hat
  that it would have used in a single bout, so the favored tap gets its share of those too. The
  tickets left over by rounding down go to the largest remainders.
- The "It had studied" line comes right after the odds. It gives my five taps, oldest first, and
  only the tickets that came of studying.

## Other rules of hints
- `hint`, in any case, prints one line at the tap question, which is then asked again. It costs no
  turn, and isn't a tap that a rival studies. At the other questions it's a line like any other. The
  help tells of hints in two lines.
- "Expect" is the tap that the "Its odds were" line will list first, with any studying counted in.
- "Try" is my tap with the highest total against all 1,000 tickets, by the computer's scoring seen
  from my side. Among equals it's the nearest to my own end, and then the softest.
- The risk is the share of the 1,000 tickets, with any studying counted in, against which "try"
  loses the bout in this exchange. The judges' decision counts, and a draw isn't a loss. It has no
  bearing on which taps are named, and a hint at 100.0% risk is still given and counted.
- Each bout has three hints, and none are carried over. Asking again in the same exchange repeats
  the line, and uses none. After the third, a later exchange gets "No hints left in this bout."
- If I have a hint left but every ticket is on one tap, the line is "No hint this time, as it would
  give away the computer's tap. You haven't used one." Any other hint is given, even at 99.9%.
