# Notes

## Open questions
- SPEC.md says "both players", and also "the computer". This is taken to mean one person against
  the computer. Is a game for two people at one keyboard wanted too?
- SPEC.md doesn't say what makes one outcome "worse" than another when nobody falls. The computer
  looks one exchange ahead: a win is best, a loss is worst, and the rest rank by ground and balance.
- SPEC.md doesn't say how a bout ends if nobody falls. Two steady wrestlers can stall for good, so
  judges decide after 15 exchanges.

## Rules that must always hold
1. No wrestler uses more paper than the allowance, and any cut that fits is accepted.
2. The computer picks its tap without seeing mine.
3. The computer never picks a tap that is worse than another against every reply.
4. Swapping the two sides mirrors the result exactly.
5. The wrestlers never slide through each other.
6. A wrestler who is down never wins, and every bout ends.
