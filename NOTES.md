# Notes

## Open questions
- **What does a bubble count?** SPEC.md says that players count their silent bars. Here a bubble holds the bar of the piece that its player believes has been reached, so that every bubble can be compared with one true bar.
- **Does a nod that completes a count bring the player in at once, or at the next barline?** Here it's at once, so a late player can be saved in the very bar of the entrance, and a careless nod can start a solo.

## Rules that must always hold
1. A nod or a glare reaches everyone who is looking up within my gaze, and nobody else.
2. It moves each of their counts by exactly one bar, and never moves the piece itself.
3. Musicians come in when their own count reaches their cue: never before, and they never sit past it.
4. An entrance is judged against the true bar. Nobody who came in on it is blamed, and I'm only credited with a save if I moved that player's count.
5. The review accounts for every written entrance, once.
6. The stage doesn't lie: those shown looking up in my gaze are the ones whom I'd reach.
7. Every concert can be rescued. Each slip leaves me a clear look at that player alone, before it's too late.
