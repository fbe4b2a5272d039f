# Notes

## Open questions
- **What does a bubble count?** SPEC.md says that players count their silent bars. Here a bubble holds the bar of the piece that its player believes has been reached, so that every bubble can be compared with one true bar.
- **Does a nod that completes a count bring the player in at once, or at the next barline?** Here it's at once, so a late player can be saved in the very bar of the entrance, and a careless nod can start a solo.
- **Should a pause hide the stage?** Here it stays in view, so a pause gives time to think, though none to conduct.
- **Should mending my own mistake count as a save?** Here it does, so a solo on purpose can gain a star: glare a sound player late for one entrance, and nod them right for the next. The alternative is to credit only the mending of a player's own slips.
- **Should blame follow a mistake from one rest to the next?** Here "(you nodded)" and "(you glared)" look only at the rest before that entrance. So one glare that makes two entrances late is blamed for the first alone, and a nod that rightly mended a count is blamed if that player then skips. The alternative is to blame only faces that moved a count away from the true bar, for as long as it stays out.
- **Should five stars be possible at a human's speed?** Here each slip has its own clear look, but two looks may fall together on opposite sides of the stage. The alternative is to space them by the keys that it takes to get from one to the other.

## Rules that must always hold
1. A nod or a glare reaches everyone who is looking up within my gaze, and nobody else.
2. It moves each of their counts by exactly one bar, and never moves the piece itself.
3. Musicians come in when their own count reaches their cue: never before, and they never sit past it.
4. An entrance is judged against the true bar. Nobody who came in on it is blamed, and I'm only credited with a save if I moved that player's count.
5. The review accounts for every written entrance, once.
6. The stage doesn't lie: those shown looking up in my gaze are the ones whom I'd reach.
7. Every concert can be rescued. Each slip leaves me a clear look at that player alone, before it's too late, unless my own nods or glares have put their count further out.
8. Pausing wins me no time to conduct, however often I do it.

## Other rules
- A bar has four beats. A player who comes in plays for the rest of that bar and two more, and every piece ends on a chord for everybody.
- Players who are playing, or have no entrance left, aren't looking up and don't slip.
- A wrong count stays wrong after an entrance, until it's mended. A count can be glared below one. From -10 down, its bubble shows the count alone.
- A slip happens at a barline, at most once in each rest. A rest lasts until the player really comes in, however early or late, and a second slip that falls in it is dropped.
- After a slip's bar, there are two beats in a row in which that player can be caught alone, even if their earlier slips went unmended.
- Each key press is one expression, with no wait between them.
- Those who saw an expression react for about half a second, which hides the warning that they're about to duck.
- The critic's four notes on the stage are those of the latest bars. Within a bar they're in the order of the score, so the top one may not be the newest.
- An early or late entrance is a solo. One that hasn't been made when the last bar ends is listed as never having come in.
- Five stars means no solos and no missed entrances. Otherwise, one to four follow the share of saves among saves and faults.
- Nothing can be conducted during a pause, and the concert waits while the terminal is too small. The beat then carries on from where it stopped.
- Ctrl-Z stops the beat until the program is resumed. If the machine stalls, no beat is skipped: a delay of up to half a beat is made up, and a longer one puts the rest of the piece back.
- Nothing is saved between runs.
