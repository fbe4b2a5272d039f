# Notes

## Open questions
None.

## Rules that must always hold
1. A nod or a glare moves the count of everyone who is looking up within my gaze by exactly one bar, whatever their temperament. It reaches nobody else, and never moves the piece itself.
2. Musicians come in when their own count reaches their cue: never before, and they never sit past it.
3. A copied skip never brings a player in on the spot.
4. An entrance is judged against the true bar. Nobody who came in on it is blamed, and I'm only credited with a save if I moved that player's count.
5. The review accounts for every written entrance, once.
6. The stage doesn't lie. Those shown looking up in my gaze are the ones whom I'd reach, and a player warns of ducking, hiding or returning exactly when they're about to, whatever face they've just seen.
7. Every ordinary concert can be rescued. Each slip leaves me a clear look at that player alone, before it's too late, unless my own nods or glares have put their count further out.
8. Pausing wins me no time to conduct, and loses me none, however often I do it.
9. Every gala can be won from its start. The maestro gets five stars under my rules, with at most three keys a beat, and makes no face about a slip before the beat after it appears.
10. During a count-in no count moves, and nobody slips, ducks or comes in, so a concert in which I make no sweep or face gets the review that it would without count-ins.

## Other rules
These are the ones that neither SPEC.md nor README.md gives.

### Conducting
- Each key press is one expression, with no wait between them.
- A nod that completes a count brings the player in at once.
- Players who are playing, or have no entrance left, aren't looking up and don't slip.
- A wrong count stays wrong after an entrance, until it's mended. A count can be glared below one. From -10 down, its bubble shows the count alone.
- A rest lasts until the player really comes in, however early or late, and a second slip that falls in it is dropped.
- Two clear looks may fall together on opposite sides of the stage, so an ordinary concert isn't promised at the maestro's speed.
- Those who saw an expression react for about half a second.
- The warnings are about ducking and hiding. A player whose count reaches their cue comes in regardless.
- The critic's four notes on the stage are those of the latest bars. Within a bar they're in the order of the score, so the top one may not be the newest.
- Mending my own mistake counts as a save, and I can be blamed for a face that was right when I made it.
- Every piece ends on a chord for everybody.
- Nothing is saved between runs.

### Pauses, count-ins and stalls
- A pause leaves the stage in view, with any reaction still on show. Nothing can be conducted during it.
- While the terminal is too small, I can't pause, carry on or walk out.
- In the opening count-in, the players are shown as they'll be on the first beat, and bar 1 then gets all four of its beats.
- No number of a count-in shows during a pause, or while the terminal is too small.
- SHORT BEAT shows from 4 to 1, and again if that count-in is started again. It never shows in an opening count-in.
- Ctrl-Z stops the beat until the program is resumed. If the machine stalls, no beat is skipped, and a delay that's too long to make up puts the rest of the piece back.
- Ctrl-Z and stalls treat a count-in's beats like any others, and neither begins a count-in or starts one again.

### Galas
- The foyer starts on an ordinary concert, and keeps my choice.
- A gala has its piece's players, length and tempo. Each temperament goes to one player in the Serenade, two in the Overture and three in the Symphony, and nobody has two.
- A copycat's leader sits on the same line or the next, on either side, and isn't a copycat. A leader may be keen or shy, and may have several copycats.
- My nods and glares aren't copied, and a slip that a copycat lets go isn't made later.
- If I do nothing, galas of the three pieces have at least 6, 12 and 20 slips. That counts the copied ones, of which there's at least one.
- The maestro's keys fall a quarter, a half and three quarters of the way through a beat, and never in a count-in.
- A stall skips none of those keys. For the maestro, it's made up only if it's within an eighth of a beat, or within half a beat between the numbers of a count-in.
