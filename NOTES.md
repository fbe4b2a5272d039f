# Notes

## Open questions
None.

## Rules that must always hold
1. A nod or a glare reaches everyone who is looking up within my gaze, whatever their temperament, and nobody else.
2. It moves each of their counts by exactly one bar, and never moves the piece itself.
3. Musicians come in when their own count reaches their cue: never before, and they never sit past it.
4. An entrance is judged against the true bar. Nobody who came in on it is blamed, and I'm only credited with a save if I moved that player's count.
5. The review accounts for every written entrance, once.
6. The stage doesn't lie: those shown looking up in my gaze are the ones whom I'd reach. Nor do its warnings of ducking and returning. A player who is looking up has dropped eyes exactly when they're about to duck or hide, whatever face they've just seen.
7. Every ordinary concert can be rescued. Each slip leaves me a clear look at that player alone, before it's too late, unless my own nods or glares have put their count further out.
8. Pausing wins me no time to conduct, and loses me none, however often I do it.
9. Every gala can be won from its start. The maestro gets five stars under my rules, with at most three keys a beat, and makes no face about a slip before the beat after it appears.
10. Nobody's count moves during a count-in, and nobody slips, ducks or comes in.
11. If I make no sweep or face, a concert gets the review that it would without count-ins.
12. A copied skip never brings a player in on the spot.

## Other rules
- A bar has four beats. A player who comes in plays for the rest of that bar and two more, and every piece ends on a chord for everybody.
- A bubble holds the bar of the piece that its player believes has been reached.
- A nod that completes a count brings the player in at once.
- Players who are playing, or have no entrance left, aren't looking up and don't slip.
- A wrong count stays wrong after an entrance, until it's mended. A count can be glared below one. From -10 down, its bubble shows the count alone.
- A slip happens at a barline, at most once in each rest. A rest lasts until the player really comes in, however early or late, and a second slip that falls in it is dropped.
- In an ordinary concert, after a slip's bar, there are two beats in a row in which that player can be caught alone, even if their earlier slips went unmended. Two such looks may fall together on opposite sides of the stage, so an ordinary concert isn't promised at the maestro's speed.
- Each key press is one expression, with no wait between them.
- Those who saw an expression react for about half a second. A pause keeps the reaction on show.
- The warnings are about ducking and hiding. A player whose count reaches their cue comes in regardless.
- The critic's four notes on the stage are those of the latest bars. Within a bar they're in the order of the score, so the top one may not be the newest.
- An early or late entrance is a solo. One that hasn't been made when the last bar ends is listed as never having come in.
- Mending my own mistake counts as a save. "(you nodded)" and "(you glared)" look only at the rest before that entrance, and can follow a face that was right when I made it.
- Five stars means no solos and no missed entrances. Otherwise, one to four follow the share of saves among saves and faults.
- A pause leaves the stage in view. Nothing can be conducted during it, and the concert waits while the terminal is too small. After a count-in, the beat then carries on from where it stopped.
- Ctrl-Z stops the beat until the program is resumed. If the machine stalls, no beat is skipped: a delay of up to half a beat is made up, and a longer one puts the rest of the piece back.
- Nothing is saved between runs.

### Count-ins
- A count-in is four beats at the piece's tempo, shown as 4, 3, 2, 1, in a box that covers nothing else. The help line offers just the keys that work.
- Every concert opens with one, whether I began it by enter, `r` or `m`. The players are shown as they'll be on the first beat, and bar 1 then gets all four of its beats.
- There's another whenever the concert is about to carry on, after a pause or a terminal that was too small. Either of those during a count-in starts it again from 4, and no number shows meanwhile.
- SHORT BEAT shows from 4 to 1, and again if that count-in is started again. It doesn't show if exactly half of the beat is left, in an opening count-in, or when the maestro conducts.
- Nods and glares do nothing during a count-in, and aren't kept. Sweeps work only in the opening one, even if it's been started again, and only if I'm conducting. The maestro presses no key during one.
- Ctrl-Z and stalls treat its beats like any others, and neither begins a count-in or starts one again. A stall of up to half a beat is made up between its numbers, even for the maestro.

### Galas
- In the foyer, either of ← and → switches to the other kind of concert. It starts on ordinary, and keeps my choice.
- A gala has its piece's players, length and tempo. Each temperament goes to one player in the Serenade, two in the Overture and three in the Symphony, and nobody has two.
- A keen player never ducks, and sits on the same line as a player who isn't keen.
- A shy player heeds a glare, and then hides for the four beats after that one. Their row's rhythm runs on meanwhile. Nods don't scare them.
- A copycat's leader sits on the same line or the next, on either side, and isn't a copycat. A leader may be keen or shy, and may have several copycats.
- A copycat has no slips of their own. They make their leader's slip at the next barline, unless the leader's count was on the true bar just before it. If they can't slip then, they let it go. My nods and glares aren't copied.
- A copycat who lets go of a skip to their cue, or past it, counts that bar as usual. They don't make the skip later, and can still slip in that rest.
- If I do nothing, galas of the three pieces have at least 6, 12 and 20 slips. That counts the copied ones, of which there's at least one.
- Every gala has a slip that can only be mended, in time for its entrance, by also reaching a keen player.
- `r` on any review starts the same performance again, and `m` on a gala's has the maestro conduct it. Neither changes which performances come next, and galas don't change which ordinary concerts do.
- The maestro's keys fall a quarter, a half and three quarters of the way through a beat, and mine do nothing meanwhile. A stall skips none of them, and is made up only if it's within an eighth of a beat.
