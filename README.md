# Conducting by Eyebrow

The baton is lost, and you have only your face. The musicians count bars in their bubbles, and some skip or repeat a number. Put them right with a nod or a glare before they come in, but mind who else is looking: everyone along your line of sight will think you meant them. A critic is present.

It needs a UTF-8 terminal of at least 80 by 24. There are three pieces, of about a minute and a half each, and they're different every time.

    stet build
    tmp/main
    tmp/main --seed 3    # the same concerts each time

| Key | What it does |
|-|-|
| ← → or `a` `d` | Sweeps your gaze |
| ↑ or `n` | Nods, which advances counts by one bar |
| ↓ or `g` | Glares, which holds counts back by one bar |
| Space or `p` | Pauses. Esc then walks out to the foyer |
| `r` | On a review, plays the same performance again |
| `m` | On a gala's review, has the maestro conduct it while you watch |
| `q` | Quits |

Capitals do the same, so Caps Lock makes no difference.

| On the stage | What it means |
|-|-|
| `(12)+1`, `(10)-1` | A count that's ahead of the true bar, or behind it |
| `[at 16]` | Comes in on counting to 16. It's in capitals when that's near |
| `(o_o)`, `>(o_o)<` | Looking up, and looking up within your gaze |
| `(._.)` | Still looking up, but ducks on the next beat |
| `_,,,_` | Behind the stand. The hair stands up a beat before the player returns |
| `(^_^)`, `(O_O)` | Has just seen your nod, or your glare |
| `(.u.)`, `(.O.)` | Has just seen your nod, or your glare, and ducks on the next beat |
| `(-o-)` | Playing, and past helping |
| `(-_-)` | Has no entrance left |

## The count-in
Every concert opens with four beats at its tempo, counted 4, 3, 2, 1 in a box to the right of the front row. The piece waits, so you can read the stage and sweep your gaze to where you'll begin. Nods and glares do nothing yet.

You're also counted in after a pause, or after the terminal was too small. Your gaze stays where it was during that one, so that pausing wins you no time. Only the rest of the interrupted beat follows such a count-in, and not a whole one. If you're conducting and less than half of it is left, the box also says SHORT BEAT: a face that you time by the count-in may land on the next beat.

## Galas
In the foyer, ← and → (or `a` and `d`) switch between an ordinary concert and a gala. In a gala some players have a temperament, and waiting for a clear look isn't always enough: you may have to put one player wrong to put another right. Every gala can be won from its start, and the maestro will show you how. It can't always be won from wherever your own conducting has taken it.

| Under a name | What it means |
|-|-|
| `keen` | Never ducks, and shares a line of sight with someone who does |
| `shy` | Heeds a glare, and then hides for the next four beats. Nods don't scare them |
| `=Oboe` | A copycat, who makes the Oboe's slip at the next barline, unless the Oboe is on the true bar by then. They let go of a skip that would take their count to their cue or past it |

## What's proved
- A nod or a glare moves the count of everyone who is looking up within the gaze by exactly one bar, whatever their temperament. It changes nobody else, and doesn't move the piece. Each row ducks to its own rhythm, and a sweep moves the gaze by one line and does nothing else (src/app.stet, src/concert.stet, src/musician.stet).
- A keen player never ducks. A shy one hides for the four beats after the one in which they saw a glare, while their row's rhythm runs on, and nothing else makes anybody hide (src/concert.stet, src/musician.stet).
- A player who is looking up is given dropped eyes exactly when they'll be ducking or hiding on the next beat, whatever face they've just seen (src/stage.stet). Putting that face on the screen is only tested.
 making their leader's slip, one bar later. They do so unless the leader's count is on the true bar by then, they can't slip themselves, or it's a skip that would take their count to their cue or past it. They then count that bar as usual, and it doesn't use up their one slip (src/concert.stet, src/musician.stet).
- A copied skip never brings a player in on the spot. A copycat who comes in at a barline has counted to their cue from the number before it (src/concert.stet).
- Counts start on the true bar, and move by themselves only at a barline: by one, by two for a skip, and not at all for a repeat. Nobody slips while playing, or twice between one entrance and the next, whatever the conductor does (src/concert.stet, src/musician.stet).
- A musician comes in when their own count reaches their cue, never before, and never sits past it. The entrance is recorded with the true bar, and they play for the rest of that bar and two more (src/concert.stet, src/musician.stet).
- An entrance is a fault unless it's on the true bar. One that's on the true bar is a save if your nods and glares at that player, since their last entrance, don't cancel out. Nothing else is a save (src/judging.stet).
- You're blamed for an early entrance if the player saw more nods than glares since their last one, and for a late one if they saw more glares than nods. You're blamed for nothing else (src/judging.stet). Printing that as "(you nodded)" or "(you glared)" is only tested.
- The review's lists hold every written entrance once, each under the right heading and in the order of the score (src/judging.stet, src/review.stet). The review follows the last beat, and is of that concert and all of its players (src/app.stet). Printing it is only tested.
- Five stars means no solos and no missed entrances. More saves or fewer faults never give fewer stars (src/judging.stet, src/review.stet). That compares totals: a solo that you cause can still set up a save.
- A replay starts from the top with the same cues, written slips, ducking and temperaments, and leaves the performances to come as they were (src/app.stet, src/concert.stet).
- The maestro gets three turns in a beat, and chooses no face on the first beat of a bar, which is when slips appear. Each face moves at least one wrong count toward the true bar (src/app.stet, src/maestro.stet). That a turn is at most one key is only tested.
- A count-in goes 4, 3, 2, 1, and then the piece runs. Meanwhile no count moves, nobody slips, ducks or comes in, and no nod or glare is kept for later. You can sweep during the opening one (src/app.stet). That you can't during any later one is only tested.
- Stopping the concert starts the count-in again from 4, and neither adds to nor takes from what's left of the piece's beat (src/app.stet, src/metronome.stet).
- The metronome makes up a delay of up to half a beat. After a longer one, it gives a whole beat (src/metronome.stet).

The proofs cover each rule by itself. That the game applies it at the right moment is only tested: that a key makes the face that it should, that every concert opens with a count-in, that a pause or a small terminal stops the concert, and that the piece and its count-ins keep to the metronome and the tempo. So are the drawing and the writing of the pieces. The proofs say nothing about a call that panics.

## What's only tested
- Every ordinary concert can be rescued. On generated seeds, each slip leaves the rest of its bar to notice it and then two beats to catch that player alone, and a conductor who only acts on such looks saves every slip. That conductor can sweep the whole stage within a beat. The look is there even if that player's earlier slips went unmended, but one whom you've nodded ahead may come in sooner.
- On generated seeds, a gala has its share of each temperament, seated by the rules, and a slip that can only be mended by also reaching a keen player whose count is right.
- The maestro whom you watch conducts as in the rehearsal (see below) and gets five stars, and so does a player who presses the same keys at the same times, three a beat at most. Until the beat after a slip, the maestro's faces are the same as if it weren't written. Your keys, pauses, a small terminal and stalls don't change how it goes.
- A seed's ordinary concerts are the same as before there were galas, which is tested on three concerts of one seed.
- The stage doesn't lie. Every face, `>` `<` mark, bubble, stand and temperament is compared with the rules after each move of generated concerts and galas, in which the conductor makes faces at random. In those galas, each warning of ducking or returning is compared with the next beat, with and without a reaction, for players who are still counting then. The tally and the critic's notes are compared every other bar, and the gaze's light at every aim.
- The review's page prints every save, solo and missed entrance once, and counts the rest. At 80 by 24, each can be scrolled to.
- Each piece keeps its own tempo. The beat follows just the time in which the concert could be conducted, however often it's paused or the terminal shrinks.
- Each number of a count-in shows for a beat, after enter, `r`, `m`, a pause or a small terminal. Its box covers nothing, the help line has just the keys that work, and you can't move the maestro's gaze during it. On generated seeds, a concert that's left alone gets the same review with pauses and count-ins as without them.
- The box says SHORT BEAT exactly when you're conducting and the next beat comes less than half a beat after the count-in. That's timed in generated concerts and galas, with pauses, small terminals and stalls.
- Every key has its effect, on any beat of the piece, and every capital does what its small letter does, on every screen. The foyer, the advice on the screen, and the review's wording and layout are tested too.

## What's checked
- Every gala can be won from its start. Before one opens, the maestro conducts it out of sight by the real rules, and it's drawn afresh unless that gets five stars. It's also played with no conductor, to count its slips and find a copied one. It's proved that no gala is written without passing both checks (src/gala.stet), but not that the search ends. Over 20,000 seeds of each piece, the longest search took under 3 ms.
- A player's cues begin at bar 2 or later and are at least two bars apart, and no beat is played after the last. The proofs rely on these, which are checked as it runs, so a piece that broke one would panic.
- The program can't read or write files, use the network or run other programs (package.stet). That's checked when it's built.
