# Conducting by Eyebrow

This is a game for the terminal, in which you conduct an orchestra. The baton is lost, and you have only your face. The musicians count the bars until they come in, and some of them skip or repeat a number. Put them right with a nod or a glare before it's too late, but mind who else is looking: everyone along your line of sight will think you meant them. A critic is present, and gives you up to five stars.

## Running it
You need a UTF-8 terminal of at least 80 by 24.

    stet build
    tmp/main

The concerts are different every time, unless you give a seed, as in `tmp/main --seed 3`. Press `q` to quit from any screen. Capitals do the same as small letters, so Caps Lock makes no difference.

## Playing a concert

### Choose a piece
The game opens in the foyer. Choose a piece with ↑ and ↓, and press Enter to begin. There are three, of about a minute and a half each. The Serenade is the slowest and has 8 players, the Overture has 12, and the Symphony is the fastest and has 18.

Every concert opens with a count-in: four beats at its tempo, shown as 4, 3, 2, 1 in a box to the right of the front row. The piece waits, so you can read the stage and sweep your gaze to where you'll begin. Nods and glares do nothing during a count-in.

### Conduct it
The large number at the bottom left is the true bar, and the dots below it are its four beats. The bubble above each player holds the bar that they believe it is. They come in when that count reaches their cue, which is the number on their stand, so your job is to keep every bubble on the true bar.

Now and then a player slips at a barline, by skipping a number or repeating one. Your gaze is the beam between the dotted lines, and a nod or a glare reaches everyone in it who is looking up. Players keep ducking behind their stands, so wait until you can catch the lost one alone.

| Key | What it does |
|-|-|
| ← → or `a` `d` | Sweeps your gaze |
| ↑ or `n` | Nods, which advances counts by one bar |
| ↓ or `g` | Glares, which holds counts back by one bar |
| Space or `p` | Pauses, or carries on |
| Esc | During a pause, walks out to the foyer |

| On the stage | What it means |
|-|-|
| `(3,5)` | The player has just skipped from 3 to 5. This shows for half a bar, or until they see a nod or a glare. |
| `(3,3)` | The player has just repeated 3. This shows for as long. |
| `(12)+1` | The count is a bar ahead of the true bar, and needs a glare. |
| `(10)-1` | The count is a bar behind, and needs a nod. |
| `[at 16]` | The player comes in on counting to 16. It's in capitals when that's near. |
| `(o_o)`, `>(o_o)<` | The player is looking up. The second one is within your gaze. |
| `(._.)` | The player is still looking up, but ducks on the next beat. |
| `_,,,_` | The player is behind the stand. The hair stands up a beat before they return. |
| `(^_^)`, `(O_O)` | The player has just seen your nod, or your glare. |
| `(.u.)`, `(.O.)` | The player has just seen your nod, or your glare, and ducks on the next beat. |
| `(-o-)` | The player is playing, and is past helping. |
| `(-_-)` | The player has no entrance left. |

### Pause if you need to
The concert waits during a pause, and while the terminal is too small. You're then counted in again. Once the piece has begun, your gaze stays where it was during such a count-in, so that pausing wins you no time.

Only the rest of the interrupted beat follows, and not a whole one. If you're conducting and less than half of it is left, the box also says SHORT BEAT, because a face that you time by the count-in may land on the next beat.

### Read the review
The review follows the last bar, and accounts for every entrance.

- A **save** is an entrance on the true bar by a player whose count you moved since their last one. If you left them alone, or your nods and glares cancelled out, the entrance needed no help.
- A **solo** is an entrance that's early or late. The review adds "(you nodded)" or "(you glared)" if you pushed the player that way.
- An entrance is **missed** if it hasn't been made when the piece ends. It's listed under "Never came in".

Solos and missed entrances are faults. With no faults you get five stars. Otherwise you get one star, and one more for each whole quarter of your saves and faults that were saves.

On the review, ↑ and ↓ scroll, `r` plays the same performance again, and Enter goes back to the foyer.

### An example
1. Run `tmp/main --seed 3`, and press Enter to begin the Serenade.
2. As bar 4 begins, the Trumpet skips a number. On the second beat the Oboe ducks, which leaves the Trumpet alone in your gaze:

   ```
    ♫ ♪ ♫       ·(3,5)       ·               (4)
    (-o-)       >(o_o)<      ·              (o_o)
   [at 22]      [at 12]      ·             [at 10]
    Horn        Trumpet      ·              Tuba
                  ·          ·
                (4)      (4) ·             (4)
               (o_o)    _,,,_             (._.)
              [AT  6]  [at 14]           [at 16]
               Flute·   Oboe·            Bassoon
   ```

3. Press ↓ to glare, before that bar is over. The Trumpet's bubble goes back to `(4)`, and in bar 12 the critic notes "12: Trumpet saved!".
4. In bar 12 the Horn repeats a number, and shows `(11,11)`. Press ← three times to look its way. As bar 13 begins, press ↑ to nod, and its `(12)-1` becomes `(13)`.
5. Leave the rest to go wrong. With two saves and four solos, the review gives you ★★☆☆☆ and says:

   ```
   Entrances saved: 2
   Trumpet at bar 12        Horn at bar 22

   Solos nobody ordered: 4
   Oboe, 1 bar early for bar 14: a duck with a grievance.
   Flute, 1 bar late for bar 22: a bird in the building.
   Cello, 1 bar late for bar 22: a swan in difficulties.
   Tuba, 1 bar early for bar 22: a ferry leaving port.

   Entrances that needed no help: 10
   ```

## Galas
In the foyer, ← and → (or `a` and `d`) switch between an ordinary concert and a gala. In a gala some players have a temperament, and waiting for a clear look isn't always enough: you may have to put one player wrong to put another right.

| Under a name | What it means |
|-|-|
| `keen` | The player never ducks, and shares a line of sight with someone who does. |
| `shy` | The player heeds a glare, and then hides for the next four beats. Nods don't scare them. |
| `=Oboe` | The player is a copycat, and the Oboe is their leader. They make the Oboe's slip at the next barline, unless the Oboe is on the true bar by then. They let go of a skip that would take their count to their cue or past it. |

Every gala can be won from its start, though not always from wherever your own conducting has taken it. To see how, press `m` on its review, and the maestro conducts it while you watch.

## What's proved
`stet prove` proves each of these rules by itself, for every call that doesn't panic.

**Your face** (src/concert.stet, src/musician.stet, src/show.stet)
- A nod or a glare moves the count of everyone who is looking up within the gaze by exactly one bar, whatever their temperament. It changes nobody else, and doesn't move the piece.
- A sweep moves the gaze by one line, unless it's at the edge, and does nothing else.

**Counting and coming in** (src/concert.stet, src/musician.stet)
- Counts start on the true bar, and move by themselves only at a barline. They move by one, or by two for a skip, or not at all for a repeat.
- Nobody slips while playing, or twice between one entrance and the next, whatever you do.
- A player comes in when their own count reaches their cue, never before, and never sits past it.
- The entrance is recorded with the true bar, and they play for the rest of that bar and two more.

**Ducking** (src/concert.stet, src/musician.stet, src/stage.stet)
- Each row ducks to its own rhythm, and a keen player never ducks.
- A shy player hides for the four beats after the one in which they saw a glare, while their row's rhythm runs on. Nothing else makes anybody hide.
- A player who is looking up is given dropped eyes exactly when they'll be ducking or hiding on the next beat, whatever face they've just seen.

**Copycats** (src/concert.stet, src/musician.stet)
- A copycat slips only by making their leader's slip, one bar later.
- They make it unless the leader's count is on the true bar by then, they can't slip themselves, or it's a skip to their cue or past it. In those cases they count that bar as usual, and haven't used up their one slip.
- A copied skip never brings a player in on the spot.

**The review** (src/app.stet, src/judging.stet, src/review.stet)
- The review follows the last beat. Its lists hold every written entrance of that concert once, under the right heading and in the order of the score.
- An entrance is a fault exactly when it isn't made on the true bar.
- It's a save exactly when it's on the true bar, and the nods and glares that the player saw since their last entrance don't cancel out.
- You're blamed for an early entrance if more of those were nods, and for a late one if more were glares. You're blamed for nothing else.
- Five stars means no faults, and the other stars go by quarters, as described above.
- More saves or fewer faults never give fewer stars. That compares totals, so a solo that you cause can still set up a save.

**Replays and the maestro** (src/app.stet, src/concert.stet, src/maestro.stet, src/show.stet)
- A replay starts from the top with the same cues, written slips, ducking and temperaments. It leaves the performances to come as they were.
- The maestro gets three turns in a beat, and chooses no face on the first beat of a bar, which is when slips appear.
- Each face that the maestro chooses moves at least one wrong count toward the true bar.

**Keeping time** (src/app.stet, src/metronome.stet, src/show.stet)
- A count-in goes 4, 3, 2, 1, and then the piece runs. Meanwhile no count moves, nobody slips, ducks or comes in, and no nod or glare is kept for later.
- You can sweep during the opening count-in.
- Stopping the concert starts the count-in again from 4, and neither adds to nor takes from what's left of the piece's beat.
- The metronome makes up a delay of up to half a beat. After a longer one, it gives a whole beat.

## What's only tested
`stet test --scripts` tries these on examples and on generated seeds.

**Keys and time**
- Every key has its effect, on any beat of the piece. Every capital does what its small letter does, on every screen.
- A pause or a small terminal stops the concert. Each piece keeps its own tempo, and its beat follows just the time in which you could conduct.
- A count-in follows Enter, `r`, `m`, a pause and a small terminal, and each of its numbers shows for a beat.
- You can't sweep during a count-in once the piece has begun, and you can't move the maestro's gaze.
- A concert that's left alone gets the same review with pauses and count-ins as without them.
- The box says SHORT BEAT exactly when you're conducting and the next beat comes less than half a beat after the count-in.

**What's on the screen**
- The stage doesn't lie. Every face, `>` `<` mark, bubble, stand and temperament is compared with the rules after each move of a conductor who makes faces at random.
- Each warning of ducking or returning comes true, with or without a reaction, for players who are still counting on the next beat.
- The tally and the critic's notes follow the entrances, and the light follows your gaze.
- The count-in's box covers nothing, and the help line has just the keys that work.
- The review's page prints every save, solo and missed entrance once, with any blame, and counts the rest. At 80 by 24, each can be scrolled to.
- The foyer, the advice on the screen and the example above read as they should.

**How the pieces are written**
- Every ordinary concert can be rescued. Each slip leaves the rest of its bar to notice it, and then two beats in a row to catch that player alone.
- That look is there even if the player's earlier slips went unmended, though one whom you've nodded ahead may come in sooner.
- A conductor who acts only on such looks, and can sweep the whole stage within a beat, saves every slip.
- A gala has its share of each temperament, seated by the rules. It has a slip that can only be mended in time by also reaching a keen player whose count is right.
- Galas don't change which ordinary concerts a seed gives. That's tested on three concerts of one seed.

**The maestro**
- The maestro whom you watch conducts as in the rehearsal that's described below, with at most one key in a turn, and gets five stars. So do you, if you press the same keys at the same times.
- Until the beat after a slip, the maestro's faces are the same as if it weren't written.
- Your keys, pauses, a small terminal and stalls don't change how the maestro does.

## What's checked as it's built or run
- Before a gala opens, the maestro rehearses it out of sight by the real rules, and it's drawn afresh unless that gets five stars. It's also played with no conductor, to count its slips and find a copied one.
- No gala is written without passing both of those checks, which is proved (src/gala.stet). That the search ends isn't proved, but over 20,000 seeds of each piece, the longest took under 3 ms.
- A player's cues begin at bar 2 or later and are at least two bars apart, and no beat is played after the last. The proofs rely on these, and a piece that broke one would panic.
- The program can't read or write files, use the network or run other programs (package.stet). That's checked when it's built.
