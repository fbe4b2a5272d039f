# Reviews

## 2027-01-07, after count-ins
**No bug found.**

### What I tried
- The built program in a terminal, with `--seed 2`: the count-in's timing after enter, `r`, a pause and a small terminal. Ctrl-Z in the piece and in a count-in, shrinking while suspended, a two-second freeze, 40 quick resizes, sizes from 1 by 1 to 500 by 200, 900 glares at once, SIGTERM, 16 colours and none, bad arguments, and no terminal.
- A whole Serenade gala untouched (75.0 s, with the ticket's totals). Then `m`, with eight pauses, three Ctrl-Zs and stray keys (five stars, 7 saves). Then `r`, which gave the first review again.
- 20,000 seeds of each piece, by the rules alone. Every ordinary concert had all its slips, left a clear look at each and could be rescued. The maestro won every gala. Doing nothing never got five stars.

### For the owner to decide
NOTES.md or README.md allows each of these, but a player could be hurt by it.

1. **After a pause, the count-in doesn't lead to a whole beat.** With `--seed 2`, begin the Serenade, pause 5.99 s later and press space. After "1", the interrupted beat lasts 10 ms, and then bar 2 begins. No time is lost, but a face that's made on the beat after "1" can land a beat later than it was meant to, when others are looking up. Should the piece come back in step with its count-in?
2. **A reaction can hide the whole warning that a player will duck.** With `--seed 1`, begin a Symphony gala, sweep to the far right, and glare 0.1 s into bar 1. The shy Gong goes from `>(O_O)<` straight to `_,,,_`, and never shows `(._.)`. A reaction lasts 450 ms of the Symphony's 520 ms beat, so that's the usual case there. A pause also keeps the reaction on show for as long as it lasts. Should the warning show through?
3. **A nod that was right can be blamed.** With `--seed 1`, begin the Serenade and nod at the Trumpet alone on beat 3 of bar 15, which puts its count right. It skips in bar 16, and the review says "Trumpet, 1 bar early for bar 22 (you nodded)". You've chosen to keep this rule before.
4. **An ordinary concert isn't promised at a human's speed.** The maestro's way of conducting, at three keys a beat, fell short of five stars in 135 of those 60,000, such as the Symphony with `--seed 297`. A better conductor might still win them. You've chosen to keep this rule too.

## 2027-01-07, a second look
**No bug found.** The review above was mostly about timing, so this one is about conducting, the review's page and copycats.

### What I tried
- Twelve whole concerts in the built program, played from the screen alone by a script that kept its own record of entrances. They covered every piece, ordinary and gala, with careful and random conducting. Every review's saves, solos, blame and totals matched that record.
- A Symphony gala with keys pressed throughout, which kept its tempo. Its review of 53 solos was scrolled, and resized from 80 by 7 to 100 by 70.
- Enter twice, `m` and `r` together, walking out and beginning again, a shrunken foyer, application-mode arrows, Tab, a paste, capitals (which do nothing), other odd keys, and the smallest and largest seeds.
- A hangup, redirected input and output, a terminal that read nothing for 30 s, and what's left of a beat after Ctrl-Z.
- In a `Session`, 2,400 random bursts of keys across all the screens, with resizes. Each left the same screen as its keys did one at a time.
- The seating and slips of 3,000 galas of each piece, and 20,000 of each for a copied slip that leaves no time to mend it.

### For the owner to decide
NOTES.md allows this, since the gala can still be won, but a player could be hurt by it.

5. **In a rare gala, mending a leader promptly leads to a solo that mending them late avoids.** With `--seed 5017`, begin an Overture gala, and nod at the Flute on beat 2 of bar 4. That mends its slip before the Trumpet can copy it, as the foyer suggests. The Flute skips in bar 13, and both are behind their stands from beat 2 to the barline. The Trumpet then copies the skip and comes in at once: "Trumpet, 1 bar early for bar 15". Once that skip shows, only a glare within the same beat can stop this, which is sooner than rule 9 asks of the maestro. Leave the Flute until the Trumpet has copied it in bar 5, as the maestro does, and the Trumpet has used its one slip for that rest, and can be saved.

   A copied skip made a solo on the spot in about 4% of untouched galas, such as the Serenade with `--seed 107`, in bar 3. Nearly always the leader can be seen first. Both players were out of sight like this in 4 galas of the 60,000: the Overture with seeds 376 and 5017, and the Symphony with 4976 and 15507. Should a gala stay winnable at the maestro's speed for someone who has mended every slip so far?

## Decided since
The owner has answered all five questions above, and README.md and NOTES.md have the rules. A count-in warns of a short beat (1), dropped eyes show through a reaction (2), and a copycat lets go of a skip to their cue or past it (5). The other two (3 and 4) stay as they are.
