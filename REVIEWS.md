# Reviews

## 2027-01-07, after count-ins
**No bug found.**

### What I tried
- The built program in a terminal, with `--seed 2`: the count-in's timing after enter, `r`, a pause and a small terminal. Ctrl-Z in the piece and in a count-in, shrinking while suspended, a two-second freeze, 40 quick resizes, sizes from 1 by 1 to 500 by 200, 900 glares at once, SIGTERM, 16 colours and none, bad arguments, and no terminal.
- A whole Serenade gala untouched (75.0 s, with the ticket's totals). Then `m`, with eight pauses, three Ctrl-Zs and stray keys (five stars, 7 saves). Then `r`, which gave the first review again.
- 20,000 seeds of each piece, by the rules alone. Every ordinary concert had all its slips, left a clear look at each and could be rescued. The maestro won every gala. Doing nothing never got five stars.

### For the owner to decide
NOTES.md or README.md allows each of these, but a player could be hurt by it.

1. **After a pause, the count-in doesn't lead to a whole beat.** With `--seed 2`, begin the Serenade, pause 5.99 s later and press space. After "1", the interrupted beat lasts 10 ms, and then bar 2 begins. No time is lost, but a face that's made on the beat after "1" can land a beat later than it was meant to, when others are looking up. Should the piece come back in step with its count-in?
2. **A reaction can hide the whole warning that a player will duck.** With `--seed 1`, begin a Symphony gala, sweep to the far right, and glare 0.1 s into bar 1. The shy Gong goes from `>(O_O)<` straight to `_,,,_`, and never shows `(._.)`. A reaction lasts 450 ms of the Symphony's 520 ms beat, so that's the usual case there. A pause also keeps the reaction on show for as long as it lasts. Should the warning show through?
3. **A nod that was right can be blamed.** With `--seed 1`, begin the Serenade and nod at the Trumpet alone on beat 3 of bar 15, which puts its count right. It skips in bar 16, and the review says "Trumpet, 1 bar early for bar 22 (you nodded)". You've chosen to keep this rule before.
4. **An ordinary concert isn't promised at a human's speed.** The maestro's way of conducting, at three keys a beat, fell short of five stars in 135 of those 60,000, such as the Symphony with `--seed 297`. A better conductor might still win them. You've chosen to keep this rule too.
