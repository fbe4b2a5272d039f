# Conducting by Eyebrow

The baton is lost, and you have only your face. The musicians count bars in their bubbles, and some skip or repeat a number. Put them right with a nod or a glare before they come in, but mind who else is looking: everyone along your line of sight will think you meant them. A critic is present.

It needs a UTF-8 terminal of at least 80 by 24. There are three pieces, of about a minute and a half each, and they're different every time.

    stet build
    tmp/main
    tmp/main --seed 3    # the same concerts each time

| Key | What it does |
|-|-|
| ← → or `a` `d` | Sweeps your gaze |
| ↑ or `n` | Nods, which advances counts by one bar |
| ↓ or `g` | Glares, which holds counts back by one bar |
| Space or `p` | Pauses. Esc then walks out to the foyer |
| `q` | Quits |

| On the stage | What it means |
|-|-|
| `(12)+1`, `(10)-1` | A count that's ahead of the true bar, or behind it |
| `[at 16]` | Comes in on counting to 16. It's in capitals when that's near |
| `(o_o)`, `>(o_o)<` | Looking up, and looking up within your gaze |
| `(._.)` | Still looking up, but ducks on the next beat |
| `_,,,_` | Behind the stand. The hair stands up a beat before the player returns |
| `(-o-)` | Playing, and past helping |

## What's proved
- A nod or a glare moves the count of everyone who is looking up within the gaze by exactly one bar. It changes nobody else, and doesn't move the piece (src/concert.stet).
- A musician comes in when their own count reaches their cue, never before, and never sits past it. The entrance is recorded with the true bar (src/musician.stet, src/concert.stet).
- An entrance is a fault unless it's on the true bar. It's a save just when it's on the true bar, and the nods and glares that the player saw since their last entrance don't cancel out (src/judging.stet).
- The review's lists hold every written entrance once, each under the right heading (src/judging.stet, src/review.stet).

## What's only tested
- Every concert can be rescued: a conductor who only acts on a clear look at one player saves every slip, on generated seeds.
- The players marked on the screen are the ones whom an expression reaches.
- The rhythm of ducking, what a slip does to a count, the keys, the tempo, pausing, and the review's stars, wording and layout.
