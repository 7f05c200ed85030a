# Gently Down the Hump

A game for the terminal. Freight cars are pushed over a hump and roll free, seconds apart. Flip the switches so that each reaches the train with its letter, and brake it so that it couples at a walking pace, which is 4 mph. Brake too much and it's stranded. Brake too little and a crate breaks for each mile an hour over, or part of one.

```
                                            3.1✓                        ▄▄   ▗▖
                                       ─────[A=]────────────────────[A≡] Alder ▙
                                                                         1 of 3
                          ━━▒▒▒▒▒▒▒━━●   ▼ w switch
                         ╱  u brake   ╲                                 ▄▄   ▗▖
][C-][D=]━              ╱              ━━━━━━━━━━━━━━━━━━━━━━━━━━━━━━━━━ Birch ▙
░░░░░░░░░░╲   7.4!     ╱                                                 0 of 3
░░░░░░░░░░░━━▒[B≡]▒▒━━●   ▲ s switch
             j brake
```

## Playing
It needs a terminal of at least 80 by 24.

    stet build
    tmp/main              # new cars each time
    tmp/main --seed 7     # the same cars each time

| Keys | What they do |
|-|-|
| 1, 2, 3 | Start the day, evening or night shift. Each has more cars than the last, closer together |
| s, w, x | Flip the first, upper or lower switch |
| j, u, m | Squeeze the first, upper or lower brake. Tap, or hold |
| Space | Pause or resume |
| r, t, q | In a pause or after a shift: retry with the same cars, go to the title, or quit |

The tag above a car says how it will arrive if you brake it no more: `7.4!` is too fast, `3.1✓` is right, and `short` won't get there. Heavy cars (`≡`) roll farther and take more braking than medium (`=`) or light (`-`) ones, and every car needs more as its track fills. Brake late when you can, since a slow car lets the next one catch up before you can flip the switch between them.

The shift ends with a list of the trains completed, the cars misrouted or stranded, and the crates broken. A train is complete when all of its cars are coupled to its engine, with no stray among them.

## What's proved
These hold for any cars and any sequence of keys. The claims are in src/yard.stet, src/layout.stet and src/contact.stet.
- A switch never moves while a car is on it, and can always be flipped when none is.
- A car takes each switch the way that it's set, and keeps to the turns that it has made.
- No car ever overlaps or passes another on the same rails, or passes the engine.
- Every car that has come over the hump is in the yard exactly once.
- Coupled cars stand in the order that they came over the hump, and a coupling puts the newcomers behind the others without changing the order of either.
- When cars couple or reach an engine, one contact is recorded, with the difference in their speeds. That difference alone decides how many crates break: none at a walking pace, and never fewer for a harder hit.

## What's only tested
- That cars which touch always couple, and never part.
- The map of which lines lead where, which the claims share with the code.
- How cars roll and brake, and the tags that forecast it.
- That the final list and its totals are true, and that a shift ends. An independent inspector checks these, and the rules about switches and order, through shifts that are played at random.
- That a shift can be won. A simulated player who presses four keys a second finishes 20 deals of each shift without a fault.
- The screens and the keys.

Overflow and indexes that aren't proved are checked as the program runs.
