# Gently Down the Hump

This is a game for the terminal. Freight cars are pushed over a hump and roll free, seconds apart. You set the switches so that each reaches the train with its letter, and brake it so that it couples at a walking pace, which is 4 mph. If you brake too much, the car is stranded short of its train. If you brake too little, a crate breaks for each mile an hour over, or part of one.

## A first game
You need Stet, and a terminal of at least 80 by 24. The same seed always deals the same cars, and without one you get new cars each time.

    stet build
    tmp/main --seed 7

Press `1` to start the day shift. The first car is `[C-]`, a light one for Cedar, so press `3` to set the route there. After nine seconds, it's rolling through the first brake:

```
A-][C-]━━━              ╱              ─────────────────────────────────2 Birch▙
░░░░░░░░░░╲5.1!                                                          0 of 3
░░░░░░░░░░░[C-]▒▒▒▒▒━━●   ▼ s switch
             j brake   ╲                                                ▄▄   ▗▖
                        ╲              ━━━━━━━━━━━━━━━━━━━━━━━━━━━━━━━━━3 Cedar▙
 Next over the hump      ╲            ╱                                  0 of 3
 [C-] 40 t, Cedar         ━━▒▒▒▒▒▒▒━━●   ▲ x switch
```

The tag above it, `5.1!`, warns that it will arrive at 5.1 mph. Tap `j` once now, and the tag turns to a green `3.8✓`. At about 23 seconds, the radio below the yard says:

    [C-] #1 coupled gently, at 3.8 mph.

Do the same for each car that follows. To try again, press Space and then `r`, or to quit, Space and then `q`.

A shift ends with a list of the trains completed, the trims used, the cars pulled, the cars still misrouted or stranded, and the crates broken. A train is complete when all of its cars are coupled to its engine, with no stray among them.

## The keys
| Keys | What they do |
|-|-|
| 1, 2, 3 | At the title, start the day, evening or night shift. Each has more cars than the last, closer together |
| 1, 2, 3, 4 | During a shift, set the route to Alder, Birch, Cedar or Dover |
| s, w, x | Flip the first, upper or lower switch |
| j, u, m | Squeeze the first, upper or lower brake. Tap, again and again if need be |
| a, b, c, d | Call the trim engine to Alder, Birch, Cedar or Dover |
| Enter | End the shift during a last call |
| Space, Esc | Pause or resume |
| r, t, q | In a pause or after a shift, retry with the same cars, go to the title, or quit |

A switch can't move while a car is on it. If the radio says that one couldn't, press the key again once the car is clear.

The trim engine puts mistakes right, three times a shift, though a shift that uses it isn't faultless. A track shows its key, such as `a trim`, when it has a stray or a stranded car. A call stops the hump. Once every car is at rest, the engine works for three seconds, or stays away if it's no longer needed, which uses no trim. It shoves home the cars before the first stray, and pulls that stray and all behind it back to be humped again. If the shift would end while a trim could still help, a last call first counts down ten seconds.

## What's proved
`stet prove` shows that these hold for any cars, whatever the player does. The game moves in ticks, twenty to a second.

**Switches**
- A switch never moves while any part of a car is on it, and can always be flipped when none is. A car takes each switch the way that it's set, and keeps to the turns that it has made.
- Setting a route points each switch on the way to its track, unless a car is on that switch. It moves no other, and changes no car, brake, trim or countdown. If the switches then lead to that track, the radio says nothing, and setting the route again changes nothing.

**Cars and damage**
- Every car is either in the yard or waiting, exactly once. None overlaps or passes another on the same rails, passes the engine or rolls backward, and each goes as far as its speed takes it, unless it meets something.
- Cars that touch are coupled, and only a trim parts them. They stand in the order that they last came over the hump, and share their momentum unless an engine holds them.
- A car makes just one contact on each trip, when it couples to the car or engine ahead of it. The difference in their speeds alone decides how many crates break, and those are charged to the car from behind. Cars that pile up in one tick are taken to meet from the front backward.
- Every crash is among the radio's lines at the end of its tick, unless four more follow it in that tick.

**The trim engine**
- A call is accepted exactly when the shift isn't over, a trim is left, the engine is free, and the track has a stranded car or a stray. A refused call changes nothing but the radio.
- The hump stands still from the call until the engine has gone. The engine never works while a car is moving, or more than three times in a shift.
- A trim leaves on a track just the cars that were ahead of its first stray, in their order and coupled to their engine. The rest join the end of the waiting cars, front one first. Nothing breaks, and no other track, switch or brake is touched.

**The score and the final list,** until they're handed to the screen
- The crates broken are the total from every contact. Just the cars that hit above a walking pace are listed, each once, with its own total and its hardest hit.
- A car is listed as misrouted exactly when a turn that it took, or that the cars coupled ahead of it took, keeps it from its train. At the end, it's listed with the track that it's on. Any other car is listed as stranded exactly when it has come to rest short of the engine.
- Each train is listed with its coupled cars in their order, and the counts of trains completed, trims used and cars pulled are right. A shift is only called faultless if every car is in its own train, nothing broke and no trim was used, and it always is if those trains are complete.

**The end of a shift**
- Once the brakes are left alone, the shift ends, and nothing starts it again.
- It can't end until every car is at rest, the trim engine is free, and the hump is empty or blocked. It then ends at once, unless a trim is left and a track needs one, which starts a last call of ten seconds.

**Tags and crosses,** until they're drawn
- Those that are shown have a space between them, and cover no car. Each is in its usual place, or partly above its own car. Choosing which to show, and finding the cars in their row, are only tested.

The proofs share the yard's measurements with the code, and the law for a car's speed is only proved equal to a second statement of itself. They don't say which of two contacts in one tick really came first, or that the car from behind was the faster one in a pile-up. Rolling the cars, flipping a switch and squeezing a brake are proved never to stop on an error, such as an overflow. For the rest of the game, the proofs suppose that it doesn't.

## What's only tested
`stet test --scripts` checks these, on chosen examples and on shifts that are played at random.
- Cars are dealt, humped and slowed as they should be, and a shift ends within minutes of the last squeeze.
- A careful player who presses four keys a second can finish a shift without a fault.
- Each key does its own job, on the screens where it should. A pause stops the clock, and a squeeze leaves the trim engine and the countdown alone.
- An accepted call brings the trim engine to that track for just three seconds, unless it's no longer needed.
- Each tag comes true. A car that has a green one and isn't misrouted reaches its own train with nothing broken, unless it's hit from behind.
- Cars, tags, crosses and spills are drawn whole, and only move or go missing when they have to. The spills add up to the crates broken.
- The radio reports the rest of the news, in the right order.
- The screens show what they should, and the longest final list fits 80 by 24.

## Fine points
**Tags.** A tag says how a car will arrive if you brake it no more. `short` won't get there, and `stuck` is stranded already. `close` would arrive gently but on the wrong track, since it's too close behind another car for a switch to move between them. Another tap may open the gap. A tag allows for the cars ahead, but not for one that may run into it from behind.

**Weights.** Heavy cars (`≡`) roll farther and take more braking than medium (`=`) or light (`-`) ones, and every car needs more as its track fills. Brake late when you can, since a slow car lets the next one catch up.

**Crosses and spills.** A misrouted car has a cross, `✗`, and one that the trim engine will pull looks like `«B=«`. A spill, such as `*2`, shows how many crates broke at that spot. Where there's no room, tags and crosses move aside, and whole ones may be left out. So may a spill, until its place is clear.

**Routes.** A route key steers every car that has yet to reach those switches, even if that misroutes it.

**Held keys.** A squeeze lasts a quarter of a second. A brake's key that's held down lets go for a moment at first, until it starts to repeat, and for good once another key is pressed.

**Other keys.** Caps Lock makes no difference. The q key also quits at the title and while the terminal is too small, but does nothing while a shift is running.
