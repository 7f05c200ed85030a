# Notes

## Rules that must always hold
A *sign* is a tag or a cross above a car. A *spill* is a count of broken crates beside the track, such as `*2`.

1. A switch never moves while a car is on it, and each car follows the setting that it finds.
2. No car jumps to another track, or passes through another car or the engine at the end of its track.
3. A car has at most one contact on each trip. Damage is decided by the difference in speed at that contact, and nothing breaks at a walking pace.
4. Coupled cars keep their exact order of arrival, which goes by each car's latest trip. Only the trim engine may part them, take a car back to the hump, or make room on a track.
5. The trim engine never works while a car is moving. A trim leaves only the track's own cars on it, all coupled to their engine, and touches no other track.
6. No car is ever lost or doubled, no broken crate is forgotten, and the list at the end of the shift tells the truth about each car.
7. Every shift comes to an end once the brakes are left alone, and a careful player can finish it without a fault.
8. A green tag can be trusted: a car that has one and isn't misrouted reaches its own train with nothing broken, if the switches are thrown in time and nothing hits it from behind.
9. A route key never turns a switch away from its track. It changes no other switch, and no brake, trim or countdown.
10. No sign or spill is ever shown in part, or hides a car. There's a space between a sign and any other sign or spill. Counting those that are left out for the moment, the spills add up to the crates broken.
11. On every screen, a capital does exactly what its small letter does.

## Other rules
**Keys and the clock**
- A switch that can't move keeps nothing for later. The radio names each locked switch that a key had to move, and a held key only repeats that after other news.
- The route keys work exactly when the switches' own keys do. A tap of the key that starts a shift sets no route, but holding it goes on to set that route.
- Another squeeze starts a brake's quarter of a second again. The player is told to tap a brake, and isn't offered holding it.
- The clock stops during a pause, and while the terminal is smaller than 80 by 24. That stops the trim engine and the last call too.
- Going back to the title moves on to the next seed. Nothing is saved between runs.

**Cars**
- A car couples to whatever it touches, anywhere in the yard, and coupled cars all go the way that the first one went. They're on the track that their front is on, even if they reach back past the switches, and on none before their last switch.
- A car never runs out of crates.
- A stranded car stays where it is until another pushes it, or its track is trimmed. A completed train stays until the shift ends.
- The hump waits while a car is in its way. A car that's held in a brake isn't at rest.

**The trim engine**
- A stray makes its track need a trim even while it's still rolling.
- A refused call gets the first of these reasons that applies: no trims are left, the engine is busy, or the track doesn't need it. A trim only counts as used when it takes effect, so a call during the third is refused as busy.
- Whether the engine works or stays away, the hump then resumes its usual pace.
- A pulled car keeps its number, and isn't misrouted, stranded or in the count of cars while it waits. It's humped singly, can break more crates, and can be pulled again.
- An accepted call cancels a last call, and a later one starts from ten seconds. Enter does nothing outside a last call, or in a pause.
- The cars to be pulled are shown from the moment of the call. While the engine works, it's drawn behind the track's last car, or beside the track's key if there's no room there.

**Signs and spills**
- A tag supposes that each switch is thrown for the next car as soon as it's free. It follows the car until it stops, along with any cars that it joins, and coupled cars go by the front one.
- A tag is red if anything would break on the way, and then shows how fast the car itself would be going. Otherwise it's `short` unless the car would end up coupled to an engine. If it would, the tag is `close` on a car that isn't misrouted yet but would be, and otherwise green, with the greatest difference in speed.
- A tag begins above its car's first column, and the car's cross comes after it. Signs keep their order and their row. One only moves if it touches something or another car's tag needs its place, and then as little as it can, staying partly above its own car. Where there's still no room, crosses are left out first, then `stuck`, and then the tag that's farther from the hump, along with its car's cross.
- Spills that would cover each other are added up into one, whichever tracks their cars were bound for. A spill is left out while a car or the trim engine would cover any of it, or a sign would cover or touch it. It may touch anything else, and no sign gives way to it.
- In a pause, a sign or a spill is left out if the box would cover any of it.
- Speeds are shown rounded up, so 4.0 is always safe.

**The radio and the final list**
- If one tick brings more than the radio's four lines, its last four crashes are kept, and the latest of its other lines fill the rest, in their usual order.
- The final list counts a car each time that it was pulled, and has the cars that broke crates in the order of their first crashes.
- If a trim was used, but every train is complete and nothing broke, the list's last line credits the trim engine.
