# Notes

## Rules that must always hold
1. A switch never moves while a car is on it.
2. Each car follows the setting that it finds, and never jumps to another track. Only the trim engine takes one back to the hump.
3. Damage is decided by the difference in speed at contact, and nothing breaks at a walking pace.
4. Coupled cars keep their exact order of arrival, which goes by each car's latest trip.
5. No car passes through another, or through the engine at the end of its track.
6. No car is ever lost or doubled, no broken crate is forgotten, and the list at the end of the shift tells the truth about each car.
7. Every shift comes to an end once the brakes are left alone, and a careful player can finish it without a fault.
8. A green tag can be trusted: a car that has one and isn't misrouted reaches its own train with nothing broken, if the switches are thrown in time and nothing hits it from behind.
9. Caps Lock makes no difference to any key: on every screen, a capital does exactly what its small letter does there.
10. No tag is ever shown in part, or run into another. There's a space between any two tags or crosses, and none hides a car.
11. Only the trim engine may part coupled cars, take them back, or make room on a track.
12. A trim leaves only the track's own cars on it, all coupled to their engine in order of arrival, and touches no other track.
13. The trim engine never works while a car is moving.
14. A car has at most one contact on each trip.
15. A route key never turns a switch away from its track, and never moves the switch that isn't on the way there.
16. A route key changes no brake, trim or countdown.
17. No mark for broken crates is ever shown in part, or run into a tag or cross. Counting those that are left out for the moment, the marks add up to the crates broken.

## Other rules
- A throw of a locked switch is refused, and isn't kept for later.
- A route key throws each switch on the way to its track that points the wrong way. It leaves one that's locked, still sets the other, and keeps nothing for later.
- The radio names each locked switch that a route key had to move, and says nothing of one that's already right. A held key only repeats that after other news.
- The route keys work exactly when the switches' own keys do. A tap of the key that starts a shift sets no route, but holding it goes on to set that route.
- A squeeze lasts a quarter of a second, and another one starts that time again. The player is told to tap a brake, and isn't offered holding it, since most keyboards wait longer than that before they repeat.
- A car couples to whatever it touches, anywhere in the yard. Coupled cars share their momentum, and all go the way that the first one went.
- Contacts within one tick, which is 50 ms, are settled from the front backward, whichever really came first.
- Broken crates are charged to the car that came from behind. A car never runs out of crates.
- If one tick brings more than the radio's four lines, its last four crashes are kept, and the latest of its other lines fill the rest, in their usual order.
- A stranded car stays where it is until another pushes it, or its track is trimmed. If that takes it to its train, it's no longer stranded.
- A car is misrouted as soon as it takes a wrong turn, or couples to cars that have, and isn't also counted as stranded.
- A stray among a train's own cars spoils that train for as long as it's there. One that comes after all of them doesn't.
- A completed train stays until the shift ends.
- A stray is listed with the track that the front of its coupled cars is on, even if they reach back past the switches.
- The hump waits while a car is in its way. The shift ends when every car is at rest, and either none is left or they've backed up to the hump, but not while the trim engine is called or working, or during a last call. A car that's held in a brake isn't at rest.
- A track needs trimming if it has a stranded car, or a stray, rolling or not. A car is on the track that the front of its coupled cars is on, so a stray that hasn't reached its last switch is on none.
- A call is refused if no trims are left, the engine is already called or working, or the track doesn't need it. The radio gives the first reason that applies, and nothing else changes.
- A call stops the hump at once. Once every car in the yard is at rest, the engine works for three seconds, or stays away if the track doesn't need it then. Either way, the hump then resumes its usual pace.
- A trim only counts as used when it takes effect. So a call during the third is refused because the engine is busy.
- A trim shoves home the cars before the track's first stray, ignoring gaps and breaking nothing. That stray and every car behind it join the end of the waiting cars, front one first, and keep their numbers.
- A pulled car is waiting, and isn't misrouted, stranded or in the count of cars. It's humped singly, can break more crates, and can be pulled again.
- If the shift would end while a trim is left and a track needs one, a last call first counts down ten seconds. An accepted call cancels it, and a later one starts from ten. Enter ends it at once, and does nothing at other times, or in a pause.
- The cars that the engine will pull are marked from the moment that it's called. While it works, it's drawn behind the track's last car, or beside the track's key if there's no room there.
- Marks for broken crates that would cover each other, as they often would after a trim, are added up into one, whichever tracks their cars were bound for.
- A mark for broken crates is left out while a car or the trim engine would cover any of it, or a tag or cross would cover or touch it. It may touch cars, rails, labels and other marks. Tags and crosses never move or go missing for one.
- In a pause, a tag or a mark for broken crates is left out if the box would cover any of it.
- The final list counts a car each time that it was pulled. A car that broke crates is listed once, in the order of its first crash, with its total and its hardest hit. The list always fits 80 by 24.
- A shift that used a trim isn't faultless. If every train is complete and nothing broke, the last line credits the trim engine.
- A car's tag supposes that no brake is squeezed again, that each switch is thrown for the next car as soon as it's free, and that nothing runs into the car from behind, so it doesn't allow for such a hit. It follows the car until it stops, along with any cars that it joins.
- A tag is red if anything would break on the way, and then shows how fast the car itself would be going. Otherwise it's `short` unless the car would end up coupled to an engine. If it would, the tag is `close` on a car that isn't misrouted yet but would be, and otherwise green, with the greatest difference in speed. Coupled cars go by the front one.
- A tag begins above its car's first column, and a misrouted car's cross comes after it. One that has no room there moves sideways, as little as it can, with part of it still above its own car. Tags and crosses keep their order, and never move to another row.
- Where there's still no room for all, whole ones are left out: crosses first, then `stuck`, and then the tag of the car that's farther from the hump. A car whose tag is left out has no cross either.
- A tag or cross that touches nothing stays where it is, unless that would leave another car's tag out. It never moves for a cross.
- Speeds are shown rounded up, so 4.0 is always safe.
- The screens show the keys as small letters.
- The clock stops during a pause, and while the terminal is smaller than 80 by 24. That stops the trim engine and the last call too.
- A retry brings the original cars and three trims.
- Going back to the title moves on to the next seed. Nothing is saved between runs.
