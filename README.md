# Gently Down the Hump

A game for the terminal. Freight cars are pushed over a hump and roll free, seconds apart. Flip the switches so that each reaches the train with its letter, and brake it so that it couples at a walking pace, which is 4 mph. Brake too much and it's stranded. Brake too little and a crate breaks for each mile an hour over, or part of one.

```
                                            3.1✓                        ▄▄   ▗▖
                                       ─────[A=]────────────────────[A≡]1 Alder▙
                                                                         1 of 3
                          ━━▒▒▒▒▒▒▒━━●   ▼ w switch
                         ╱  u brake   ╲                                 ▄▄   ▗▖
][C-][D=]━              ╱              ━━━━━━━━━━━━━━━━━━━━━━━━━━━━━━━━━2 Birch▙
░░░░░░░░░░╲   7.4!     ╱                                                 0 of 3
░░░░░░░░░░░━━▒[B≡]▒▒━━●   ▲ s switch
             j brake
```

## Playing
It needs a terminal of at least 80 by 24.

    stet build
    tmp/main              # new cars each time
    tmp/main --seed 7     # the same cars each time

| Keys | What they do |
|-|-|
| 1, 2, 3 | At the title: start the day, evening or night shift. Each has more cars than the last, closer together |
| 1, 2, 3, 4 | During a shift: set the route to Alder, Birch, Cedar or Dover |
| s, w, x | Flip the first, upper or lower switch |
| j, u, m | Squeeze the first, upper or lower brake. Tap, again and again if need be |
| a, b, c, d | Call the trim engine to Alder, Birch, Cedar or Dover |
| Enter | End the shift during a last call |
| Space, Esc | Pause or resume |
| r, t, q | In a pause or after a shift: retry with the same cars, go to the title, or quit |

The q key also quits at the title, and while the terminal is too small. While a shift is running, it does nothing.

Caps Lock makes no difference. A squeeze lasts a quarter of a second. A key that's held down lets go of the brake for a moment at first, until it starts to repeat, and for good once another key is pressed.

Each track shows its number before its name. That key sets the two switches on the way there, and leaves the third, so pressing it again undoes nothing. Every car that has yet to reach them goes the new way, even if that misroutes it. A switch can't move while a car is on it. If one had to, the radio says so and the other is still set, so press the key again once the car is clear.

The tag above a car says how it will arrive if you brake it no more: `7.4!` is too fast, `3.1✓` is right, and `short` won't get there. `close` would arrive gently, but on the wrong track, since it's too close behind another car for a switch to move between them. Another tap may open the gap. A tag allows for the cars ahead, but not for one that may run into it from behind. Heavy cars (`≡`) roll farther and take more braking than medium (`=`) or light (`-`) ones, and every car needs more as its track fills. Brake late when you can, since a slow car lets the next one catch up before you can flip the switch between them.

A misrouted car has a cross, `✗`. When cars are close together, their tags and crosses move aside. If there's still no room, whole ones are left out, crosses first.

A mark such as `*2` shows how many crates broke at that spot. It's left out while something is in its way, and then comes back.

The trim engine puts mistakes right, three times a shift. A track shows its key, such as `a trim`, when it has a misrouted car or a stranded one, which is tagged `stuck`. A call stops the hump, and once every car is at rest, the engine works for three seconds. It shoves home the cars before the first stray, and pulls that stray and all behind it, which are marked like `«B=«`, back to be humped again. If the shift would end while a trim could still help, a last call first counts down ten seconds.

The shift ends with a list of the trains completed, the trims used, the cars pulled, the cars still misrouted or stranded, and the crates broken. A shift that used a trim isn't faultless. A train is complete when all of its cars are coupled to its engine, with no stray among them.

## What's proved
These hold for any cars, and whatever the player does. The game moves in ticks, twenty to a second. The claims are in src/yard.stet, src/game.stet and src/report.stet, and in the layout, cut, contact, motion, trim and marks modules beside them.

**Switches**
- A switch never moves while any part of a car is on it, and can always be flipped when none is.
- Setting a route points each switch on the way to its track, unless a car is on that switch. It never turns one away from the track, or moves the third. It changes no car, brake, trim or countdown.
- If the switches then lead to that track, the radio says nothing, and setting the route again changes nothing.
- In every tick, a car takes each switch the way that it's set, and keeps to the turns that it has made.

**Cars**
- Every car of the shift is either in the yard or waiting, exactly once.
- No car ever overlaps or passes another on the same rails, or passes the engine. A car never rolls backward, and it goes as far as its speed takes it, unless it meets something.
- Cars that touch are coupled, and only a trim parts them. They stand in the order that they last came over the hump, and share their momentum unless an engine holds them.

**The trim engine**
- A call is accepted exactly when the shift isn't over, a trim is left, the engine is free, and the track has a stranded car or a stray. A refused call changes nothing but the radio. A shift never uses more than three trims.
- The hump stands still from the call until the engine has gone. The engine never works while a car is moving.
- A trim leaves on a track just the cars that were ahead of its first stray, in their order and coupled to their engine. The rest join the end of the waiting cars, front one first. Nothing breaks, and no other track, switch or brake is touched. That an accepted call brings this trim, and to the track that was asked for, is only tested.

**Damage**
- A contact is a car meeting the car or engine ahead of it. A car has exactly one on each trip over the hump, or none yet if it hasn't coupled. When a trim closes a gap, that's a contact at no speed. A contact is never changed or forgotten.
- When a rolling car makes contact, it's charged to the car from behind, at the difference in their speeds as they met. If several cars pile up in one tick, they're taken to meet from the front backward.
- That difference alone decides how many crates break: none at a walking pace, and one for each mile an hour over, or part of one.
- Every crash is among the radio's lines at the end of its tick, unless four more crashes follow it in that tick. Their order, the other lines and drawing them are only tested.

**The score and the final list,** up to the point where they're handed to the screen
- The count of crates broken is the total from every contact. Each car that hit above a walking pace is listed once, with its own total and its hardest hit. No other car is, and the entries add up to the count.
- A car is listed as misrouted exactly when it can no longer reach its train, because of a turn that it took or that the cars coupled ahead of it took. Otherwise it's listed as stranded exactly when it has come to rest short of the engine. At the end, each car is in its own train, misrouted, stranded or waiting, and only one of those.
- At the end, each misrouted car is listed with the track that it's on, which goes by the front of its coupled cars.
- A train is listed with the cars that are coupled to its engine, in their order. It's complete exactly when all of its own are there, with no stray among them.
- The counts of trains completed, trims used and cars pulled are right. A shift is only called faultless if every car is in its own train, nothing broke and no trim was used, and it always is if every train is complete with no trim and nothing broke.

**The end of a shift**
- Once the brakes are left alone, the shift ends, whatever is done with the switches and the trim engine. A player who keeps a car held in the brakes can put that off.
- It can't end until every car is at rest, the trim engine is free, and the hump is empty or blocked. It then ends at once, unless a trim is left and a track needs one, which starts a last call.
- A last call starts from ten seconds and runs down with each tick, and the shift ends when it runs out. Nothing starts a finished shift again.

**Tags and crosses,** up to the point where they're drawn
- Of those that are shown, there's a space between any two, and none covers a car. Each is in its usual place, or partly above its own car. Which are shown, and finding the cars in each row, are only tested.

## Where the proofs stop
- The proofs don't cover the keyboard or the clock. That s, w and x flip their own switches, and j, u and m squeeze their own brakes, is only tested. Nor is it proved that a squeeze leaves the trim engine and the countdown alone.
- The proof that a shift ends gives no useful limit on how long that takes.
- The claims don't say which of two contacts in one tick really came first, or that the car from behind was the faster one in a pile-up.
- The claims share the yard's measurements with the code: where the switches, brakes and slopes are, and how long and heavy a car is. The law for a car's speed is only proved equal to a second statement of itself.
- Rolling the cars, flipping a switch and squeezing a brake are proved never to panic, which is to stop on an error such as an overflow. A trim, a route, the score, the radio, the tags and the screens aren't, and the rules above suppose that they don't.

## What's only tested
- The measurements, how cars roll and brake, and that a shift ends within minutes of the last key. An independent inspector follows shifts that are played at random. It works out each car's speed and each contact for itself, and checks the rules after every tick, and the list at the end.
- That the trim engine comes to the track that it was called to, works for just three seconds, and stays away only if it's no longer needed. The inspector follows shifts with calls at random too, and works out each trim and last call for itself.
- The tags that forecast an arrival. They come from rolling a copy of the yard, which is only proved to stop, and are compared with what really happens on shifts that are played at random, and on bunches of cars that are braked early. On those, each car that has a green tag and isn't misrouted has to reach its own train with nothing broken, unless it's hit from behind.
- Which tags and crosses move or are left out, which is compared with a slow search. Gathering them and the cars by row, and drawing them whole, is checked by reading back pictures of generated queues of cars and of careless shifts.
- The marks for broken crates. They're read back from pictures of generated crashes, where they have to add up, and of careless shifts, where each has to be whole, or left out just when something is in its way.
- That each number sets the route to its own track, and only when s, w and x work, what the radio says of a route with a locked switch, and that a shift with route keys can be faultless. The inspector follows shifts with routes at random too.
- The deal, the pace of the hump, and the rest of the radio. Which of a tick's lines are kept is checked for every mix of up to seven.
- That a shift can be won. A simulated player who presses four keys a second finishes without a fault on 20 fixed deals of each shift, on generated ones, and on lopsided ones.
- That Caps Lock makes no difference. Every capital is compared with its small letter on every screen.
- The screens and the keys, including the trim engine and its marks, that a pause stops the engine and the last call, each train's tally, the order of the entries and the advice in the final list. That list is compared word by word at 80 by 24, for careless night shifts and for the worst mix of faults that a shift could have in four trips, which leaves no row to spare.
