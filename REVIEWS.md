# Reviews

## 2027-01-07, after the route keys (e44b25c)
I found one bug, which is only in the picture. I found none in the switches, the order of cars, the score or the final list.

**What I tried**
- The built program on a terminal: a whole night shift with a trim, a refused route, a pause, shrinking the terminal, bad seeds and no terminal. The last call took 10.0 seconds.
- 2,400 random shifts with routes, brakes and trims. In 910,000 pictures from 900 of them, some with a brake held down, nothing panicked, no car was hidden and no tag was left out. The slowest took under a millisecond.
- 26,744 tags that were shown after a trim, each against what then happened. All came true, leaving out cars that were hit from behind.
- A simulated player with the route keys in place of s, w and x. It was faultless on 300 deals of each shift.

### Bug 1: beside a switch, one mark for broken crates wipes out another
- **Input:** Run `tmp/main --seed 7`, press 3, and touch nothing until the last call. Press a. Once the trim is done, press 3, and wait. Just below the s switch is the `*5` from car 13, which crashed on its way to Alder. About 70 seconds later, car 5 breaks 4 crates there on its way to Cedar.
- **Right answer:** `*9`, or both marks. NOTES.md says "Marks for broken crates that would cover each other, as they often would after a trim, are added up into one."
- **What it did:** The `*5` became `*4`. At the next last call the marks add up to 127, while the top line rightly says 132.
- The marks didn't add up at the end of 70 of 1,500 random shifts with trims.

### For the owner to decide
1. **A tag can run into a mark for broken crates.** `*1` and `4.9!` read as `*14.9!`, which looks like 14.9 mph, or 14 crates. I saw that 497 times in the 910,000 pictures. Rule 10 only keeps tags apart from tags and crosses. Should it cover these marks too?
2. **A green tag can end in a crash, if the car is hit from behind.** On the night shift with `--seed 8`, tap j four times, a quarter of a second apart, from 7 seconds on. Car 1 is tagged `3.4✓`. Car 2 couples to it gently, and pushes it into the engine at 5.2 mph, so car 1 is charged with 2 crates. README.md gives this limit, but the title only says "just right, so leave it be".
3. **A route that meets a locked switch is left half set,** which is the open question in NOTES.md. On the day shift with `--seed 3`, press 2, and while D1 is on w, press 4 and then 1. The radio names w, but s moves, so the lit line runs to Birch. It stays there once D1 is clear, though the last two keys asked for Dover and Alder.
4. **Holding the key that starts a shift also sets a route.** Three 3s at the title, as a held key sends, start the night shift with the route set to Cedar. NOTES.md says "The key that starts a shift sets no route", which is only true of a tap. The lit line shows it, and the first car is still 5 seconds away.
5. **A held route key repeats its refusal after any other news.** On the night shift with `--seed 7`, hold 2 from 53 seconds on. Ten seconds later, two of the radio's four lines are "Switch w can't move while a car is on it." NOTES.md says that it doesn't repeat while the key is held, though you may well want the reminder.

## 2027-01-07, a second look (bd70f6f)
I found no new bug. The code hasn't changed since the review above, so its bug and its five questions are still open.

**What I tried**
- The clock of the built program: a held key, Ctrl-Z and `fg`, and 15 seconds of SIGSTOP. It kept its pace, and never jumped ahead. Only a flood of thousands of keys a second slowed it.
- Terminals from 1 by 1 to 500 by 200, one with no size, NO_COLOR, signals, and closing the terminal during a shift.
- Arrows, function keys, a paste, bytes that aren't text, capitals in a pause, a retry, and going on from the largest seed.
- 3,000 final lists from random shifts with routes, brakes and trims, read back from the screen at 80 by 24. Every train, stray, stranded car and crash matched what a separate script worked out from the yard, and nothing was cut off.
- 256,000 whole screens from those shifts, for what covers the labels and the marks, and whether each contact reached the radio. Nothing panicked.
- The tests' careful player on seeds 0 to 44,999 of each shift. All 135,000 were faultless.

### For the owner to decide
1. **A tag is green on a car that will be misrouted if it's left alone.** On the night shift with `--seed 1`, press 4, and tap j five times, a quarter of a second apart, from 7 seconds on. Car 2, for Cedar, is tagged `3.4✓` for six seconds, and the title says "just right, so leave it be". It then couples to car 1 while that locks x, and is dragged to Dover, however often 3 is pressed. One more tap of j, at 12 seconds, saves it. Rule 8 only promises "an engine", so this is allowed. Should a green tag mean the car's own train?
2. **Two taps of q throw a shift away.** During a shift, q pauses, and a second q quits at once. It's next to w, 1, 2 and a, and README.md doesn't say that it does anything during a shift. Without `--seed`, the same cars can't be had again, since the seed is never shown.
3. **Cars, tags and crosses can hide a mark for broken crates, or half of one.** This happens by the switches and slopes, and lasts if the car stops there. I saw `[A-]2` and `* ✗`. A `*` with no number showed at the start of 73 of 3,492 last calls. The score is right. Mending Bug 1 above wouldn't be enough to make the marks add up.
4. **A crash can miss the radio.** If four or more coupled cars stop short in the tick that it happens, their lines push it out before it's ever shown. That happened 3 times in the 3,000 shifts. It's still in the score and the final list.
