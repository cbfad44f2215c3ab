# Reviews

## 2027-01-09, at 27e0640

I found one small bug, and nothing that loses a score or breaks a rule of the brief.

**What I tried**
- 1,000 whole nights on 250 reefs, up to reef 9999: following the hints with a pointer, with keys and with random mistakes, and holding Right. None panicked or left the water. In each, the catches equaled the score, and no manta carried the star for over twelve seconds.
- The built page in Chromium, with mixes of the mouse, fingers and keys, some held through a pause or into dawn. Also repeated shortcuts, starting over, the same reef twice, two tabs at once, odd `?reef=` values, and storage that was full, blocked or cut short.
- Dawn in windows from 320 to 1280 pixels wide, and its table sorted and scrolled to the end. Reef 38's dawn is as the ticket gives it.
- Six deliberate mistakes in a copy of the code, to see which the proofs notice. README.md now says what they miss.

I didn't listen to the sound, or use a real phone or another browser.

### Bug: the left mouse button is ignored while the right one is down

- **Input:** in a night, point well away from the star, so that it opens. Press the right button, press the left, and release the right, so that only the left is held.
- **Right answer:** the star curls. README.md says that pressing and holding curls it right up.
- **What it did:** it stayed open for as long as the left button was held.

It happens the other way round too. Press the left, press the right and release the left, and the star stays curled until the right is released. The right button does nothing by itself.

### For the owner to decide

1. **Should a slip leave time to get a better hold on the manta?** A slip can leave the manta's grips with more than they can bear, and one then tears at once. README.md allows that, but the ticket says that a snag shouldn't spoil a ride. On reef 20, hold Right: 10.3 seconds in, the meter reads 68% on two grips, and in the next frame the star is adrift with a tear, and 11.5 seconds of the ride unused. In 250 nights of following the hints with a pointer, 35 of 471 slips came with such a tear, and 16 of those ended the ride. In all, 97 rides ended in a tear within a second of a slip. With keys it was 113, from 464 slips.
2. **May a manta's grip tear before the fan slips?** README.md lets it, when the pull is over 100% and that grip is the most strained. The ticket says that the manta's grips stay. It does come up in play: in 3 of 500 nights of following the hints, on reef 77 with a pointer, and on reefs 146 and 209 with keys. On reef 146 it ended the ride, and left the star on the fan.
3. **Should a pressed mouse button outrank held keys?** It does, and a test expects that, but README.md said that keys come first. On reef 38, holding Right eats 524 morsels, and holding the button as well eats none. I changed README.md to say what the program does.
4. **Should P and M go by their place on the keyboard, as W, A, S and D do?** With the key events of a Russian layout, they neither pause nor mute. Escape and the buttons on the screen still do those jobs.
5. **Is a lit tip a close enough promise?** The star moves on between the light and the curl. In 30 nights of holding Right, curling would have caught nothing in 990 of the 38,838 ticks in which a drifting star had a tip lit, though never for more than a fifth of a second in a row. In 100 ticks with no tip lit, it would have caught a manta.

## 2027-01-09, at b21b612

A second look at the same code, in places that the review above didn't go. I found one more bug, which is worse than the one above. Nothing I tried lost a score or gave a wrong figure. The bug and the questions above are still open.

**What I tried**
- Letting go as the hints word it, by pointing at the fan or the manta, in simulated nights on reefs 1 to 100 and in the built page. The scripted player in the tests aims at its oldest grip instead.
- Whole nights in Chromium on phone-sized screens, upright and sideways, and the buttons with a second finger.
- Reef 38 with Right held, at 4, 7, 30 and 75 frames a second. Dawn's figures were the ticket's each time.
- Counting the notes played: none behind the title or while muted, and they come back after unmuting.
- Tabbing through dawn, Caps Lock, a double click on Pause, a refused clipboard, reduced motion, high contrast, and leaving the page and going back.

I didn't listen to the sound, or use a real phone or another browser.

### Bug: pointing at the fan, as the hint says, can leave the star on it all night

- **Input:** on reef 31, hold Right for the first four seconds, and release it. The star catches the upstream edge of the first fan. Two seconds later, put the mouse on the middle of that fan, and keep it there with no button pressed.
- **Right answer:** the star lets go. README.md's "How to play" and the hint both say "Point back at the fan to let go", and the title screen says the same.
- **What it did:** it hung on for the remaining 84 seconds, and had 75 morsels at sunrise. For most of that time the hint read "The food is thinning here. Point back at the fan to let go."

In simulation, the same steps held the star until sunrise on all of reefs 1 to 40. It comes up in ordinary play too. In 100 nights of following the hints, the player was told to let go of a fan 385 times. With the pointer then kept on the fan's middle, the star was still holding on after two seconds in 53 of those, after ten in 41, and after thirty in 27.

A manta's "Point at it to let go" is less bad. From 299 moments in rides on reefs 1 to 30, pointing at its middle took over a second to free the star in 63, and hadn't freed it after four seconds in 12.

Pointing toward the grips themselves does open them, as README.md's proved rules say, though here that means pointing away from most of the fan. Nothing on the page tells the player so.

### For the owner to decide

1. **May the labels hide the star on a phone?** On reef 38 at 390 by 664 pixels, begin the night and touch nothing. At 1:14 the star is on the sand, almost wholly behind "Surge" and the hint. The pull meter also covers part of a star that's holding a fan near the seabed.
2. **Should Pause and the sound button work while a finger is steering?** With one finger on the sea, tapping either with another does nothing. The player has to lift the first finger, which curls the star.
3. **Should dawn's buttons wait until they can be seen?** They work from the start of its fade-in. At 390 by 664, a steering tap at (100, 430) just as the night ended hit "Drift a new reef". The best score is saved by then, but there's no way back to that night's trail and catch.
4. **Should dawn support high contrast?** With forced colors it loses its background, so the pearls are drawn over the night's last frame. The arms' bars vanish, and the chart's key loses its colors. The figures can still be read.
