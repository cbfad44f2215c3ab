# Reviews

## 2027-01-09, at 27e0640

I found one small bug, and nothing that loses a score or breaks a rule of the brief.

**What I tried**
- 1,000 whole nights on 250 reefs, up to reef 9999: following the hints with a pointer, with keys and with random mistakes, and holding Right. None panicked or left the water. In each, the catches equaled the score, and no manta carried the star for over twelve seconds.
- The built page in Chromium, with mixes of the mouse, fingers and keys, some held through a pause or into dawn. Also repeated shortcuts, starting over, the same reef twice, two tabs at once, odd `?reef=` values, and storage that was full, blocked or cut short.
- Dawn in windows from 320 to 1280 pixels wide, and its table sorted and scrolled to the end. Reef 38's dawn is as the ticket gives it.
- Six deliberate mistakes in a copy of the code, to see which the proofs notice. README.md now says what they miss.

I didn't listen to the sound, or use a real phone or another browser.

### Bug: the left mouse button is ignored while the right one is down

- **Input:** in a night, point well away from the star, so that it opens. Press the right button, press the left, and release the right, so that only the left is held.
- **Right answer:** the star curls. README.md says that pressing and holding curls it right up.
- **What it did:** it stayed open for as long as the left button was held.

It happens the other way round too. Press the left, press the right and release the left, and the star stays curled until the right is released. The right button does nothing by itself.

### For the owner to decide

1. **Should a slip leave time to get a better hold on the manta?** A slip can leave the manta's grips with more than they can bear, and one then tears at once. README.md allows that, but the ticket says that a snag shouldn't spoil a ride. On reef 20, hold Right: 10.3 seconds in, the meter reads 68% on two grips, and in the next frame the star is adrift with a tear, and 11.5 seconds of the ride unused. In 250 nights of following the hints with a pointer, 35 of 471 slips came with such a tear, and 16 of those ended the ride. In all, 97 rides ended in a tear within a second of a slip. With keys it was 113, from 464 slips.
2. **May a manta's grip tear before the fan slips?** README.md lets it, when the pull is over 100% and that grip is the most strained. The ticket says that the manta's grips stay. It does come up in play: in 3 of 500 nights of following the hints, on reef 77 with a pointer, and on reefs 146 and 209 with keys. On reef 146 it ended the ride, and left the star on the fan.
3. **Should a pressed mouse button outrank held keys?** It does, and a test expects that, but README.md said that keys come first. On reef 38, holding Right eats 524 morsels, and holding the button as well eats none. I changed README.md to say what the program does.
4. **Should P and M go by their place on the keyboard, as W, A, S and D do?** With the key events of a Russian layout, they neither pause nor mute. Escape and the buttons on the screen still do those jobs.
5. **Is a lit tip a close enough promise?** The star moves on between the light and the curl. In 30 nights of holding Right, curling would have caught nothing in 990 of the 38,838 ticks in which a drifting star had a tip lit, though never for more than a fifth of a second in a row. In 100 ticks with no tip lit, it would have caught a manta.
