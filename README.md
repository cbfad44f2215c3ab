# Basket Star Adrift

A basket star is a sea creature with five arms that fork again and again. In this game you tumble one down a current for a ninety-second night. You unfurl its branches as sails, curl their tips round sea fans and manta rays, and gather the food that streams past. Dawn shows your looping trail and the catch on every branch.

It's a web page with no server, written in Stet and drawn on a 2D canvas. SPEC.md is the owner's brief, and this file has the rules.

## How to play

| | Mouse | Finger | Keys |
|-|-|-|-|
| Open a side | Point that way. | Hold a finger there. | Hold the arrows, or W, A, S and D. |
| Curl right up | Hold the left button. | Lift the finger. | Release the keys. |
| Let go | Point at the yellow mark. | Hold a finger on the mark. | Hold the keys that point nearest to it. |

Opening downstream sails, opening up or down climbs or dives with a spin, and a ball sinks. Most food streams past the tall fans, so reach into one, curl to catch it, and open again to feed. More food circles in the eddies, which carry you round in loops. Catch a glowing manta as you would a fan, and it tows you through its own cloud of food.

Open arms pull hard on your grips, so watch the meter. A surge comes every 18 seconds, after two seconds' warning, and tears an open star loose.

Escape or P pauses, and so does leaving the window. M mutes, in a night or a pause.

## How to run it

You need Stet and Node 22.15 or later, and Chromium for the tests.

    stet run --watch                 # serves the game at http://127.0.0.1:8080
    stet prove --thorough            # proves the claims
    stet test --thorough --scripts   # runs every test, in about five minutes
    stet release                     # writes the site to site/dist

An address such as http://127.0.0.1:8080/?reef=38 picks one of the 9,999 reefs. This example opens that reef, holds Right all night, and finds `["524 morsels eaten"]` at dawn:

```sh
stet eval site/src/app.stet <<'END'
tab = open_tab("/?reef=38"); tab.resize(320, 200); tab.set_frame_rate(4)
  tab.press("enter"); tab.key_down("right"); wait(95s); tab.texts(css("h1"))
END
```

By hand you'll probably get another score, since pressing Right a sixtieth of a second late makes it 297.

## The rules

A night runs in *ticks*, sixty to a second. It's followed by four seconds of *sunrise*, and then by dawn. The rules that are called proved hold for every reef and every way of playing, apart from the [gaps](#gaps-in-the-checks) below. The others are only tested.

### Branches

Each arm forks four times, which makes 155 branches and 80 tips. These rules are proved:
- **A branch opens only after its parent has opened.** It opens one step in a tick at most, and nothing is ever open, even a little, beyond a branch that isn't fully open.
- Until sunrise, the free tips that face the player's aim are asked to open, and so are the branches that lead to them. The other free tips and branches are asked to curl, except that the line to a gripping tip always stays open.
- A branch that's asked to open does, once its parent is fully open. One that's asked to curl does, once everything beyond it has curled. Nothing moves unasked.
- From sunrise nothing opens, whatever the player does, and all but the gripping lines curl up.

### Catching and letting go

These rules are proved:
- The star has at most six grips, on fans and mantas together, and no tip holds two things.
- After the star loses a grip in any way, it catches nothing for 0.6 seconds, so that it can get clear.
- Otherwise, if there's room for a grip, and free tips are curling on a fan or on a manta that isn't tired, one of them takes hold. A manta comes before a fan.
- Letting go opens just the grips that the player points at.
- The game has a place for the mark exactly when the star holds something before sunrise.

These rules are only tested:
- Touch goes by where a tip would lie if the star held nothing. A grip lasts until it's let go, torn, slipped or shrugged off.
- There's one mark, labeled "Let go". It lies toward the largest bunch of grips, and moves on to any that are left. Following it frees the star within a second, from a fan, a manta or both. An aim has to be toward a grip to point at it, so a star can feed by opening across its fan.
- A freed star that curls at once drops clear. One that stays open can catch the same fan again as it drifts through.

A tip lights up when curling it would catch a manta, or would stop a drifting star on a fan. It's proved that a tip which meets that rule would bring a grip if it curled in that instant, and that no tip catches a manta without meeting it.

### Tears and slips

Each grip has a *strain*, and the *pull* is their total. The pull is *too great* when it's more than 100 for each grip held, which is a full meter. So a strained grip holds for as long as the others have strength to spare. These rules are proved:
- On each tick, every strain moves toward the load on its grip, and never past it. Tears and slips go by those new strains.
- **When the pull is too great, the most strained grip lets go first.** Unless it slips, that's a *tear*, and nothing tears at any other time. Only one grip tears in a tick, its own strain is over 100, and of those that tie it's the oldest.
- When the star holds both a fan and a manta, and the meter reads 71% or more, every grip on a fan opens at once, and those on the manta stay. That's a *slip*, and nothing else causes one. It doesn't matter which was caught first, or whether the sun is rising. The meter rounds down, so 70.9% holds.
- A slip comes before a tear, which then goes by the grips that are left. So if the manta's grips can't bear their own pull, one tears in the same tick, and that can end the ride.
- The exception is when the pull is too great, and a grip on the manta is more strained than any on a fan. That grip tears first, and the rest then slip if they still should.
- The night's count of torn grips goes up by one for each tear, and not for a slip or anything else.

It's only tested that strain builds over about a third of a second, so that a brief jolt can be ridden out, and that a fan still counts as caught after a slip. A tear makes a wide red ripple and a sharply falling note, and a slip makes a small blue ripple and a soft, low note.

### Mantas

These rules are proved:
- No manta carries the star for more than twelve seconds in a night, over any number of rides. Each tick that begins with a tip on it counts, sunrise included, and nothing else changes its count.
- At twelve seconds the manta is *tired*, and shrugs off every grip on it and no other. No tip ever holds a tired manta.

These rules are only tested:
- A reef has a manta for every three tall fans, and the first comes before the third fan. Each swims its own circuit, near a tall fan and through its own cloud of ordinary morsels. It stays in the water, and where it is depends only on the reef's number and the night's time.
- A tip grips a manta at the spot that it touches, and that grip is like any other. The water round a rider moves three quarters of the way with the manta, so that a fully open star isn't torn off at once. A manta does nothing to a star that isn't holding it.
- A ride's time left is shown, rounded up, with a warning for the last two seconds. A tired manta goes dark.
- A full ride draws a loop that's taller than the open star, which the way in or out may close.
- Riding pays, and so does stopping at fans. On reefs 1 to 20, the median night of a player who follows the hints has at least two mantas, four loops, and a tenth more food than with no riding.

### Food

These rules are proved:
- A morsel can only be caught while it's adrift, before sunrise, by a branch that's fully open. That adds one to that branch's *catch*.
- **Food moves inward one fork at a time.** On each tick, every morsel on an arm moves one step along its branch, or from the inner end of that to its parent. It's only eaten from one of the five innermost branches, and then stays eaten.
- **Each morsel is counted exactly once.** The score is the number that have been eaten, and the catches add up to that plus what's still on the arms. Sunrise is long enough to swallow all of that, so at dawn the catches equal the score, and so do the five arms' totals.

It's only tested that a morsel is caught when, at a tick, it's within 5 units of the straight line between an open branch's ends. If several branches are that close, the innermost gets it. The star still feeds while it can't take hold.

### Hints

These rules are proved:
- A hint gives way to the latest advice once it's more than a second and a half old. Only sunrise replaces it sooner.
- The advice to ease the pull is only given when the pull is over 70% of a full meter.

On a fan, that advice also needs a surge or its warning. The hint to leave a fan comes when half of the food that streams past it has been caught. The title, the pause and the hints say how to let go in terms of what the player last steered with, and a hint is reworded as soon as that changes. For a mouse, the title and the pause name the keys too. Most of this is tested.

### The controls and the screen

These rules are only tested:
- A pointer that's further from the star opens more of it. The keys always open a side fully.
- The left mouse button curls the star for as long as it's held on the sea, whatever the other buttons do. It outranks held keys, which outrank fingers, which outrank the mouse's position. Of several fingers, the newest aims.
- Pause and the sound button act once for a tap, whatever other fingers are down, and that tap doesn't steer.
- "Surge", the ride's time, the meter and the hint each have a fixed place at the foot of the window. The camera keeps the star and the mark above them, and looks further into the sand if it has to. In a window of at least 360 by 640, either way up, they never cover a curled star, or the disc of an open one.
- The browser keeps your best score, which is one figure for all reefs, and whether the sound is off.

### Dawn

It's proved that, given the catches, dawn's picture of the star writes each one that isn't zero on that branch's pearl. These rules are only tested:
- What passed along a branch is shown apart from its own catch.
- The trail has a color each for drifting, swinging and riding. Its chart opens on the trail's start, with the sea filling at least two thirds of its height.
- Dawn counts the mantas ridden, for which any grip is enough, and the time spent riding, to the nearest second.
- Its buttons ignore any tap or click that begins before dawn has been on show for a second, however late it's released, and with reduced motion too. The keyboard works them at once.

## Gaps in the checks

- The proofs take the code's word for where things are and how hard they pull: which tips face the pointer, what a tip touches, which grips are pointed at, and the load on each grip. Those are only tested, like the rest of the physics and the reef.
- The proofs are about the game's own figures. That the page plays sixty ticks a second, and shows and saves those figures, is only tested. The proof about the pearls stops at the call to the canvas, and rests on Stet's experimental model of pages.
- The proofs take the limit of six grips and the night's length from the code, so only tests would notice a change in those. They say nothing about a tick that crashes, and a star that never caught a morsel would keep the rules about food.
- The tests try samples. The mark is tried on 18 nights, the loops and the worth of riding on 20 reefs, and the labels in seven windows. A test reads the pearls' numbers from 1 to 12 back from the pixels, but can't tell a 2 from a 3. The stylus, which steers as a finger does, is tested against a plain model and not in the page.
- Nothing checks the sound, the ripples, the scenery, the arrows, how a manta is painted, that the right tips are painted as lit, or which of several branches gets a morsel.

## Known limits

- Stet's pages are experimental, and this one has only been tried in Chromium, and never on a real phone.
- The star moves on before the player can curl, so a lit tip can miss, and a dark one can catch.
- A tall loop isn't certain. Of 428 full rides on reefs 1 to 60, one closed a loop that was shorter than the star.
- P and M go by their letters and not their places, so they do nothing on a layout without those letters, such as Russian. Escape and the buttons still work.
- Dawn isn't made for forced colors, in which it loses its background, its bars and its key's colors.

## The code

| Where | What's there |
|-|-|
| site/src/rules/ | The brief's rules and a ride's time, on plain values, with their claims |
| site/src/sea/ | The reef, the physics and the night, with the rest of the claims about play. It knows nothing of the page. |
| site/src/paint/ | The camera, and what's drawn on the canvases |
| site/src/ | The page's state, controls, screens and sound |
| site/src/page_tests/ | Tests that play the page in a browser, with a file for each subject. Other tests are beside their code. |
| test/ | A script that presses the mouse's three buttons in every order, which a page test can't do |

Spec functions, the tests' plain models and searches, and the figures in claims repeat the code on purpose. They're independent checks, so don't merge them with it.

Of Stet's parts, the page uses the look, icons, dialog, toasts, shortcuts, extra/zoomable and extra/data_table. It leaves widgets/tooltips, which attach to elements, since the pearls are painted on one canvas. The steering keys don't go through widgets/shortcuts, since they're held and not pressed.
