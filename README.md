# Basket Star Adrift

Tumble a basket star down a current for one ninety-second night. Unfurl its branching arms as sails, curl their tips round sea fans and manta rays, and gather the food that streams past. Dawn shows your looping trail and the catch on every branch.

It's a web page with no server, written in Stet and drawn on a 2D canvas. Stet's pages are experimental, and this one has only been tried in Chromium.

    stet run --watch    # serves it at http://127.0.0.1:8080, and needs Node 22.15 or later
    stet test --scripts # the page tests and the script need Chromium
    stet prove
    stet release        # writes the site to site/dist

## How to play

| | Mouse | Finger | Keys |
|-|-|-|-|
| Open a side | Point that way. Further off opens more. | Hold a finger there | Arrows, or W A S D |
| Curl right up | Press and hold | Lift the finger | Release the keys |

- **Sail, spin or drop.** Opening downstream sails, opening up or down climbs or dives with a spin, and a ball sinks.
- **Catch.** A tip that curls while it touches a sea fan takes hold.
- **Let go.** Point at the yellow mark, hold a finger on it, or hold the keys that point nearest to it.
- **Feed.** Fully open branches catch morsels. Most food streams past the tall fans, so stop there. Some circles in the eddies, which carry you round in loops.
- **Ride.** A tip that curls while it touches a glowing manta grips that spot, and the manta tows you in loops through its cloud of food. Let go by the yellow mark, as on a fan. A rider slips off a fan when the pull meter is above 70%, and stays on the manta if the grips there can bear the pull alone.
- **Brace.** Open arms pull hard. A surge comes every 18 seconds, after two seconds' warning, and tears an open star loose.

The mouse curls the star for as long as its left button is held on the sea, whatever its other buttons do, and that outranks the keys. Otherwise held keys come before fingers, and fingers before the mouse. Of several fingers, the newest aims. Pause and the sound button act once for a tap, whatever other fingers are down, and that tap doesn't steer.

Escape or P pauses, and so does leaving the window. M mutes, in a night or a pause. `?reef=123` picks one of 9,999 reefs. The browser keeps your best score, which is one figure for all reefs, and whether the sound is off.

There are two known limits:
- P and M go by their letters and not their places, so they do nothing on a layout without those letters, such as Russian. Escape and the buttons still work.
- Dawn isn't made for forced colors, in which it loses its background, its bars and its key's colors.

## Letting go

- Whenever the star holds anything before sunrise, the sea shows one yellow mark, labeled "Let go". Keeping the mouse or a finger on it, or holding the keys that point nearest to it, frees the star within a second, from a fan, a manta or both.
- A grip only opens for an aim toward that grip, so a star can feed by opening across its fan. The mark lies toward the largest bunch of grips, and moves on to any that are left.
- A star that stays open as it drifts on through a fan can catch it again after 0.6 seconds, and the mark then comes back. One that curls as soon as it's free drops clear.
- The title, the pause and the hints say how to let go in terms of what the player last steered with. For a mouse, the title and the pause name the keys too.

## Mantas, labels and dawn

- A reef has a manta for every three tall fans, and the first comes before the third fan. Each swims its own circuit, near a tall fan and through its own cloud of ordinary morsels. Where it is depends only on the reef's number and the night's time. It stays in the water, and never pushes the star.
- Grips on a manta are like any others. They count toward the six, share the pull, tear, and open when pointed at. The star may hold a fan and a manta together, and a tip that touches both takes the manta. Tips light up whenever curling would catch a manta.
- Whenever the star holds both and the meter is above 70%, every grip on a fan slips off at once, and the grips on the manta stay. That's so whichever was caught first, and during sunrise too. A slip isn't a tear, and nothing is caught for 0.6 seconds after it. The fan still counts as caught, and the manta's time runs on.
- The brief's rule that the most strained grip lets go first outranks a slip. So if the pull is too great, which is over 100%, and a grip on the manta is more strained than any on a fan, that grip tears first. The rest then slip if the rule above still calls for it.
- A manta carries the star for twelve seconds in a night, over any number of rides, sunrise included. The time left is shown, with a warning for the last two seconds. Then it shrugs off every grip, which isn't a tear, and nothing is caught for 0.6 seconds. It goes dark, and can't be caught again that night.
- A full ride draws a loop that's taller than the open star. On reefs 1 to 20, the median night of a player who follows the hints has at least two mantas, four loops, and a tenth more food than without riding. Stopping at fans still pays.
- A hint stays for at least a second and a half, unless sunrise replaces it. Curling to ease the pull is only advised when the meter is above 70%.
- In a window of at least 360 by 640, either way up, "Surge", the ride's time, the meter and the hint never cover a curled star, or the disc of an open one. Each has a fixed place at the foot of the window. The camera keeps the star and the mark above them, and looks further into the sand if it has to.
- Dawn's buttons ignore any tap or click that begins before dawn has been on show for a second, however late it's released, and with reduced motion too. The keyboard works them at once.
- Dawn draws rides in a third color, and counts the mantas ridden and the seconds of riding. Its chart opens on the trail's start, with the sea filling at least two thirds of its height.

## The rules, and what's proved

`stet prove` proves the rules below for every reef and every way of playing. A night runs in ticks, sixty to a second. Each grip has a *strain*, and the *pull* is the total of those strains. It's *too great* when it's more than 100 for each grip held, which is a full meter.

These gaps apply to all of the rules:
- The proofs take the code's word for where things are and how hard they pull: which tips face the pointer, what a tip touches, which grips are pointed at, and the load on each grip. Those are only tested.
- The proofs are about the game's own figures. That the screen shows them is only tested, from the meter, the hints and a ride's countdown to dawn's figures and chart.
- They take the limit of six grips and the night's length from the code, so only tests would notice a change in those.
- They say nothing about a tick that crashes.

**A branch opens only after its parent has opened** (arms.stet, aim.stet, star.stet, night.stet).
- A branch opens one step in a tick at most, and only if its parent was already fully open. Nothing is ever open, even a little, beyond a branch that isn't fully open.
- Until sunrise, the free tips that face the player's aim are asked to open, and so are the branches that lead to them or to a grip. The other free tips and branches are asked to curl.
- A branch that's asked to open does, once its parent is open. One that's asked to curl does, once everything beyond it has curled. Nothing moves unasked.
- The branches that lead to a gripping tip stay open.
- After sunrise nothing opens, whatever the player does. The star curls up from its tips inward, apart from the branches that lead to a grip.

**When the pull is too great, the most strained grip lets go first** (grips.stet, clinging.stet, star.stet).
- On each tick, every grip's strain moves toward the load on that grip, and never past it. Slips and tears go by those new strains.
- A grip tears exactly when the pull is too great. If a fan has just slipped, that's the pull on the grips that are left.
- Only one tears in a tick, whether it holds a fan or a manta. It's the most strained, or the oldest of those that tie, and its own strain is over 100.
- Under too great a pull, a slip only comes before a tear if no grip is more strained than the worst one on a fan.

**Catching and letting go** (grips.stet, clinging.stet, star.stet, release.stet).
- No tip holds two things, and the star has at most six grips.
- Letting go opens just the grips that the player points at.
- The game has a place for the mark exactly when the star holds something before sunrise. That pointing there frees the star is only tested.
- After the star loses a grip in any way, it catches nothing for 0.6 seconds. A drifting star can then catch again.
- Otherwise, if there's room for a grip and free tips are curling on a fan, or on a manta that isn't tired, one of them takes hold. A manta comes before a fan.

That the star then keeps that grip, until it's let go, torn, slipped or shrugged off, is only tested.

Tips light up by a rule that's proved for one instant: a tip that passes it would bring a grip if it curled just there, and no tip catches a manta without passing it. But the star moves on before the player can curl, so a lit tip can miss, and a dark one can catch. Nothing checks that the right tips are painted as lit.

**A slip never opens a grip on a manta, and is never counted as a tear** (grips.stet, clinging.stet, star.stet, night.stet).
- The star slips exactly when it holds both a fan and a manta, and the pull is 71% of a full meter or more. The one exception is when the pull is too great, and a grip on the manta is more strained than any on a fan. That grip tears first, and the rule is then applied to the rest.
- A slip opens every grip on a fan, and leaves those on the manta as they were.
- If the manta's grips can bear the pull alone, no tear follows in that tick. If they can't, one tears at once, which counts as a tear and can end the ride.
- The night's count of tears goes up by one when a grip tears, and at no other time.

That the fan still counts as caught is only tested.

**No manta carries the star for more than twelve seconds in a night, and no tip ever holds a tired one** (rides.stet, clinging.stet, star.stet).
- Each tick that begins with any tip on a manta counts toward that manta's twelve seconds, and nothing else changes its count.
- At twelve seconds the manta is tired, and shrugs. That opens every grip on it and no other, and isn't counted as a tear.

**Food moves inward one fork at a time, and each morsel is counted exactly once** (food.stet, tally.stet, night.stet). That includes the morsels in the mantas' clouds.
- A morsel can only be caught while it's adrift, before sunrise, by a branch that's fully open. That adds one to that branch's catch.
- On each tick, every morsel on an arm moves one step along its branch, or from the inner end of that to its parent. It's only eaten from one of the five innermost branches, and then stays eaten.
- The score is the number of eaten morsels. The branches' catches add up to that, plus what's still on the arms.
- When a night is over nothing is left on the arms, so the branches' catches equal the score.
- The five arms' totals add up to the branches' catches.

A star that never caught anything would keep those rules too. That it catches what it touches is only tested, by comparing each tick's catches with a plain search.

**Hints** (hint.stet, advice.stet).
- A hint gives way to the latest advice once it's more than a second and a half old. Only sunrise replaces it sooner.
- The advice to ease the pull is only given when the pull is over 70% of a full meter. Like any hint, it then stays for its second and a half.

**Dawn shows the catch on every branch** (portrait.stet).
- Given the catches, dawn's picture of the star writes each one that isn't zero on that branch's pearl.

That proof stops at the call to the canvas, and rests on Stet's experimental model of pages. That each pearl is on its own branch is only tested. A page test reads the numbers from 1 to 12 back from the pixels, though it can't tell a 2 from a 3.

## What's only tested

- The physics: how the water moves the star, where its branches lie, and the reef and its surges.
- The mantas' circuits and clouds, the towing, a tired manta's dark markings, and that a reef keeps its old fans, eddies and food.
- That a full ride draws a tall loop, on reefs 1 to 20, with the star curled, half open and open. The loop may be closed by the way in or the way out. It isn't certain on every reef: of 428 such rides on reefs 1 to 60, one closed a loop that was shorter than the star.
- That riding is worth it, for a scripted player who follows the hints with a pointer, and one with keys. Their median nights have three mantas and at least four loops. They have 23% more food than with every manta tired with a pointer, and 14% with keys. They eat 7% and 3% more than if they rode but never stopped at a fan.
- That the mark frees the star within a second. That's tried from three moments in each second of 18 nights, with a pointer, a sloppy pointer and the keys, at once and with a quarter of a second's delay. Page tests find the mark by its pixels, and steer for it.
- That the page plays sixty ticks a second, and shows and saves the night's own figures.
- The mouse, fingers, a stylus and the keys, mixes of which are compared with a plain model. Page tests cover all but the stylus, and a script in test/ presses the mouse's three buttons in every order.
- That the labels keep their places, and stay clear of the star. Page tests compare their boxes with a curled star's pixels, in seven windows. Another test checks the camera on every tick of six nights, for the open star and the mark too.
- That dawn ignores early presses, by a finger and by the mouse.
- Pausing, the two buttons with other fingers down, the shortcuts, most of the hints, and what's saved.
- The trail, and the rest of dawn. A test plays a whole night in the page, and compares the figures, the table, the trail and the pearls with its own tally of that night's events. Others check how the chart opens on a desktop and a phone, and drag it to the trail's end.

Nothing checks the sound, the ripples, the scenery, the arrows or how a manta is painted.

## Where the brief is silent

- Each arm forks four times, which makes 155 branches and 80 tips. They curl from the tips inward, so a tip that's gripping keeps its own line of branches open.
- "Too great" is about the grips' total, so a strained grip holds for as long as the others have strength to spare. Strain builds over about a third of a second, so a brief jolt can be ridden out. If two grips are strained alike, the older goes.
- After losing or opening a grip, the star catches nothing for 0.6 seconds, so that it can get clear. It still feeds.
- At sunrise the star curls up, apart from any lines that are gripping, and has four seconds to swallow what's on its arms. That food counts.
- A morsel is caught if, at a tick, it's within 5 units of the straight line between an open branch's ends. If several branches are that close, the innermost gets it.
- The keys always open a side fully. Only a pointer can open it partway.
- A rider is in the manta's slipstream, where the water moves three quarters of the way with the manta. Without that, a fully open star tore off within seconds in calm water, and keys can't open partway. A manta does nothing to a star that isn't holding it.
- A slip goes by the meter's reading, which is rounded down, so a pull of 70.9% holds. If the manta's grips can't bear their own pull afterward, one tears in the same tick, as it would on any ride.
- A slip makes a small blue ripple and a soft, low note, where a tear makes a wide red one and a sharp fall.
- If some curling tips touch a manta and others a fan, the manta is taken first. Touch goes by where a tip would lie if the star held nothing, as it does for fans.
- The time left is rounded up, and dawn's time riding to the nearest second. Any grip, however brief, makes a manta ridden.
- On a fan, the hint to ease the pull also needs a surge or its warning. On a manta it doesn't. A hint is reworded at once if the player changes between the mouse, a finger and the keys.
- The hint to leave a fan comes when half of its ribbon has been caught.
- A branch's catch is what it took from the water. What passed along it is shown separately.

## The code

| In site/src | |
|-|-|
| rules/ | The brief's rules, on plain values |
| sea/ | The reef, the physics and the night, in ticks of a sixtieth of a second. It knows nothing of the page. |
| paint/ | What's drawn on the canvases |
| The rest | The page's state, controls, screens and sound |

Of Stet's parts, it uses the look, icons, dialog, toasts, shortcuts, extra/zoomable and extra/data_table. It leaves widgets/tooltips, which attach to elements, since the pearls are painted on one canvas. The steering keys don't go through widgets/shortcuts, since they're held and not pressed.
