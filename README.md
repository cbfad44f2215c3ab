# Basket Star Adrift

Tumble a basket star down a current for one ninety-second night. Unfurl its branching arms as sails, curl their tips round sea fans and manta rays, and gather the food that streams past. Dawn shows your looping trail and the catch on every branch.

It's a web page with no server, written in Stet and drawn on a 2D canvas. Stet's pages are experimental, and this one has only been tried in Chromium.

    stet run --watch    # serves it at http://127.0.0.1:8080, and needs Node 22.15 or later
    stet test           # the page tests need Chromium
    stet prove
    stet release        # writes the site to site/dist

## How to play

| | Mouse | Finger | Keys |
|-|-|-|-|
| Open a side | Point that way. Further off opens more. | Hold a finger there | Arrows, or W A S D |
| Curl right up | Press and hold | Lift the finger | Release the keys |

- **Sail, spin or drop.** Opening downstream sails, opening up or down climbs or dives with a spin, and a ball sinks.
- **Catch.** A tip that curls while it touches a sea fan takes hold. Point back at the fan to let go.
- **Feed.** Fully open branches catch morsels. Most food streams past the tall fans, so stop there. Some circles in the eddies, which carry you round in loops.
- **Ride.** A tip that curls while it touches a glowing manta grips that spot, and the manta tows you in loops through its cloud of food. Point back at it to let go. A rider slips off a fan when the pull meter is above 70%, and stays on the manta.
- **Brace.** Open arms pull hard. A surge comes every 18 seconds, after two seconds' warning, and tears an open star loose.

Held keys come before fingers, and fingers before the mouse. Of several fingers, the newest aims.

Escape or P pauses, and so does leaving the window. M mutes, in a night or a pause. `?reef=123` picks one of 9,999 reefs. The browser keeps your best score, which is one figure for all reefs, and whether the sound is off.

## Mantas, hints and dawn

- A reef has a manta for every three tall fans, and the first comes before the third fan. Each swims its own circuit, near a tall fan and through its own cloud of ordinary morsels. Where it is depends only on the reef's number and the night's time. It stays in the water, and never pushes the star.
- Grips on a manta are like any others. They count toward the six, share the pull, tear, and open when pointed at. The star may hold a fan and a manta together, and a tip that touches both takes the manta. Tips light up whenever curling would catch a manta.
- Whenever the star holds both and the meter is above 70%, every grip on a fan slips off at once, and the grips on the manta stay. That's so whichever was caught first, and during sunrise too. A slip isn't a tear, and nothing is caught for 0.6 seconds after it. The fan still counts as caught, and the manta's time runs on.
- The brief's rule that the most strained grip lets go first outranks a slip. So if the pull is too great, which is over 100%, and a grip on the manta is more strained than any on a fan, that grip tears first. The rest then slip if the rule above still calls for it.
- A manta carries the star for twelve seconds in a night, over any number of rides, sunrise included. The time left is shown, with a warning for the last two seconds. Then it shrugs off every grip, which isn't a tear, and nothing is caught for 0.6 seconds. It goes dark, and can't be caught again that night.
- A full ride draws a loop that's taller than the open star. On reefs 1 to 20, the median night of a player who follows the hints has at least two mantas, four loops, and a tenth more food than without riding. Stopping at fans still pays.
- A hint stays for at least a second and a half, unless sunrise replaces it. Curling to ease the pull is only advised when the meter is above 70%.
- Dawn draws rides in a third color, and counts the mantas ridden and the seconds of riding. Its chart opens on the trail's start, with the sea filling at least two thirds of its height.

## The rules, and what's proved

The brief's rules, the slip and the mantas' twelve seconds are in site/src/rules, and site/src/sea applies them on each tick. `stet prove` proves the following for every reef and every way of playing. No rule is left to a check at run time. A proof says nothing about a tick that panics. The claims take the figures 100 and six from the code, so only tests would notice a change in those.

**A branch opens only after its parent has opened** (arms.stet, aim.stet, star.stet, night.stet).
- A branch opens one step in a tick at most, and only if its parent was already fully open. Nothing is ever open, even a little, beyond a branch that isn't fully open.
- A branch that's asked to open does, unless its parent isn't open or is asked to curl. One that's asked to curl does, once all beyond it is curled. Nothing moves unasked.
- A tip that's gripping is never wound up tight, so its whole line of branches stays open.
- Until sunrise, each tick asks just the free tips that face the player's aim to open, with the branches that lead to them or to a grip.
- After sunrise, whatever the player does, nothing opens, and on each tick every outermost branch curls a step, unless it's a tip that's gripping.

The claims use the code's own formula for whether a tip faces the aim. That such tips really lie toward the pointer is only tested.

**When the pull is too great, the most strained grip lets go first** (grips.stet, clinging.stet, star.stet).
- On each tick, every grip takes the strain of its own line, and then the grips are judged on those strains: for a slip, once for a tear, and for a slip again.
- A strain moves toward its line's load on every tick until it gets there, and never goes past it.
- A grip tears exactly when the strains that a slip has left, or all of them if nothing slipped, add up to more than 100 for each grip held. No tick ends with too great a pull and nothing torn.
- Just one tears, whether that holds a fan or a manta. No other was more strained, no older one was as strained, and that one was itself strained past 100.
- Under too great a pull, a slip only comes first if it takes a grip that's as strained as any.
- Letting go opens just the grips that the player's aim points at, and adds none. No tip holds two things, and the star has at most six grips.
- After a grip is opened, torn, slipped or shrugged off, no tip takes hold for 0.6 seconds. Otherwise, if there's room for a grip and a free tip is curling on a twig, or on a manta that isn't tired, such a tip takes hold there. A manta comes before a twig. A drifting star's numbness wears off by a tick in each tick.
- A tip only counts as ready to catch if curling it there and then would bring a grip, and a tip that catches a manta did count as ready.

The claims use the code's own formulas for a line's load, for whether a grip is pointed at, and for which twig or which spot of a manta a tip touches. Those are only tested, and so is where the tips lie. Nothing checks that the tips that are ready are the ones painted as lit.

**A slip never opens a grip on a manta, and is never counted as a tear** (grips.stet, clinging.stet, star.stet, night.stet).
- The star slips exactly when it holds both a fan and a manta and the pull is 71% of the limit or more, unless a grip on the manta has to tear first. No tick ends in that state, unless a grip has torn in it and another on the manta has to go next.
- A slip opens every grip on a fan, and leaves those on a manta as they were. If those can bear their own pull, nothing tears in that tick, unless one had to tear first.
- The night's list of tears grows by one when a grip tears, and at no other time.

That the fan still counts as caught, and that dawn's figure and chart show that list, are only tested.

**No manta carries the star for more than twelve seconds in a night, and no tip ever holds a tired one** (rides.stet, clinging.stet, star.stet).
- Each tick that begins with any tip on a manta adds one to that manta's count, and nothing else changes it. The count never passes 720 ticks, at which the manta is tired.
- No grip is ever on a tired manta. Its shrug opens just the grips that are on it, and isn't reported as a tear.

The countdown, the warning, the dark markings and dawn's figures are only tested.

**Food moves inward one fork at a time, and each morsel is counted exactly once** (food.stet, tally.stet, night.stet).
- On each tick of a night, every morsel on an arm moves one step along its branch, or from the inner end of that to its parent. It's only eaten from a trunk, and then stays eaten.
- A morsel can only be caught while it's adrift, before sunrise, by a branch that's fully open. That adds one to that branch's catch.
- The score is the number of eaten morsels. The branches' catches add up to that, plus what's still on the arms.
- When a night is over nothing is left on the arms, so the branches' catches equal the score.
- The five arms' totals add up to the branches' catches.
- A cloud's morsels are in the same list as the rest, so all of this holds for them too.

A star that never caught anything would keep those rules too. That it catches what it touches is only tested, by comparing each tick's catches with a plain search.

**Hints** (hint.stet, advice.stet).
- A hint gives way to the latest advice once it's more than a second and a half old, and no sooner, unless that advice is sunrise's.
- The advice to ease the pull is only given when the pull is over 70% of the limit. Like any hint, it then stays for its second and a half.

That the page shows that hint is only tested.

**Dawn shows the catch on every branch** (portrait.stet).
- Given the catches, the portrait writes each one that isn't zero, at the place of that branch's pearl.

That proof stops at the call to the canvas, and rests on Stet's experimental model of pages. That each pearl is on its own branch is only tested. A page test reads a pearl for each number from 1 to 12 back from the pixels. It counts the digits and their loops, so as to work in any plain typeface, and can't tell a 2 from a 3.

## What's only tested

- The physics: how the water moves the star, where its branches lie, and the reef and its surges.
- The mantas' circuits and clouds, the towing, and that a reef keeps its old fans, eddies and food.
- That a full ride draws a tall loop, on reefs 1 to 20, with the star curled, half open and open. The loop may be closed by the way in or the way out. It isn't certain on every reef: of 428 such rides on reefs 1 to 60, one closed a loop that was shorter than the star.
- That riding is worth it, for a scripted player who follows the hints with a pointer, and one with keys. Their median nights have three mantas and at least four loops. They have 19% more food than with every manta tired with a pointer, and 11% with keys. They eat about 2% more than if they rode but never stopped at a fan.
- That the page plays sixty ticks a second, and shows and saves the night's own figures.
- The mouse, fingers, a stylus and the keys, mixes of which are compared with a plain model. Page tests cover all but the stylus.
- Pausing, the shortcuts, most of the hints, and what's saved.
- The trail, and the rest of dawn. A test plays a whole night in the page, and compares the figures, the table, the trail and the pearls with its own tally of that night's events. Others check how the chart opens on a desktop and a phone, and drag it to the trail's end.

Nothing checks the sound, the ripples, the scenery, the arrows or how a manta is painted.

## Where the brief is silent

- Each arm forks four times, which makes 155 branches and 80 tips. They curl from the tips inward, so a tip that's gripping keeps its own line of branches open.
- "Too great" is about the grips' total, so a strained grip holds for as long as the others have strength to spare. Strain builds over about a third of a second, so a brief jolt can be ridden out. If two grips are strained alike, the older goes.
- After losing or opening a grip, the star catches nothing for 0.6 seconds, so that it can get clear. It still feeds.
- At sunrise the star curls up, apart from any lines that are gripping, and has four seconds to swallow what's on its arms. That food counts.
- A morsel is caught if, at a tick, it's within 5 units of the straight line between an open branch's ends. If several branches are that close, the innermost gets it.
- The keys always open a side fully. Only a pointer can open it partway.
- A rider is in the manta's slipstream, where the water moves three quarters of the way with the manta. Without that, a fully open star tore off within seconds in calm water, and keys can't open partway. A manta does nothing to a star that isn't holding it.
- A slip goes by the meter's reading, which is rounded down, so a pull of 70.9% holds. If the manta's grips can't bear their own pull afterward, one tears in the same tick, as it would on any ride.
- A slip makes a small blue ripple and a soft, low note, where a tear makes a wide red one and a sharp fall.
- If some curling tips touch a manta and others a fan, the manta is taken first. Touch goes by where a tip would lie if the star held nothing, as it does for fans.
- The time left is rounded up, and dawn's time riding to the nearest second. Any grip, however brief, makes a manta ridden.
- On a fan, the hint to ease the pull also needs a surge or its warning. On a manta it doesn't. A hint is reworded at once if the player changes between the mouse, a finger and the keys.
- The hint to leave a fan comes when half of its ribbon has been caught.
- A branch's catch is what it took from the water. What passed along it is shown separately.

## The code

| In site/src | |
|-|-|
| rules/ | The brief's rules, on plain values |
| sea/ | The reef, the physics and the night, in ticks of a sixtieth of a second. It knows nothing of the page. |
| paint/ | What's drawn on the canvases |
| The rest | The page's state, controls, screens and sound |

Of Stet's parts, it uses the look, icons, dialog, toasts, shortcuts, extra/zoomable and extra/data_table. It leaves widgets/tooltips, which attach to elements, since the pearls are painted on one canvas. The steering keys don't go through widgets/shortcuts, since they're held and not pressed.
