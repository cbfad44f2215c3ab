# Basket Star Adrift

Tumble a basket star down a current for one ninety-second night. Unfurl its branching arms as sails, curl their tips round sea fans, and gather the food that streams past. Dawn shows your looping trail and the catch on every branch.

It's a web page with no server, written in Stet and drawn on a 2D canvas. Stet's pages are experimental, and this one has only been tried in Chromium.

    stet run --watch    # serves it at http://127.0.0.1:8080, and needs Node 22.15 or later
    stet test           # the page tests need Chromium
    stet prove
    stet release        # writes the site to site/dist

## How to play

| | Mouse | Finger | Keys |
|-|-|-|-|
| Open a side | Point that way. Further off opens more. | Hold a finger there | Arrows, or W A S D |
| Curl right up | Press and hold | Lift the finger | Release the keys |

- **Sail, spin or drop.** Opening downstream sails, opening up or down climbs or dives with a spin, and a ball sinks.
- **Catch.** A tip that curls while it touches a sea fan takes hold. Point back at the fan to let go.
- **Feed.** Fully open branches catch morsels. Most food streams past the tall fans, so stop there. Some circles in the eddies, which carry you round in loops.
- **Brace.** Open arms pull hard. A surge comes every 18 seconds, after two seconds' warning, and tears an open star loose.

Escape or P pauses, and so does leaving the window. M mutes. `?reef=123` picks one of 9,999 reefs. The browser keeps your best score, which is one figure for all reefs, and whether the sound is off.

## The rules, and what's proved

The brief's rules are in site/src/rules, and `stet prove` proves these for every input.

**A branch opens only after its parent has opened** (arms.stet).
- A branch opens further only if its parent was already fully open. Nothing is ever open, even a little, beyond a branch that isn't fully open.
- A branch that's asked to open does, unless its parent isn't open or is asked to curl.

**When the pull is too great, the most strained grip lets go first** (grips.stet).
- Asked to give way, the star loses a grip exactly when the strains add up to more than 100 for each grip held.
- It loses just one, no other was more strained, and that one was itself strained past 100.
- No tip holds two things, and the star has at most six grips.

**Food moves inward one fork at a time, and each morsel is counted exactly once** (food.stet, tally.stet).
- Each time that food is carried, every morsel on an arm moves one step along its branch, or from the inner end of that to its parent. It's only eaten from a trunk, and then stays eaten.
- A morsel can only be caught while it's adrift, and adds one to the branch that caught it.
- The score is the number of eaten morsels. The branches' catches add up to that, plus what's still on the arms.
- The five arms' totals add up to the branches' catches.

## What's only tested

- The physics, and all else that feeds those rules: which branches face the pointer, what a tip or a morsel touches, how strained each grip is, and that the rules are applied on every tick.
- That nothing is left on the arms at dawn, so that the branches' catches equal the score.
- The mouse, a finger and the keys, pausing, most of the hints, and what's saved.
- Dawn. A test plays a whole night in the page, and compares the figures, the table, the trail and the pearls with its own tally of that night's events.

Nothing checks the sound, a stylus, the scenery, or the digits that are painted on the pearls. The table under "Every branch" has the same numbers, and is checked.

## Where the brief is silent

- Each arm forks four times, which makes 155 branches and 80 tips. They curl from the tips inward, so a tip that's gripping keeps its own line of branches open.
- "Too great" is about the grips' total, so a strained grip holds for as long as the others have strength to spare. Strain builds over about a third of a second, so a brief jolt can be ridden out. If two grips are strained alike, the older goes.
- After losing or opening a grip, the star catches nothing for 0.6 seconds, so that it can get clear.
- At sunrise the star curls up, and has four seconds to swallow what's on its arms. That food counts.
- A branch's catch is what it took from the water. What passed along it is shown separately.

## The code

| In site/src | |
|-|-|
| rules/ | The proved rules |
| sea/ | The reef, the physics and the night, in ticks of a sixtieth of a second. It knows nothing of the page. |
| paint/ | What's drawn on the canvases |
| The rest | The page's state, controls, screens and sound |

Of Stet's parts, it uses the look, icons, dialog, toasts, shortcuts, extra/zoomable and extra/data_table. It leaves widgets/tooltips, which attach to elements, since the pearls are painted on one canvas. The steering keys don't go through widgets/shortcuts, since they're held and not pressed.
