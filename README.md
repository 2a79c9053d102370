# The Sailing Stones

A puzzle in a web page. On some dry lake beds, thin ice driven by a light wind shoves stones across the mud. A ranger has sketched the trails of five such mornings, and you have five nights to make the same ones.

Each night, drag on the pond (or use the dial, its buttons or the arrow keys) to set one wind, and let it blow. At sunrise the ice drifts, pushing its stones, running aground and splitting around boulders. After the fifth morning the pond dries, and your trails are scored against the sketch. You can take back a night or ask for a hint at no cost.

There are eight ponds that add one idea at a time, a pond of the day, and wild ponds made from a random seed. "Challenge a friend" gives a link whose sketch is your own trails. Games and best scores are kept in the browser.

It's written in Stet, whose pages are experimental, and it has been tried only in Chromium. It needs Node 22.15 or later.

    stet run --watch    # serves it at http://127.0.0.1:8080
    stet test           # the page tests need Chromium
    stet prove
    stet release        # writes the site to site/dist

## The rules that it keeps

These are proved for every pond, wind and layout of stones, in each call that returns.

- **A stone moves only while ice is pushing it.** In each tick, a stone that's held by a floating sheet takes the same step as that sheet, and every other stone stays where it is. A loose stone is caught just when it's inside a floating sheet, and a held one is let go only for its load. No sheet moves onto land, and none grounds unless land is in its way.
- **A trail is continuous.** It ends under its stone, and each point is within half a meter of the last, both east to west and north to south. A new night only adds to it.
- **A sheet splits at the stone where the load most exceeds its strength.** It lets go of that stone and no other, and the other sheets are untouched. Ice never drags a stone whose load is over its strength, and every morning comes to an end.
- **Each stone is held by at most one sheet.** A stone has room for only one holder, which is always a sheet that exists. A sheet never catches a stone that another holds.
- **Two lines match 100% just when each stays within 1.5 m of the other,** measured at the end of each step. A total is 100% just when all of its parts are.

The proofs rest on some things that are only tested:

- The geometry: whether a point is inside a sheet, whether a sheet touches land, the shapes of the pieces after a split, and which piece each stone goes with. So it's tested, on generated ponds, that a moving stone stays in the water and within 10 cm of its sheet.
- The size of a wind's step, and how fast the ice weakens.

These are only tested too: scores below 100%, pairing each trail with its own sketched line, that the ranger's winds match the sketch, hints, forecasts, links, saving, and all that the page draws and says. The page tests read back its figures, and sample pixels of both canvases. The sounds are only tested to play without an error, and nobody has listened to them.

## What the brief left open

- A wind blows *toward* one of 16 points of the compass, with a force from 1 to 6. Free ice drifts 4 m for each unit of force.
- The load at a stone is its weight times the force. A night's sheets all have the same strength, which the sun halves by noon. A load that only equals the strength doesn't split the ice, and a tie goes to the stone whose name comes first.
- A crack runs through the stone, the way that its sheet was going. Each piece veers one point to its own side, and never more than two from the wind.
- Thin sheets ride over one another, so only land stops them. Stones are points that don't collide, though they're drawn far larger than life and can overlap.
- Each night's ice is settled in advance, wherever the stones are.

## The code

- site/src/rules/ has no vars or views. morning.stet is the heart of it, and has most of the claims. It's all in whole millimeters, so a link draws the same trails on any device. Saved games and links hold only winds, so a change to the rules or to how ponds are made would change what they mean.
- site/src/paint/ draws on the canvases.
- site/src/game.stet has the state, and the other files there are the page's parts.

The page uses Stet's look, icons, dialogs, toasts and shortcuts. It leaves out these parts:

- extra/data_table, since the marks are a row of badges with nothing to sort or filter.
- extra/zoomable and extra/gestures, since the whole pond is always in view, and a drag aims the wind.
- extra/undo, since a season is already a list of its mornings, and taking one back removes the last.
- Tooltips, since the forecast and the help put the same facts where a finger can reach them.
