# The Sailing Stones

A puzzle in a web page. On some dry lake beds, thin ice driven by a light wind shoves stones across the mud. A ranger has sketched the trails of five such mornings, and you have five nights to make the same ones.

Each night, drag on the pond (or use the dial, its buttons or the arrow keys) to set one wind, and let it blow. At sunrise the ice drifts, pushing its stones, running aground and splitting around boulders. After the fifth morning the pond dries, and your trails are scored against the sketch. You can go back to any night, take back the last or ask for a hint at no cost, and "Start over" offers an Undo for ten seconds.

There are eight ponds that add one idea at a time, a pond of the day, and wild ponds made from a random seed. "Challenge a friend" gives a link whose sketch is your own trails. Games and best matches are kept in the browser, and "Link to this game" carries one to another device.

It's written in Stet, whose pages are experimental, and it has been tried only in Chromium. It needs Node 22.15 or later.

    stet run --watch    # serves it at http://127.0.0.1:8080
    stet test           # the page tests need Chromium
    stet prove
    stet release        # writes the site to site/dist

"Start over" is only in the verdict, so a game of fewer than five nights is cleared by "Take back".

## Carrying a game to another device

- **Making a link.** "Link to this game", in "Ponds", copies and shows the pond's address, then `&game=` and the played winds, then `&best=` and the best match's winds, if it has any. Winds are written as in a save. Making a link changes nothing.
- **Opening it** gives that pond the link's nights and best match, in place of this browser's, and changes no other pond. Nothing plays back, and a finished game counts toward the best as usual. It's saved at once, and the address becomes the pond's plain one, so a reload or Back doesn't bring the link in again.
- **A higher best stays.** A link never lowers a best. This browser keeps its best if the link's is lower or missing, and Undo keeps a higher best that the link brought. On a tie, the link's winds replace this browser's, and Undo brings those back.
- **Undo** is offered for ten seconds, with "Your game has been carried over.", if this browser had played nights there and the link's game is any other, even one that only adds nights.
- **In a hidden tab,** a link that would offer Undo changes nothing until the tab is first shown, and then meets the game as it stands. If the tab is closed unseen, the game stays. Other links are saved at once.
- **A damaged link** has winds that can't be read, a game of more than five nights, a best of other than five, or a best without `game=`. It changes nothing saved. The pond opens as this browser had it, at its plain address, and the page says "That link's game can't be read." A link to an unknown pond opens another, and its game is ignored.

## Going back to a night

- **Opening it.** Press a played night in the logbook, or its key from 1 to 5, even after the verdict or during a playback, which ends. The pond shows that night's ice and the stones as the earlier mornings left them, and the aim becomes its wind. "Leave it" or Escape brings back the verdict, or the next unplayed night with the aim that it had.
- **Its clock** runs from 7:00 to 12:00 in six-minute steps. After 7:00 it shows the morning that was played, held still, whatever is being aimed. Changing the aim returns it to 7:00.
- **Changing it.** "Let it blow" replaces that night's wind, and saves the game at once. The later nights keep their winds, and their mornings play in turn.
- **On an open night,** a hint is what it would be with only the earlier nights played, and "Take back" is disabled. A hint that faults a night has a button that opens it.
- **An open night isn't saved.** A reload, another pond, or another tab's change to this game closes it.
- **The best match.** Each pond, and each challenge, keeps the winds of its best score, and a tie keeps the earlier ones. "Back to my best" restores them, and offers an Undo. It's there whenever they differ from the game's, except during a playback or on an open night.
- **A best that was saved without winds** keeps its score. It takes the winds of the first finished game that equals or beats it, counting the one already saved. Saved winds that don't make their score count as none.
- **The offer to undo** outlasts opening a night or watching again, and goes with the next change to the game. It never runs out while its tab is hidden, and its ten seconds start afresh when the tab is shown.

## Saving

- **Each pond is saved by itself,** so changes to different ponds are all kept, however close together they come.
- **If a save fails,** the page says "Your changes couldn't be saved on this device.", and the tab keeps the change while it's open. Once there's room, its next move on any pond saves all that it couldn't save before, and the warning goes.
- **What older versions saved** is still read, and is never changed. If a tab that still runs one plays a pond, that game takes the place of this version's, and the higher best stays.

## What the page shows

- **Red stretches.** After the verdict, each sketched stone whose trail left the sketch shows red where it did, however short the stretch, with "Trace" on or off. Where a stone lies on a stretch, the red shows through it, behind its letter.
- **Small windows.** From 320 × 256 up, the pond is at least 200 pixels wide, no controls overlap, and the page never scrolls sideways. Under 560 pixels wide, the controls go under the pond. If the window is short too, they're a scroll away, and the pond doesn't stay in view with an open night's clock.

## Its limits

The owner has settled that these stay as they are.

- **Ice can miss a stone that it only brushes.** A sheet looks for stones between its steps, so a corner can pass over one and leave it. That happens in about 1 morning in 640, as to Cora on pond 2 with a first wind of SSE 4.
- **A night of a sketch can be blank.** About 1 wild or daily pond in 180 has a night that moves none of the sketched stones, such as the fifth of wild-294. It can still be matched, but nothing tells the player that the night is blank.
- **The forecast doesn't allow for grounding.** Its red "too much at 11:06" assumes that the sheet is still moving then. With random winds about 1 in 4 such splits doesn't come as forecast, as for Ida on pond 5 with a first wind of N 3.
- **A wind that's taken back is forgotten,** once the aim moves on. To change a night and keep the later winds, open it.
- **If two tabs change one pond at once, or while saving fails, either change may stand.**
- **"Ponds" doesn't list every saved game.** A wild pond, a challenge or an earlier day's pond keeps its game, but only its address leads back to it.

These were found in review, and the owner hasn't asked for them to be fixed.

- **A graphics restart blanks the sketch and blackens the ground,** as after a driver's reset. A reload brings them back, and no game is lost.
- **High contrast shows three stars for any score,** in the verdict and in "Ponds". Its dark themes also dim the sketch.
- **A killed browser can lose its latest moves.** The page saves each at once, but the browser may take a minute to put it on disk.
- **One unreadable value in an older version's save hides every game in it,** with no notice. In what this version saves, it hides only its own pond's, and the next move there saves over it.
- **A tab that runs an older version can drop a best's winds.** A move in the first version keeps every best score, but drops the winds of those that this version hasn't saved since. An older version's tab doesn't see this version's moves, either.
- **A link that's cut short between winds is taken as whole.** It brings the nights that are left, with the usual Undo.
- **Going to another pond ends the offer to undo,** even if you come straight back.
- **The offer to undo can cover the turning buttons** on a phone that's held sideways, so a tap that's meant for one can press Undo.

## The rules that it keeps

These are proved for every pond, wind and layout of stones. A tick is one step of a morning, which is six minutes on its clock. The proofs cover the game's rules, and not the browser's storage or what the page draws. The limits above include ways to lose a game or a best score there.

- **A season is made of ticks, and nothing else.** Each morning begins with its own night's ice and with the stones as they were left, and is exactly 50 ticks on that pond. So the rules below hold for whole games. The same winds always give the same season, and the playback runs those same ticks.
- **A stone moves only while ice is pushing it.** In each tick, a stone that's held by a floating sheet takes the same step as that sheet, and every other stone stays where it is. A held stone is always inside its sheet, or within 10 cm of its edge both east to west and north to south. A loose stone is caught just when it's inside a floating sheet as a tick begins. It stays with that sheet or a piece of it, and is let go only when that splits.
- **Ice only drifts, splits and grounds.** A floating sheet's step is 8 cm for each unit of force, to within a millimeter each way, and only a split changes its shape or its veer. It grounds just when its next step would touch land, and then never moves again.
- **A trail is continuous.** It ends under its stone, and each point is within half a meter of the last, both east to west and north to south. A new night only adds to it, and a take-back removes only the last night.
- **A sheet splits at the stone where the load most exceeds its strength.** The crack runs through that stone, which is let go. Each of the sheet's other stones goes with the piece on its own side, or is let go too if that piece isn't within 10 cm of it. The other sheets are untouched.
- **Ice never drags a stone whose load is over its strength.** Each tick takes away a hundredth of the strength that it had at dawn, and what's left is rounded up. Every morning comes to an end.
- **Each stone is held by at most one sheet.** A stone has room for only one holder, which is always a sheet that exists. A sheet never catches a stone that another holds.
- **The score is 100% just when each sketched stone's trail and its own line stay within 1.5 m of each other,** measured between the ends of their steps. The winds that made a sketch always score 100%.
- **Changing a night alters no earlier morning and no other wind.** The result is the very season that its winds make when blown in order from night 1.
- **The clock shows only moments that really happened.** After 7:00 it gives the played morning at that tick, whatever the aim. At 7:00 it gives the ice and the stones as that morning found them. Moving it leaves the aim alone.
- **Recording a game never lowers a best score, and the winds kept with a best make that score.** A finished game becomes the best just when there's none yet, when it scores higher, or when it ties a best that has no winds. Winds that come from a save are checked by playing them, before they're offered.
- **Taking in a link never lowers a best score, and alters no other pond's part of the save.** The link's best takes the place of this browser's just when it scores at least as much, and its score comes from playing its winds. Once a link's winds have been read, it's accepted just when it has a game of at most five nights, and its best, if it has one, has five.
- **What a tab stores for a pond opens as that tab has it, and lowers no best that's stored.** A change that had to wait for room doesn't undo other winds that another tab has saved for that pond meanwhile. What an older version saved for a pond is taken as it is, until this version changes that pond.

Those last three rules are proved of how a best is chosen, and of what one tab makes of the saves that it has read. The compiler checks that just one function writes to storage. It's only tested that every finished game and link is put to those rules, that a tab reads a pond's save again before it writes it, and that what they choose is stored under that pond's key alone. So is writing winds as text and reading them back, for both saves and links, including which text counts as unreadable.

The proofs stop at some geometry that's only tested:

- **Whether a sheet touches land.** The claims take `Pond.grounds` at its word, and tests compare it with other measures on boxes and triangles. It looks at where each step ends, and not along the way. That a moving stone stays in the water is tested on generated ponds.
- **The shapes of the pieces after a split.** The claims say which line a sheet is cut along. Tests sample real sheets to see that the pieces are all of the sheet but the crack.
- **What "inside" and "within 10 cm" mean.** The code is proved to agree with their definitions in outline.stet, such as that a ray from a point inside crosses the edge an odd number of times. Those definitions, and the table of compass points, are tested on known shapes and against trigonometry.

These are only tested too:

- **That saved games and links keep their meaning.** site/src/rules/pins.tests has fingerprints, to the millimeter, of the eight ponds and their sketches, of some wild, daily and challenge ponds, and of the trails that each of the 96 winds leaves on two ponds. A change that alters only rare games could get past them. A page test opens a game as the first version saved it.
- **That the page hands the rules the right things.** Three `tested claim`s in game.stet are checked after each event of the page tests: the player is on the sketch's pond, the playback is of one of the player's own winds, and an open night is one that was played, with no playback running.
- **That opening a night or moving its clock leaves the game and its save alone,** and that an old best takes the winds of the game that was saved with it. Tests also compare drawn moves in two tabs with a plain list of winds.
- **That a link gives the same game wherever it's opened.** The same winds on the same pond are proved to give the same trails and score, but it's only tested that an address brings back that pond and those winds. So are the Undo, the plain address, and that making a link or opening a damaged one leaves the save alone. Tests also send drawn games back and forth between two browsers, and compare them with a plain model.
- **That a link never replaces played nights while its tab is hidden.** Tests open drawn links in hidden tabs while the game goes on in another, and hide each kind of offer to undo.
- **That no tab's change to one pond undoes another tab's change to a different one.** Tests give three tabs a copy of the storage each, as a browser does, and land their drawn moves in any order.
- **That the page doesn't lose a game.** Tests play one pond in two tabs, press each button of a finished game, damage the storage, and fill and free it between drawn moves.
- **That the red can be seen, and hides no letter.** Tests sample the pond's pixels after drawn near misses, in large and small windows.
- **That the page fits its window.** Tests measure it in drawn sizes at each moment of a game, with and without a touch screen. They leave out notices, which float over it.
- Which stones are sketched, scores below 100%, that a playback runs to its end, which night a hint faults, forecasts, the log of groundings, how ponds are made, and all that the page draws and says. The page tests read back its figures, and sample pixels of both canvases. Tests count a morning's sounds and see that a hidden tab makes none, but nobody has listened to them.

Apart from those checks on a saved best's winds and on a link's, none of these rules depends on a check at run time. Sums and indexes that aren't proved safe are checked as the page runs. If such a check failed, the move would stop with an error, and it isn't proved that this can't happen.

## What the brief left open

- A wind blows *toward* one of 16 points of the compass, with a force from 1 to 6. Free ice drifts 4 m for each unit of force.
- The load at a stone is its weight times the force. A night's sheets all have the same strength, which the sun halves by noon. A load that only equals the strength doesn't split the ice, and a tie goes to the stone whose name comes first.
- A crack runs through the stone, the way that its sheet was going. It's 4 cm wide, so a stone that lies in it can be just outside the piece that pushes it. Each piece veers one point to its own side, and never more than two from the wind.
- Thin sheets ride over one another, so only land stops them. Stones are points that don't collide, though they're drawn far larger than life and can overlap.
- Each night's ice is settled in advance, wherever the stones are.
- Each pond has one game. If it's open in two tabs, a move in either shows in both.

## The code

- site/src/rules/ has no vars or views. morning.stet is the heart of it, and has most of the claims. laws.stet defines their terms, season.stet carries them over to whole games, best.stet says which game is the best, game_link.stet reads a link's game, and saves.stet says which of a pond's saves stands. It's all in whole millimeters, so a link draws the same trails on any device. Saved games and links hold only winds, so a change to the rules or to how ponds are made would change what they mean.
- site/src/paint/ draws on the canvases.
- site/src/game.stet has the state, progress.stet keeps it in the browser, and the other files there are the page's parts.

The page uses Stet's look, icons, dialogs, toasts and shortcuts. It leaves out these parts:

- extra/data_table, since the marks are a row of badges with nothing to sort or filter.
- extra/zoomable and extra/gestures, since the whole pond is always in view, and a drag aims the wind.
- extra/undo, since a season is already a list of its mornings, and taking one back removes the last.
- widgets/range_slider, which has two thumbs. The clock has one, so it's the browser's own slider.
- Tooltips, since the forecast and the help put the same facts where a finger can reach them.
