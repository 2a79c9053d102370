# The Sailing Stones

The Sailing Stones is a puzzle in a web page. On some dry lake beds, thin ice driven by a light wind shoves stones across the mud. A ranger has sketched the trails of five such mornings, and you have five nights to find the winds that make the same ones.

Each night you aim one wind. At sunrise the ice drifts, pushing its stones, running aground and splitting around boulders. After the fifth morning the pond dries, and your trails are scored against the sketch.

There are eight ponds that add one idea at a time, a pond of the day, and wild ponds made from a random seed. Your games are kept in the browser, so there's no account or server.

## Play a pond

You need Stet and Node 22.15 or later. Stet's pages are experimental, and this one has been tried only in Chromium. Start it from this folder:

    stet run

Open <http://127.0.0.1:8080/?pond=1>, which is the pond "First Frost". You can aim by dragging on the pond, or with the dial and its buttons, but this game uses the keyboard. Left and Right turn the wind, and Up and Down change its force. It begins toward the east with a force of 2.

For each night, press these keys, then press B to let it blow, and watch until the morning is over.

| Night | Keys | The wind is then |
|-|-|-|
| 1 | Left 8 times, Up 3 times | W 5 |
| 2 | Right 3 times, Down 2 times | NNW 3 |
| 3 | Left 4 times | WSW 3 |
| 4 | Right 4 times | NNW 3 |
| 5 | Left 3 times, Up 2 times | W 5 |

The verdict is "99% match", with two stars. Press H for a hint, and the ranger says "Night 5 went differently. I'd go back to it." Press 5 to open that night, Up to make its wind W 6, and B. After that morning the verdict is "100% match", with three stars.

"Next pond" goes on from there, and "How to play" lists all the keys.

## What is proved

These rules are proved for every pond, wind and layout of stones. A tick is one step of a morning, which is six minutes on its clock. The proofs don't cover the browser's storage or what the page draws, and [the limits](#its-limits) include ways to lose a game or a best score there.

- **A season is made of ticks, and nothing else.** Each morning begins with its own night's ice and with the stones as they were left, and is exactly 50 ticks on that pond. So the rules below hold for whole games. The same winds always give the same season, and the playback runs those same ticks.
- **A stone moves only while ice is pushing it.** In each tick, a stone that's held by a floating sheet takes the same step as that sheet, and every other stone stays where it is. A held stone is always inside its sheet, or within 10 cm of its edge both east to west and north to south. A loose stone is caught just when it's inside a floating sheet as a tick begins. It stays with that sheet or a piece of it, and is let go only when that splits.
- **Each stone is held by at most one sheet.** Its holder is always a sheet that exists, and a sheet never catches a stone that another holds.
- **Ice only drifts, splits and grounds.** A floating sheet's step is 8 cm for each unit of force, to within a millimeter each way, and only a split changes its shape or its veer. It grounds just when its next step would touch land, and then never moves again.
- **A sheet splits at the stone where the load most exceeds its strength.** The crack runs through that stone, which is let go. Each of the sheet's other stones goes with the piece on its own side, or is let go too if that piece isn't within 10 cm of it. The other sheets are untouched.
- **Ice never drags a stone whose load is over its strength.** Each tick takes away a hundredth of the strength that it had at dawn, and what's left is rounded up. Every morning comes to an end.
- **A trail is continuous.** It ends under its stone, and each point is within half a meter of the last, both east to west and north to south. A new night only adds to it, and a take-back removes only the last night.
- **The score is 100% just when each sketched stone's trail and its own line stay within 1.5 m of each other,** measured between the ends of their steps. The winds that made a sketch always score 100%.
- **Changing a night alters no earlier morning and no other wind.** The result is the very season that its winds make when blown in order from night 1.
- **The clock shows only moments that really happened.** After 7:00 it gives the played morning at that tick, whatever the aim. At 7:00 it gives the ice and the stones as that morning found them. Moving it leaves the aim alone.

Three more are proved of how a best is chosen, and of what one tab makes of the links and saves that it has read.

- **No game or link lowers a best score, and the winds kept with a best make that score.** A finished game becomes the best just when there's none yet, when it scores higher, or when it ties a best that has no winds. A link's best does so just when it scores at least as much. Winds from a save or a link are played to find their score, so that part is checked on every call.
- **A link is accepted just when** the winds that were read from it are a game of at most five nights, and a best of five if it has one. Recording its game, or any other, alters no other pond's save.
- **What a tab stores for a pond opens as that tab has it, and lowers no best that's stored.** A change that had to wait for room doesn't undo other winds that another tab has saved for that pond meanwhile. What an older version saved for a pond is taken as it is, until this version changes that pond.

No other rule here depends on a check at run time. But sums and indexes that aren't proved safe are checked as the page runs. If such a check failed, the move would stop with an error, and it isn't proved that this can't happen.

## What is only tested

- **The geometry under the proofs is tested.** The claims take `Pond.grounds` at its word on whether a sheet touches land, and it looks only at where each step ends. Tests compare it with other measures, and see that a moving stone stays in the water on generated ponds. They sample real splits to see that the pieces are all of the sheet but the crack. The code is proved to agree with the definitions of "inside" and "within 10 cm", but those and the table of compass points are only tested, on known shapes and against trigonometry.
- **The page is tested to hand the rules the right things.** After each event of the page tests, three `tested claim`s check that the player is on the sketch's pond, that the playback is of the player's own wind, and that an open night is a played one with no playback running. It's also only tested that every finished game and link counts toward the best, that an old best takes the winds of the game that was saved with it, and that opening a night or moving its clock leaves the game and its save alone.
- **Saving is tested not to lose a game.** The compiler checks that just one function writes to storage. It's only tested that a tab reads a pond's save again before writing it, and writes under that pond's key alone. Tests compare drawn moves in several tabs with a plain model, land simultaneous moves in any order, press each button of a finished game, and damage, fill and free the storage.
- **A link is tested to give the same game wherever it's opened.** Tests send drawn games between two browsers, and open links in hidden tabs. They also cover Undo, the plain address, writing winds as text and reading them back, which text is unreadable, and that making a link or opening a damaged one leaves the save alone.
- **Saved games and links are tested to keep their meaning.** rules/pins.tests has fingerprints, to the millimeter, of the eight ponds and their sketches, of some wild, daily and challenge ponds, and of each wind's trails on two ponds. A change that alters only rare games could get past them. older_saves.tests opens what older versions saved.
- **All that the page draws, says and sounds is only tested.** Tests read back its figures, play the game above, and sample pixels of both canvases, as for the red and the letters over it. They measure its layout in drawn window sizes, with and without a touch screen, but leave out the notices that float over it. They count a morning's sounds and see that a hidden tab makes none, but nobody has listened to them.
- **So is the rest of the game.** That includes how ponds are made, which stones are sketched, scores below 100%, which night a hint faults, forecasts, the log of groundings, and that a playback runs to its end.

## The other rules

### Wind and ice

- A wind blows *toward* one of 16 points of the compass, with a force from 1 to 6. Free ice drifts 4 m for each unit of force.
- Each night's ice is settled in advance, wherever the stones are. Its sheets all have the same strength, which the sun halves by noon.
- The load at a stone is its weight times the force. A load that only equals the strength doesn't split the ice, and a tie goes to the stone whose name comes first.
- A crack runs the way that its sheet was going. It's 4 cm wide, so a stone that lies in it can be just outside the piece that pushes it. Each piece veers one point to its own side, and never more than two from the wind.
- Thin sheets ride over one another, so only land stops them. Stones are points that don't collide, though they're drawn far larger than life and can overlap.

### Going back

It costs nothing to ask for a hint, take back the last night or open any played one. "Start over" is only in the verdict, so a shorter game is cleared by "Take back".

- **To open a night,** press it in the logbook or press its key from 1 to 5, even after the verdict or during a playback, which ends. The pond shows that night's ice and the stones as the earlier mornings left them, and the aim becomes its wind. A hint that faults a night has a button that opens it.
- **Its clock** runs from 7:00 to 12:00 in six-minute steps, and holds the morning still. Changing the aim returns it to 7:00.
- **While it's open,** a hint goes by the earlier nights alone, and "Take back" is disabled.
- **"Let it blow" replaces its wind,** and saves the game at once. The later nights keep their winds, and the mornings play in turn from there.
- **"Leave it" or Escape closes it,** and brings back the verdict, or the next unplayed night with the aim that it had. An open night isn't saved, so a reload, another pond or another tab's change to this game closes it too.

### The best match

Each pond and each challenge keeps its best score, which never falls, and the winds that made it. Every finished game counts, whether it's played here or comes in a link, and so does a link's best. On a tie the earlier winds stay, except that a link's best replaces them. Saved winds that don't make their score count as none.

"Back to my best" restores those winds. It's there whenever they differ from the game's, except during a playback or on an open night.

### Undo

"Start over" and "Back to my best" offer an Undo for ten seconds. So does a link that replaces played nights with any other game, even one that only adds nights, and it says "Your game has been carried over." Undo brings back the game, and the winds of a best that the link only tied. A higher best that the link brought stays.

The offer outlasts opening a night or watching again. It goes with the next change to the game, or with a visit to another pond, even if you come straight back. It never runs out while its tab is hidden, and its ten seconds start afresh when the tab is shown.

### Links

- **"Challenge a friend"** gives a link whose sketch is your own trails.
- **"Link to this game",** in "Ponds", carries a game to another device. It copies and shows the pond's address, then `&game=` and the played winds, then `&best=` and the best match's winds, if it has any. Winds are written as in a save, and making a link changes nothing.
- **Opening that link** gives the pond its nights in place of this browser's, and changes no other pond. Nothing plays back. It's saved at once, and the address becomes the pond's plain one, so a reload or Back doesn't bring the link in again.
- **In a hidden tab,** a link that would offer Undo changes nothing until the tab is first shown, and then meets the game as it stands. If the tab is closed unseen, the game stays. Other links are saved at once there too.
- **A link is damaged** if it has winds that can't be read, a game of more than five nights, a best of other than five, or a best without `game=`. It changes nothing saved. The pond opens as this browser had it, at its plain address, and the page says "That link's game can't be read." A link to an unknown pond opens another, and its game is ignored.

### Saving

- **Each pond has one game, which is saved by itself.** If it's open in two tabs, a move in either shows in both. Changes to different ponds are all kept, however close together they come.
- **If a save fails,** the page says "Your changes couldn't be saved on this device.", and the tab keeps the change while it's open. Once there's room, its next move on any pond saves all that it couldn't save before, and the warning goes.
- **What older versions saved** is still read, and is never changed. A best that has no winds keeps its score, and takes the winds of the first finished game that equals or beats it, counting the one that was saved with it.
- **A tab that still runs an older version** doesn't see this version's moves. If it plays a pond, that game takes the place of this version's, and the higher best stays. A move in the very first version keeps every best score, but drops the winds of those that this version hasn't saved since.

### What the page shows

- **After the verdict,** each sketched stone's trail is red wherever it left the sketch, however short the stretch, with "Trace" on or off. Where a stone lies on a stretch, the red shows through it, behind its letter.
- **In any window from 320 × 256 up,** the pond is at least 200 pixels wide, no controls overlap, and the page never scrolls sideways. Under 560 pixels wide, the controls go under the pond. If the window is short too, they're a scroll away, and the pond doesn't stay in view with an open night's clock.

## Its limits

- **Ice can miss a stone that it only brushes.** A sheet looks for stones between its steps, so a corner can pass over one and leave it. That happens in about 1 morning in 640, as to Cora on pond 2 with a first wind of SSE 4.
- **A night of a sketch can be blank.** About 1 wild or daily pond in 180 has a night that moves none of the sketched stones, such as the fifth of wild-294. It can still be matched, but nothing tells the player that the night is blank.
- **The forecast doesn't allow for grounding.** Its red "too much at 11:06" assumes that the sheet is still moving then. With random winds about 1 in 4 such splits doesn't come as forecast, as for Ida on pond 5 with a first wind of N 3.
- **A wind that's taken back is forgotten,** once the aim moves on. To change a night and keep the later winds, open it.
- **"Ponds" doesn't list every saved game.** A wild pond, a challenge or an earlier day's pond keeps its game, but only its address leads back to it.
- **If two tabs change one pond at once, or while saving fails, either change may stand.**
- **A killed browser can lose its latest moves.** The page saves each at once, but the browser may take a minute to put it on disk.
- **One unreadable value hides a save, with no notice.** In an older version's save, that hides every game in it. In this version's it hides only its own pond's, and the next move there saves over it.
- **A link that's cut short between winds is taken as whole.** It brings the nights that are left, with the usual Undo.
- **The offer to undo can cover the turning buttons** on a phone that's held sideways, so a tap that's meant for one can press Undo.
- **A graphics restart blanks the sketch and blackens the ground,** as after a driver's reset. A reload brings them back, and no game is lost.
- **High contrast shows three stars for any score,** in the verdict and in "Ponds". Its dark themes also dim the sketch.

## Working on it

    stet run --watch    # serves the page, and follows your edits
    stet test           # the page tests need Chromium
    stet prove
    stet release        # writes the site to site/dist

The code is in site/src/.

- rules/ has no vars or views. morning.stet is the heart of it, and has most of the claims. laws.stet defines their terms, season.stet carries them over to whole games, best.stet says which game is the best, game_link.stet reads a link's game, and saves.stet says which of a pond's saves stands. It's all in whole millimeters, so a link draws the same trails on any device. Saved games and links hold only winds, so a change to the rules or to how ponds are made would change what they mean.
- game.stet has the state, with a part in game/ for each subject, and progress.stet keeps it in the browser. paint/ draws on the canvases, and the other .stet files are the page's parts.
- Each .tests file has one subject, and pages.tests has the steps that the page tests share.

The page uses Stet's look, icons, dialogs, toasts and shortcuts, and leaves out its other parts. The marks are a row of badges, with nothing for extra/data_table to sort or filter. The whole pond is always in view and a drag aims the wind, which rules out extra/zoomable and extra/gestures. A season is already a list of its mornings, so taking one back needs no extra/undo. The clock has one thumb and widgets/range_slider has two, so it's the browser's own slider. The forecast and the help put what tooltips would say where a finger can reach it.
