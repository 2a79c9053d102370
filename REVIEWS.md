# Reviews

## 2027-01-09, of commit 4f57fac

Four bugs, all seen in the page that `stet build` makes, in headless Chromium with real tabs and a real clock. A save below is the text under `sailing-stones` in local storage.

### Bugs, worst first

**1. A link that opens in a background tab replaces a game, and its Undo is gone before anyone can see it.**

- Input: have ESE 4, SW 4, SSE 3 and WSW 3 on pond 5, which is the save `{"ponds":{"5":{"winds":"1h1m1317"}}}`. On another page, middle-click a link to `?pond=5&game=1g`. Go to the new tab 12 seconds later.
- Right: the player sees "Your game has been carried over.", and has ten seconds to undo it. The ticket and the README promise that whenever a link replaces played nights, and it's their only way back.
- Seen: the tab shows E 4 alone, with no notice and no Undo. The save is `{"ponds":{"5":{"winds":"1g"}}}`, so the four nights are gone for good. A tab that was already showing the pond takes the link's game too, and says nothing.

**2. When links to different ponds open together, only one game is kept.**

- Input: with the save `{"ponds":{"5":{"winds":"1h"},"1":{"winds":"24"}}}`, open `?pond=5&game=1h1m13172g&best=1h1m13172g` and `?pond=1&game=241b171b26&best=241b171b26` in two new tabs at once. A player who carries several ponds could do that with a browser's "Open all".
- Right: pond 5 has its 100%, and pond 1 its 85%. Each link is "saved at once", and "opening one changes no other pond".
- Seen: one pond has its link's game. The other has its old night and no best, as in `{"ponds":{"1":{"winds":"24"},"5":{"winds":"1h1m13172g","best":100,"best_winds":"1h1m13172g"}}}`. Its tab shows night 2 at the plain address, with no notice. That happened in 15 of 15 tries with the links opened up to 100 ms apart, and in none of 15 from 200 ms up.
- Also: with no save for those ponds, open `&game=1h1613` for ponds 3, 4 and 5 at once. All three tabs show night 4, as if it had worked, but the save has only one of the games (8 of 8 tries).

**3. After one failed save, a tab can stop saving until it's reloaded, though there's room again.**

- Input: have ESE 4 on pond 5. Fill the site's storage, play SW 4, and dismiss "Your changes couldn't be saved on this device." Free the storage. In a second tab, play a night on pond 2, which is saved. Back in the first, play SSE 3, WSW 3 and S 6, for 100%, and reload.
- Right: the 100% game and best are there, as they are if the second tab's move is left out. Storage works again, and a best score must never fall.
- Seen: it's night 2 with ESE 4 alone, and there's no best. No new warning showed. In a like run, that tab's move on the next pond wasn't saved either.

**4. After the browser's graphics restart, the sketch is blank and the mud is black.**

- Input: open `?pond=5&game=1h16` with canvases drawn by the GPU, and restart Chromium's GPU process, as a driver reset does. I used the DevTools command `Browser.crashGpuProcess`, with SwiftShader. Then play a night.
- Right: both pictures come back, since the browser restores both canvases. The sketch is what the player has to match.
- Seen: the notebook's page is empty, and the ground around the pond is solid black. Both are still so after the next night. No game is lost.

### For the owner to decide

I tried each of these. They look deliberate, or the README names them, but they could hurt a player.

- **A link never lowers a best, and Undo keeps a higher one that it brought.** The ticket says otherwise, and the last session chose your earlier rule over it. So with 83% on pond 5, open a friend's `?pond=5&game=1h1m13172g&best=1h1m13172g` and press Undo: the pond keeps a best of 100% and the friend's winds for good. If the pond had been started over, there's no notice, and the player's own 83% winds are gone.
- **A link that ties a best can replace its winds with no Undo,** when no nights are replaced. With 85% by `241b171b26` on pond 1, started over, `?pond=1&game=24&best=241b171b2n` does so without a word.
- **One bad value hides every game.** With `"best":101` for pond 4, pond 5's 100% is gone too, with no notice, and the next move starts a new save. The old text is kept under `sailing-stones.unread`, which the page never offers.
- **A move in a tab that still runs the first version drops the winds of other ponds' bests too.** One on pond 2 left pond 5 with 86% and no way back to it.
- **A link that's cut short between winds is taken as whole.** Even `?pond=5&game` clears the pond's nights, with the usual Undo.

### What I tried that held

- The ticket's seven cases, and links with capitals, repeated or empty values, trailing punctuation, 3,000 winds, odd pond names and the extreme dates.
- Back and Forward through the browser's page cache, a frozen tab, cleared storage, full storage in one tab, and the site in a subfolder.
- Double clicks and taps on the game's buttons at seven window sizes, keys while a dialog is open, and a drag that ends off the pond.
- 6,400 random games on the eight ponds and 800 wild ones. None panicked or left a stone on land, no hint faulted the ranger's own wind, and every sketch could be matched.
- In 80 more games, each step of each stone against the rules for pushing and loads. Their links gave the same marks and scores in Chromium as the rules gave in a test.

I didn't try sound, a real phone or another browser, or the limits that the owner has settled.

## 2027-01-09, a second review, of commit 29ed457

The code is the same, so the four bugs above still stand, and they're worse than these. I looked mostly at what the page shows, and at browsers that are set up differently. Three more bugs, all seen in the page that `stet build` makes, in headless Chromium. None loses a game.

### Bugs, worst first

**5. The verdict points to red stretches when there's no red to be seen.**

- Input: on pond 7, play ENE 4, ESE 3, NE 5, SE 4 and ENE 3, or open `?pond=7&game=1f111u1i0z`. That's the ranger's game with the last wind one unit too weak.
- Right: the pond shows in red where Karen left the sketch, or the verdict doesn't send the player to look for it. It's their guide to what cost the third star.
- Seen: "99% match" and "Close. The red stretches are off the sketch." With "Trace" off, there's no red on the pond at all. With it on, the only reddish line is Karen's dashed one from the sketch, which runs along the part that she matched.
- Also: `?pond=2&game=1g272c0h04` (96%), `?pond=4&game=1k16180q07` (95%) and `?pond=8&game=13111c1x1e` (99%). On the eight ponds, 968 games are one wind from the ranger's and earn two stars. At least 41 of them give that remark with no pixel of the red, in a window of 1280 × 800, and 44 at a phone's 390 × 844. They're on every pond but the first.

**6. In a small window that's wider than it's tall, the pond shrinks to a thumbnail or to nothing.**

- Input: open `?pond=5` in a window of 412 × 400 or 360 × 350, about what a phone's split screen leaves. Or use 320 × 256, which is a window of 1280 × 1024 zoomed to 400%. I set the sizes through DevTools.
- Right: a pond that can be seen and aimed on, even if the page has to scroll. At 412 × 430 it's 216 pixels wide.
- Seen: at 412 × 400 the pond is 76 pixels wide, and "Drag on the pond to aim tonight's wind" covers most of it. At 360 × 350 it's 24 pixels wide, and the logbook overlaps the dial and "Let it blow". At 320 × 256 there's no pond. The test "a window of any shape shows the whole pond and that button together" skips these sizes.

**7. With high contrast on, every score shows three stars.**

- Input: turn on forced colors, as a Windows contrast theme does, and open `?pond=5&game=1g1m13182g`. I used DevTools' emulation, both dark and light.
- Right: 32% shows no stars, since the help gives the first at 55% and three only at 100%.
- Seen: "32% match" with three solid, bright stars. In "Ponds", a two-star best has three alike too. In the dark theme the sketch's shore, north arrow and 12 m scale are also nearly black on black.

### For the owner to decide

- **A browser that's killed loses moves that looked saved.** On pond 5 I played E 2 five times, watching each morning, and killed Chromium 3 seconds after the last. On restart it had night 1 alone, and no best. Killed 70 seconds after, it had everything. `stet doc -v storage` says that a killed browser can undo a minute of saves, but the README says that a change or a link is saved "at once".
- **On a phone that's held sideways, Undo lies over "Turn right".** At 740 × 360, with ESE 4 on pond 5, open `?pond=5&game=1h1m13` and tap where that button is. The link is undone, with no notice. The offer covers both turning buttons while it lasts, after "Start over" too.
- **Going to another pond ends the offer to undo.** With four nights on pond 5, open `?pond=5&game=1g`, pick pond 2 and press Back, all within the ten seconds. There's no Undo, and the four nights are gone. The README says only that the offer goes with the next change to the game.

### What I tried that held

- 25,000 more wild ponds, and every daily pond from 2027 to 2036, made by the rules in a native build. None panicked, had a night without ice, or sketched a stone on land.
- Every game that's one wind from the ranger's, on the eight ponds. None panicked.
- About 2,100 random steps in Chromium against a plain model, mixing keys, changed nights, links, Undo, "Back to my best", Back and Forward on six ponds. The logbook, the address and the save always agreed with it.
- Sound, measured at the output through a whole replay, after 41 presses of its button. It doesn't clip, and it stops when the mornings do. I didn't listen to it.
- Plain HTTP, storage that the browser blocks, and today's pond in Thai, Persian, Arabic and German locales, from UTC−11 to UTC+14.
- Caps Lock, the number pad, a held Enter, a long press, a dialog that opens during a drag, and links with a fragment, tracking parameters or bad escapes.
- With the processor slowed six times, pond 8 opens in 1.3 seconds, and a hint takes 0.3. The heap stayed near 13 MB over three idle minutes.

I didn't try a real phone, a screen reader or another browser.
