# Reviews

## 2027-01-09, of commit 4f57fac

Four bugs, all seen in the page that `stet build` makes, in headless Chromium with real tabs and a real clock. A save below is the text under `sailing-stones` in local storage.

### Bugs, worst first

**1. A link that opens in a background tab replaces a game, and its Undo is gone before anyone can see it.**

- Input: have ESE 4, SW 4, SSE 3 and WSW 3 on pond 5, which is the save `{"ponds":{"5":{"winds":"1h1m1317"}}}`. On another page, middle-click a link to `?pond=5&game=1g`. Go to the new tab 12 seconds later.
- Right: the player sees "Your game has been carried over.", and has ten seconds to undo it. The ticket and the README promise that whenever a link replaces played nights, and it's their only way back.
- Seen: the tab shows E 4 alone, with no notice and no Undo. The save is `{"ponds":{"5":{"winds":"1g"}}}`, so the four nights are gone for good. A tab that was already showing the pond takes the link's game too, and says nothing.

**2. When links to different ponds open together, only one game is kept.**

- Input: with the save `{"ponds":{"5":{"winds":"1h"},"1":{"winds":"24"}}}`, open `?pond=5&game=1h1m13172g&best=1h1m13172g` and `?pond=1&game=241b171b26&best=241b171b26` in two new tabs at once. A player who carries several ponds could do that with a browser's "Open all".
- Right: pond 5 has its 100%, and pond 1 its 85%. Each link is "saved at once", and "opening one changes no other pond".
- Seen: one pond has its link's game. The other has its old night and no best, as in `{"ponds":{"1":{"winds":"24"},"5":{"winds":"1h1m13172g","best":100,"best_winds":"1h1m13172g"}}}`. Its tab shows night 2 at the plain address, with no notice. That happened in 15 of 15 tries with the links opened up to 100 ms apart, and in none of 15 from 200 ms up.
- Also: with no save for those ponds, open `&game=1h1613` for ponds 3, 4 and 5 at once. All three tabs show night 4, as if it had worked, but the save has only one of the games (8 of 8 tries).

**3. After one failed save, a tab can stop saving until it's reloaded, though there's room again.**

- Input: have ESE 4 on pond 5. Fill the site's storage, play SW 4, and dismiss "Your changes couldn't be saved on this device." Free the storage. In a second tab, play a night on pond 2, which is saved. Back in the first, play SSE 3, WSW 3 and S 6, for 100%, and reload.
- Right: the 100% game and best are there, as they are if the second tab's move is left out. Storage works again, and a best score must never fall.
- Seen: it's night 2 with ESE 4 alone, and there's no best. No new warning showed. In a like run, that tab's move on the next pond wasn't saved either.

**4. After the browser's graphics restart, the sketch is blank and the mud is black.**

- Input: open `?pond=5&game=1h16` with canvases drawn by the GPU, and restart Chromium's GPU process, as a driver reset does. I used the DevTools command `Browser.crashGpuProcess`, with SwiftShader. Then play a night.
- Right: both pictures come back, since the browser restores both canvases. The sketch is what the player has to match.
- Seen: the notebook's page is empty, and the ground around the pond is solid black. Both are still so after the next night. No game is lost.

### For the owner to decide

I tried each of these. They look deliberate, or the README names them, but they could hurt a player.

- **A link never lowers a best, and Undo keeps a higher one that it brought.** The ticket says otherwise, and the last session chose your earlier rule over it. So with 83% on pond 5, open a friend's `?pond=5&game=1h1m13172g&best=1h1m13172g` and press Undo: the pond keeps a best of 100% and the friend's winds for good. If the pond had been started over, there's no notice, and the player's own 83% winds are gone.
- **A link that ties a best can replace its winds with no Undo,** when no nights are replaced. With 85% by `241b171b26` on pond 1, started over, `?pond=1&game=24&best=241b171b2n` does so without a word.
- **One bad value hides every game.** With `"best":101` for pond 4, pond 5's 100% is gone too, with no notice, and the next move starts a new save. The old text is kept under `sailing-stones.unread`, which the page never offers.
- **A move in a tab that still runs the first version drops the winds of other ponds' bests too.** One on pond 2 left pond 5 with 86% and no way back to it.
- **A link that's cut short between winds is taken as whole.** Even `?pond=5&game` clears the pond's nights, with the usual Undo.

### What I tried that held

- The ticket's seven cases, and links with capitals, repeated or empty values, trailing punctuation, 3,000 winds, odd pond names and the extreme dates.
- Back and Forward through the browser's page cache, a frozen tab, cleared storage, full storage in one tab, and the site in a subfolder.
- Double clicks and taps on the game's buttons at seven window sizes, keys while a dialog is open, and a drag that ends off the pond.
- 6,400 random games on the eight ponds and 800 wild ones. None panicked or left a stone on land, no hint faulted the ranger's own wind, and every sketch could be matched.
- In 80 more games, each step of each stone against the rules for pushing and loads. Their links gave the same marks and scores in Chromium as the rules gave in a test.

I didn't try sound, a real phone or another browser, or the limits that the owner has settled.
