# Reviews

## 2027-01-09, of b6bad07

Two bugs were seen, both in the built page in Chromium. None was found in the rules of play, the tales or "Retry only Agnes".

### Bugs

**1. The browser's Back button brings back an old telling, and the next press saves it over the newer one.**
- Input, all in one tab with nothing saved: pick The Water of Life under **Tales**. Follow a link to `?fireside=412`. Pick The Water of Life again. Agnes pockets the poisoned apple and the coin, walks on twice and drops the coin, and Bruno walks on. Press the browser's Back.
- Right answer: "Bruno at the crossroads". README.md says that a tale opens where it was left, and that "a tale that you come back to is just as you left it". Its exception is for two tabs, and there's only one here. A reload at this point does give "Bruno at the crossroads".
- What it did: it showed the tale's opening card, with "Send Agnes out". **Tales** marked the tale as half told, but picking it left the opening card on. Pressing "Send Agnes out" replaced the six saved moves with none, with no warning, and a reload gave "Agnes at the orchard".

**2. On a tablet held sideways, or in a squarish window, the cards run off the page when Pip is stopped.** This one is only a blemish.
- Input: in a window of 1024 by 768, open The Wolf and the Toll. Agnes drops the cheese and Bruno drops the coin, both at the meadow. Send Pip out, and skip to the end.
- Right answer: the ending fits the window, as the page did during Pip's walk.
- What it did: the page became 16 pixels wider than the window, and scrolled sideways. The habits' card, the ending's card and Bruno's picture were cut off, and "Retry only Agnes" and "Hint" ran right up to the edge. It's the same at 1180 by 820, 1280 by 900, 1366 by 1024 and 960 by 1000. It fits at 1280 by 800 and 1024 by 700.

### For the owner to decide

These follow the tickets or README.md, but could cost or puzzle a player.

- **A tab that was left open can wipe a telling with a press that makes no move.** Open two tabs on The Wolf and the Toll. In one, lose, retry only Agnes and walk on, and then close it. The other marks the tale as half told, but picking it only closes the list. "Send Agnes out" there erases the saved move and Bruno's remembered turn. Should picking the tale that's on open a newer telling, when there is one?
- **Nothing says when a telling can't be saved,** though the page does say so of a win. Agnes walks on, the browser's storage fills up, and play goes on to "Bruno at the wood". No message shows, and a reload gives "Agnes at the wood". Should there be a warning?
- **Plain "Send Bruno out" can also get the red "Bruno can’t…" line.** In The Wolf and the Toll, Agnes drops the cheese and Bruno breaks the crock. Retry only Agnes, who breaks the crock, and press plain "Send Bruno out". The card says "Bruno can’t knock over the crock as he did before, so choose for him from here", though he wasn't asked to. It's true, and stops nothing. Is it wanted there?

### What else was tried, and held

- All 907 tales were read off the page's cards and solved by a separate model, in about 2.5 million ways. Each has at least 50 pairs, of which one to four win, and acts on all three habits. Each Long tale has one winning pair, which needs pocketing. The fireside hints name the right stops.
- In each of the 907, a random losing telling was played through the buttons, Agnes was retried with a random turn, and Bruno was sent out as before. He finished his turn in 402 and stopped short in 505, always where the model said. Each tale was then won by a way that the model found, and every win was counted after a reload.
- Double clicks, double taps and the Enter key, through a loss, a retry and a win. Where a late press on Pause, Next or Skip would land, in some 45 sizes of window, and with the page scrolled.
- Storage that's full, freed again or blocked, with one tab and with two. Eleven damaged or odd saves, 21 odd addresses, and **Tales** with all 900 half told, which opens in 0.13 seconds.

No other browser was tried, and the music wasn't heard.
