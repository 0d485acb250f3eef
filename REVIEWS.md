# Reviews

## 2027-01-09, of b6bad07

Two bugs were seen, both in the built page in Chromium. None was found in the rules of play, the tales or "Retry only Agnes".

### Bugs

**1. The browser's Back button brings back an old telling, and the next press saves it over the newer one.**
- Input, all in one tab with nothing saved: pick The Water of Life under **Tales**. Follow a link to `?fireside=412`. Pick The Water of Life again. Agnes pockets the poisoned apple and the coin, walks on twice and drops the coin, and Bruno walks on. Press the browser's Back.
- Right answer: "Bruno at the crossroads". README.md says that a tale opens where it was left, and that "a tale that you come back to is just as you left it". Its exception is for two tabs, and there's only one here. A reload at this point does give "Bruno at the crossroads".
- What it did: it showed the tale's opening card, with "Send Agnes out". **Tales** marked the tale as half told, but picking it left the opening card on. Pressing "Send Agnes out" replaced the six saved moves with none, with no warning, and a reload gave "Agnes at the orchard".

**2. On a tablet held sideways, or in a squarish window, the cards run off the page when Pip is stopped.** This one is only a blemish.
- Input: in a window of 1024 by 768, open The Wolf and the Toll. Agnes drops the cheese and Bruno drops the coin, both at the meadow. Send Pip out, and skip to the end.
- Right answer: the ending fits the window, as the page did during Pip's walk.
- What it did: the page became 16 pixels wider than the window, and scrolled sideways. The habits' card, the ending's card and Bruno's picture were cut off, and "Retry only Agnes" and "Hint" ran right up to the edge. It's the same at 1180 by 820, 1280 by 900, 1366 by 1024 and 960 by 1000. It fits at 1280 by 800 and 1024 by 700.

### For the owner to decide

These follow the tickets or README.md, but could cost or puzzle a player.

- **A tab that was left open can wipe a telling with a press that makes no move.** Open two tabs on The Wolf and the Toll. In one, lose, retry only Agnes and walk on, and then close it. The other marks the tale as half told, but picking it only closes the list. "Send Agnes out" there erases the saved move and Bruno's remembered turn. Should picking the tale that's on open a newer telling, when there is one?
- **Nothing says when a telling can't be saved,** though the page does say so of a win. Agnes walks on, the browser's storage fills up, and play goes on to "Bruno at the wood". No message shows, and a reload gives "Agnes at the wood". Should there be a warning?
- **Plain "Send Bruno out" can also get the red "Bruno can’t…" line.** In The Wolf and the Toll, Agnes drops the cheese and Bruno breaks the crock. Retry only Agnes, who breaks the crock, and press plain "Send Bruno out". The card says "Bruno can’t knock over the crock as he did before, so choose for him from here", though he wasn't asked to. It's true, and stops nothing. Is it wanted there?

### What else was tried, and held

- All 907 tales were read off the page's cards and solved by a separate model, in about 2.5 million ways. Each has at least 50 pairs, of which one to four win, and acts on all three habits. Each Long tale has one winning pair, which needs pocketing. The fireside hints name the right stops.
- In each of the 907, a random losing telling was played through the buttons, Agnes was retried with a random turn, and Bruno was sent out as before. He finished his turn in 402 and stopped short in 505, always where the model said. Each tale was then won by a way that the model found, and every win was counted after a reload.
- Double clicks, double taps and the Enter key, through a loss, a retry and a win. Where a late press on Pause, Next or Skip would land, in some 45 sizes of window, and with the page scrolled.
- Storage that's full, freed again or blocked, with one tab and with two. Eleven damaged or odd saves, 21 odd addresses, and **Tales** with all 900 half told, which opens in 0.13 seconds.

No other browser was tried, and the music wasn't heard.

## 2027-01-09, of 265a7b3

The code is the same as above, so that review's bugs and questions still stand. This one looked elsewhere, and saw two more bugs in the built page in Chromium.

### Bugs

**1. After one prize couldn't be saved, a tab can lose all its later prizes too, with room to save them and no warning.** It's rare, since it takes storage that was full for a while, and a second tab.
- Input, with nothing saved: fill the site's local storage, and win The Wolf and the Toll. Dismiss "Your changes couldn't be saved on this device", and free the storage. In a second tab, win A Sympathetic Ear, and close that tab. In the first, press "Next tale" and win The Stepping Stone. Reload.
- Right answer: The Stepping Stone is won, since the browser had room and saved its telling. README.md says that the browser remembers which tales you've won, and that "if the browser won't save a win, the page says so". Without the second tab, the same steps save both of the first tab's prizes.
- What it did: it showed "Happily ever after" and 2/7, with no message. The reload gave 1/7, with only A Sympathetic Ear won. The Stepping Stone's telling had been saved as finished, so it has to be played again from the start. Winning The Wolf and the Toll again before the reload saved nothing either, and said nothing. Until the reload, the first tab never counted the second's prize.

**2. Without graphics acceleration, the sleeping giant is missing from the stage in most sizes of window.** His card is right, so the tale can still be solved.
- Input: in a Chromium that draws without a GPU, as `tab.screenshot` does here, make the window 1280 by 800, at one device pixel to the pixel. Pick A Sympathetic Ear, and press the meadow's card.
- Right answer: the giant lies across the road, as the card says. He's what stops Pip there.
- What it did: it drew an empty road with the loaf on it, and a white sliver where the top of his "Zzz" would be. He was missing in 17 of 24 sizes, among them 1366 by 768 and 1440 by 900, but not 1920 by 1080. It's the same at the cliff in The Water of Life, and in the five fireside scenes that were tried. He sleeps in 148 of the 900. With GPU drawing, which was emulated, he showed in all 24 sizes, so it may be Chromium's fault, and most players won't meet it.

### For the owner to decide

- **On a small phone, Pip's walk plays out of sight.** At 390 by 664, win The Wolf and the Toll, scrolling only as far as each button needs. When Pip sets out, 20 of the stage's 208 pixels are in the window, and at 844 by 390 none are. The lines of the walk can still be read. It follows from having the habits above the choices. Should "Send Pip out" bring the stage into view?
- **A double click on "Another hint" can give away the answer.** In fireside tale 412 at 1280 by 800, double-click the lower half of that button. It becomes "Just tell me" under the pointer, and takes the second click. Should it ignore that one?

### What else was tried, and held

- The words. Each of the 907 tales was played twice at random and once by its hint's answer, with Pip's walk stepped through: about 40,000 steps. Every kind of sentence that came up on a card or under the stage was read. Story always matched what had been narrated, and the stage's markup held the things and moods that the card did. Every answer won, and all 900 first hints give the right reason, by a separate model.
- The pictures of 39 fireside scenes, chosen to cover each folk in each role, and each obstacle with each fixture. They were compared with and without GPU drawing in three sizes of window, and only the sleeping giant was lost.
- Wins across the Back button, a frozen tab, a restart of the browser, and storage that's cleared during a tale. None was lost but what was cleared.
- A loss, the hints, a retry and a win with only Tab and Space. A window 320 wide, a phone held sideways, and forced colors.
- About 2,200 random clicks, with keys and resizing among them, while the tree turned and the music was on. There was no panic or error.

No other browser, real GPU or screen reader was tried. The music's notes were started, but not heard.
