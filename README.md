# The Youngest Always Wins

A puzzle in a paper theater. In fairy tales the first two siblings always fail, and here that's your job.

Walk Agnes and then Bruno down the road, as a paper tree turns to show each stop. Each of them fails once, by offending someone or by spending, breaking or dropping something, and is turned into a frog, a stone or worse. Then Pip, the youngest, sets out alone on three habits, and you watch whether the mess you left carries Pip to the prize. There are seven tales, and nine hundred fireside tales that the program made up.

Press a stop's card, or an arrow on the stage, to look along the road. **Rules** has the details, **Hint** gives two nudges and then an answer, and **Story** reads back the tale as you've told it. The browser remembers which tales you've won, and where you left each of them.

    stet run --watch    # serves it at http://127.0.0.1:8080
    stet test           # runs the tests, some of them in Chromium
    stet test --scripts # also runs those in test/, on the built site
    stet prove          # proves the claims
    stet release        # writes the site to site/dist

It's written in Stet, whose pages are experimental, and needs Node 22.15 or later to build. It has only been tried in Chromium.

## Retrying one elder

- Both unhappy endings offer "Retry only Agnes". It puts her at the first stop of the untouched road, and remembers Bruno's turn from that ending.
- Once she has failed, "Send Bruno out as before" is offered beside "Send Bruno out". It makes his remembered moves in order, pocketing included. They're moves like any others, for Story, for Undo and for winning.
- Bruno stops before the first remembered move that isn't allowed, as when Agnes has taken what he pocketed or no longer opens his way. The card says what he can't do, and you choose for him from there. No move is skipped or swapped for another, since you didn't choose that. The card may say so after plain "Send Bruno out" too.
- His turn is part of that tale's telling, so it stays remembered through Undo, a reload and a change of tale. "Tell it again", "Retry only Bruno" and a happy ending forget it, and another "Retry only Agnes" replaces it. By itself it doesn't make a tale half told.

## Fireside tales

- 1–300 are Short (three stops), 301–600 Middling (four) and 601–900 Long (five). A number gives the same tale for everyone, always.
- Each has a title, an opening, one of the seven prizes, and three different habits that are each acted on in some telling. No place or folk comes twice on a road, and only rivers have bridges.
- A pair of failures is where and how each elder fails, whatever they pocketed. Each tale allows at least 50 pairs, of which one to four win. In a Long tale exactly one wins, and only with some pocketing. Pip never reaches the prize on the untouched road, or after one elder's turn alone.
- No two share both their habits and their order of places. Within each length, every habit and place appears, all four kinds of failure appear in answers, and no sequence of kinds is the answer to over a third.
- The first hint says where and why Pip would be stopped on the untouched road. The second says where Agnes fails in the answer that follows.
- **Tales** shows how many of each length are won, and opens its lowest unwon number, or its first if all are won. It takes a typed number too, and lists the half-told ones, lowest first.
- Until the browser has won a tale of either kind, the opening card keeps its title, but explains the game as the first tale's does, naming its own prize.
- The heading marks a fireside tale that's won. "Next tale" opens the next unwon number of that length, wrapping round. With none left, it's "Choose a tale".
- While one is on, the address ends in `?fireside=412`, and otherwise names none. Opening that address opens that tale, ahead of the one last on, with the visitor's own telling.
- Anything but a whole number from 1 to 900, typed or in the address, gets a message giving the range, and changes nothing. Spaces round it and zeros before it don't matter.
- A change of tale adds nothing to the browser's history.

A good Long tale takes hundreds of drafts to find, so the search was run once. site/src/fireside/book.txt has the seed and the answer that it found for each number, and the page drafts the tale from that seed. People have these numbers in their saves and links, so a change to the book, the drafting, or the order of the places, folk, habits or prizes fails a test. `stet build slow/write_book.stet && tmp/write_book` prints the book again, in a minute or two.

## What's kept

- Each tale, fireside or not, keeps its own telling through a change of tale and a reload, with nothing to press: the moves, whose turn it is, how far Pip has walked, and any turn of Bruno's that's remembered. What was taken back stays taken back, and Undo still goes back to the start.
- A tale opens where it was left, with the tree turned to the action. Pip's walk comes back paused, and an unhappy ending comes back with its buttons.
- A telling that reached its happy ending is finished, and picking that tale starts it afresh. Otherwise, picking the tale that's on only closes the list.
- A reload opens the tale that was last on. If that one was finished, or there's none, it opens the first of the seven that isn't won. But a finished fireside tale starts afresh itself, in a new tab too.
- Whichever tale the browser's Back or Forward brings on shows its latest telling, even if the page wasn't reloaded: a walk is paused, and a finished telling starts afresh. Going back or forward changes no saved telling, and wins nothing.
- Each win, fireside or not, is kept by itself and counted once, from any tab. Prizes that older versions of the page saved in a list still count. The tally out of 7 counts only the seven.
- Every win that the browser won't save gets a notice. The page counts it while it's open, and saves it along with that tab's next win, if there's room by then.
- **Tales** marks a tale as "half told" when it has an unfinished telling of at least one move, even if it's also won.
- Where two tabs are on the same tale, the one that acted last is saved, and each step of Pip's counts as acting. That's the telling that **Tales** marks and opens, but no tab changes what's on stage in another.
- The tale that was last on is the last that was opened or played in that tab. A tab that has done neither takes the last from any tab. Following a link to a fireside tale counts as opening it, and so does Back or Forward to a page that the browser kept.
- A saved telling that can't be read, or that the rules couldn't have produced, is dropped whole, and its tale starts afresh. If the browser won't save, tellings are kept for as long as the page is open, with no notice.

## The rules that it keeps

A *telling* is one try at a tale: the elders' moves, and how far Pip has walked.

**Pip acts only on the displayed habits, and on what's present.**
- Proved: at each stop Pip tries the tale's three habits in order. Each one that the scene or the basket prompts when its turn comes is acted on once, and does just what its words say. A fatal one ends the walk, and otherwise Pip tries the way on. Nothing else happens there.
- Proved: Pip starts at the first stop with the tale's basket, takes the stops in order, and comes to each with the basket that left the last.
- Tested: that each tale displays its own habits in those words, that no stop can change in a way that matters without its card changing, and that the road ahead makes no difference.

**What the elders move, use up or anger stays that way.**
- Proved: no move or habit calms the angry, mends the broken, shifts what's too heavy or takes anything off a stop's list of what was used up. A stop keeps its place, its fixture, its spell and who lives there. A thing only leaves play by being used up, or by vanishing with the elder who holds it as they fail. Nothing is made but a failed elder's enchanted form.
- Proved: an elder's move changes no other stop. Pocketing takes just the one thing. A failure keeps all that lay there, and adds whatever fell and then the elder.
- Proved: Pip finds each stop just as the elders left it. During the walk, a stop stays as they left it until Pip comes to it, and then as Pip leaves it. The basket stays as Pip last had it. After that, only a rescue changes either.
- Proved: replaying the stored moves gives the same road as making them one by one.
- Tested: that the cards and the basket on the page keep step, all through each tale's answer.

**Each of the seven has a pair of failures that works.**
- Checked in every build: each tale's answer is played, and the build stops if it doesn't win.
- Tested, by trying every way to play: Pip never wins with fewer than two failures, and from one to four pairs work in each tale. All seven are also won through the page's buttons.
- Tested: where a hint says "must", "only" or the like, that's true of every way to win.

**Every fireside tale can be won, needs both failures, and has hints that are true.**
- Checked each time one is opened: its answer is played, and it doesn't open unless that wins.
- Tested, by trying every way to play all 900: everything under "Fireside tales" about their roads, habits, pairs and answers, and that each can be told and shown on the cards. Both hints of each are compared with the story of its walk and its answer.

**A number always means the same tale.**
- Tested: all that a player is told of the 900 is compared with a digest, and Chromium gives them the same titles. A tale is made from its number alone, and one that's linked to is compared with one that's typed in another browser.
- Proved: each number from 1 to 900, written in plain digits, is read as that number. Refusing anything else, and the address, are only tested.

**Tales and "Next tale" offer the right number.**
- Proved: given the numbers that are won, each length counts just its own, and offers its lowest unwon, or its first if all are won. The next tale is the first unwon after this one in the same length, wrapping round, and there's none only if all the others are won.
- Tested: that wins are read back from storage, from any tab, and that the buttons and the heading go by them.

**The elders always fail, and then Pip walks alone.**
- Proved: the moves listed for an elder are exactly those that the rules allow, and a failure is always among them. A turn ends in no other way, and no elder gets past the last stop. Agnes fails once and then Bruno does, and Pip only sets out after that.
- Proved: only allowed moves are made, and none once Pip has set out. Moves are never changed, but only taken back from the end, and those that are left are all still allowed.
- Tested: that the buttons offer the listed moves, all through each tale's answer.

**Bruno never makes a move that you didn't choose for him.**
- Proved: each of his moves is either one that you pick while he's on the road, or comes from his remembered turn. Sent out as before, he makes that turn's moves in order. If one isn't allowed, he stops before it and waits for you.
- Proved: "Retry only Agnes" remembers the moves of the unhappy ending that's on, and no other press remembers any. They're forgotten by a retelling or a happy ending, and kept by every other step.
- Tested, for every turn of his that can lose one of the seven and every turn of Agnes's: that he makes each move at the stop where it was chosen, and that the right move is named when he stops. The buttons and the card's words are only tested.

**A remembered turn is never offered in another tale.**
- Proved: a remembered turn always comes with a telling that could be played, and lost, in the tale that offers it, even if the save was damaged. A tale that starts afresh remembers nothing.
- Tested: that it isn't offered after a change of tale. The proof doesn't settle that, since the same moves can lose many tales. Also tested: that it's kept with several tabs, and with storage that's full.

**A win is a real one, and a good walk wins.**
- Proved: Pip passes a stop exactly when no habit was fatal there, no folk bar the way, and the land needs nothing, has a whole bridge or has what it needs to hand. Pip reaches the prize exactly when every stop is passed. Otherwise the ending names the stop where Pip was stopped.
- Proved: an elder is rescued exactly when Pip reaches the prize, unless they were spent by the other, or eaten or given away by Pip. The ending is the happy one exactly when both are rescued.
- Proved: no win is saved except for a telling that has reached its happy ending.
- Tested: that a happy ending does get its win, whether the walk is watched or skipped, that it's counted once, and that a fireside tale adds none of the seven prizes.

**A win is saved, or the page says that it wasn't. No win costs another.**
- Proved: saving a win writes that tale's win and nothing else, and never removes one. Nothing else that the page saves is written over a win, or over an older save's list of prizes.
- Tested, with random wins in two tabs as storage fills and empties: that each is saved or gets a notice, that an unsaved one is saved with the next, and what each tab counts. Also, in the built site, two tabs that win at the same moment.

**No elder is shown as both rescued and enchanted, and a rescue takes nothing else.**
- Proved: nobody is rescued until Pip's last step is over. A rescue takes the rescued out of the basket and off the ground at every stop, and changes nothing else about either. With nobody rescued, it changes nothing at all.
- Tested: that the page shows this rescue, that Story still tells of the spells, and that a retelling starts with no rescue. Every way to reach a prize is played through the page's buttons, and the basket, the cards and the stage are read back.

**Pip sets out in sight.** "Send Pip out" scrolls as little as it can to show the stage and the line under it. If they don't fit, it shows Pip first, and then as much of the line as it can. Nothing pulls you back if you scroll away.
- Tested, in ten sizes of window and from four places on the page.

**The stage shows all of its scene, with or without graphics acceleration.**
- Tested, from the built site's pixels without acceleration: the sleeping giant and his "Zzz" in two tales and four sizes of window, and the figures, walls and floor of thirty scenes, in random windows and scrolled at random. Drawing with a GPU was only emulated, and checked by hand.

**Every card of every ending fits the window's width, from 320 pixels up.**
- Tested, for each kind of ending in 36 shapes of window, with the fullest baskets of two tales.

**A late press on Pause, Next or Skip doesn't throw away the ending.**
- Tested, for each kind of ending and in six sizes of window: none of the ending's buttons is where one of those three was.

**A tale that you come back to is just as you left it.**
- Proved: what's saved of a telling reads back as the same moves at the same point, with the same remembered turn. Reopening it changes nothing, unless it reached the happy ending, and then the tale starts afresh.
- Tested: that every step is saved, that the right text is looked up, which tale a reload opens, and the "half told" marks, with several tabs and with storage that's full. The answer of each of the seven, and of one fireside tale, is played with a reload and a change of tale after every step, and compared with a browser that never left.
- Proved: taking up a page that the browser kept saves no telling and awards no win.
- Tested, in the built site: random play in three tales, with Back and Forward among four pages that the browser kept, shows what a browser that never left does, and changes nothing that's saved but which tale was last on.

**Nothing done in one tale changes another's telling.**
- Proved: saving a telling never writes where another tale's is saved, even if they share a prize.
- Tested: that random presses in two tales, with reloads and changes between them, leave each as if it had a browser to itself, and that tellings which the browser wouldn't save are kept apart too.

**No saved telling shows a false road, takes a prize away or earns one by being opened.**
- Proved: however a save was damaged or edited, a telling that's opened from it is one that the rules could have produced.
- Proved: saving a telling never writes over a win. No tale opens on a happy ending, and picking one never awards a prize.
- Tested: that a walk comes back paused, so that it can't win by itself, that a link wins nothing, and that a damaged telling leaves the others and the wins alone.

### Where the proofs stop

- What's proved of the game holds of any tale. Page tests that go through each tale's answer or endings take the seven, and only a few of the fireside tales are played through the buttons.
- They're about the game, and not how the page shows it. Which button does what, which save is read, the pace of the walk, the words and the drawings are only tested. The tests read back what's drawn, but how it looks was checked by eye, and the music has been run without being heard.
- They take the tales as given, and the tables of what's food and what each place needs. Tests count every way to play by its ending, and compare each place's need with its card.
- They say nothing of a call that panics, though tests follow every way to play and meet no panic. Those about who may award a prize, and what may be saved, also rest on Stet's experimental model of a page.

## Where the brief was silent

- Each elder fails exactly once, and may pocket things on the way. That's how things get moved.
- An enchanted elder stays on the road as a thing like any other, and can be stepped on, carried or eaten. Once they're rescued that thing is gone, and each stop is shown by what's left, so a cave that one of them lit is dark again.
- The elders can slip past folk, but not past the land, so Agnes's failure can open the road for Bruno.
- Undo and the two retries rewind the telling. Within one, nothing comes undone but the spells.
- Cards say "Fail here" until both elders have failed. They call an elder who was spent, eaten or given away "Gone for good", and anything else "Used up".
- On a phone, Pip's habits come above the choices.

## The code

It's all in site/src, apart from test/, which drives the built site in Chromium for what a page test can't reach, slow/, which has the command that writes the book, proofs/, where `stet prove` saves the proofs that took a long search, and saved/, where `stet accept` records the types that the browser keeps.

| | |
|-|-|
| rules/ | The game and its claims, with no vars or views. The tales are in tales.stet, performance.stet has how far one has been played and Bruno's remembered turn, and bookmark.stet has the text that's saved of that. |
| fireside/ | Makes up the fireside tales: drafts, their words and hints, the search for good ones, and the book of those that it found. Their numbering is in rules/numbers.stet. |
| repertoire.stet, address.stet | Finds any tale by its id, and keeps the address in step with the stage. |
| words/ | Turns scenes, moves and Pip's walk into sentences. |
| show.stet | Holds the performance that's on, and where the player is looking. |
| progress.stet, bookmarks.stet | What the browser keeps: the wins, and where each tale was left. |
| stage/ | The theater. The tree is SVG pages, each stood up and turned by CSS, and painted from back to front. |
| art/ | The drawings. |
| views/ | The cards and leaflets round the stage. |

It uses Stet's look, icons, dialog and toasts. The road's cards aren't widgets/tabs, since they all have to be read at once, and there are no tooltips, since every fact is already on a card.
