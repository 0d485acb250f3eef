# The Youngest Always Wins

This is a puzzle in a paper theater. In fairy tales the first two siblings always fail, and here that's your job.

You walk Agnes and then Bruno down the road. Each fails once, by offending someone or by spending, breaking or dropping something, and is turned into a frog, a stone or worse. Then Pip, the youngest, sets out alone on three habits. You win if the mess that you left carries Pip to the prize and brings you both home. There are seven tales, and nine hundred fireside tales that the program made up.

## Play the first tale

You need Stet, and Node 22.15 or later. Run this in the project's folder, and open http://127.0.0.1:8080.

    stet run --watch

The page opens on The Wolf and the Toll. Its cards say that Pip goes off with anyone who asks nicely, that the wolf does ask nicely, and that the troll bars the way for a coin. So one elder has to anger the wolf, and the other has to leave a coin for Pip.

1. Press **Send Agnes out**, **Walk on** and **Call the wolf a lapdog**. Agnes is now a frog.
2. Press **Send Bruno out**, **Walk on** twice, and **Drop the coin**. Bruno is now a goat.
3. Press **Send Pip out**, and watch, or press **Skip to the end**. Pip passes the wolf and pays the troll, and the card says "Happily ever after".

Press a stop's card, or an arrow on the stage, to look along the road. **Tales** lists the tales, **Rules** explains the moves, **Hint** gives two nudges and then an answer, and **Story** reads back the tale as you've told it.

## What is proved, and what is only tested

The game itself is proved, for any tale: what the elders may do, that it stays done, that Pip acts only on the habits, and who comes home. It's also proved that a saved game is one that could have been played, and that only a happy ending saves a win.

The page is only tested. That includes which button does what, which save is read, the pace of the walk, the words, the layout and the drawings. That the tales are good puzzles is tested too, by trying every way to play all 907. Each rule below says which kind it is.

    stet prove           # proves the claims
    stet test            # runs the tests, some of them in Chromium
    stet test --scripts  # also runs those in test/, on the built site
    stet release         # writes the site to site/dist

- The proofs take as given the tales, and the tables of what's food and what each place needs. Tests count the ways to play by their endings, and compare each place's need with its card.
- The proofs say nothing of a call that panics, though tests follow every way to play and meet no panic. Those about saving also rest on Stet's experimental model of a page.
- Page tests play all of the seven through the buttons, but only a few fireside tales.
- Only Chromium has been tried. The look was checked by eye, drawing with a GPU was only emulated and checked by hand, and the music has been run without being heard.

## The rules

A *telling* is one try at a tale. It holds the elders' moves, whose turn it is, how far Pip has walked, and any turn of Bruno's that's remembered.

### The elders

These are proved.

- Agnes fails exactly once, then Bruno does, and only then does Pip set out. Either may pocket things on the way.
- They can slip past folk but not past the land, so Agnes's failure can open the road for Bruno. Neither gets past the last stop.
- The moves that are listed are exactly those that are allowed, and a failure is always among them. No other move is ever made, and none once Pip has set out.
- A move changes no other stop. Pocketing takes just the one thing. A failure keeps all that lay there, and adds whatever fell and then the enchanted elder.
- No move or habit calms the angry, mends the broken, shifts what's too heavy or brings back what was used up. A stop keeps its place, its fixture, its spell and its folk.
- A thing only leaves play by being used up, or by vanishing with the elder who holds it as they fail. Nothing is made but an elder's enchanted form.
- Moves are never changed, but only taken back from the end, by Undo or a retry. Those that are left are still allowed, and replaying them gives the same road.

These are only tested.

- The buttons offer the listed moves, and the cards and the basket keep step with the telling.
- An enchanted elder is a thing like any other, and can be stepped on, carried or eaten.
- Cards say "Fail here" until both elders have failed. They call an elder who was spent, eaten or given away "Gone for good", and anything else "Used up".

### Pip's walk and the ending

These are proved.

- Pip starts at the first stop with the tale's basket, takes the stops in order, and finds each just as the elders left it. After that, each stop and the basket stay as Pip left them, until a rescue.
- At each stop Pip tries the three habits in order. Each one that the scene or the basket prompts is acted on once, and does just what its words say. Then Pip tries the way on, and nothing else happens.
- Pip passes a stop exactly when no habit was fatal there, no folk bar the way, and the land needs nothing, has a whole bridge or has what it needs to hand. Pip reaches the prize exactly when every stop is passed. Otherwise the ending names where Pip was stopped.
- An elder is rescued exactly when Pip reaches the prize, unless they were spent by the other, or eaten or given away by Pip. The ending is happy exactly when both are rescued.
- Nobody is rescued until Pip's last step is over. The rescued then leave the basket and the ground, and nothing else changes.

These are only tested.

- Each tale displays its own habits, no stop changes in a way that matters without its card changing, and the road ahead makes no difference to Pip.
- After a rescue each stop is shown by what's left, so a cave that an elder lit is dark again. Story still tells of the spells, and a retelling starts with nobody rescued.

### Trying again

Both unhappy endings offer "Tell it again", "Retry only Agnes" and "Retry only Bruno". After the second of those, once Agnes has failed, "Send Bruno out as before" is offered beside "Send Bruno out".

These are proved.

- "Retry only Agnes" puts her at the first stop of the untouched road, and remembers Bruno's turn from that ending in place of any other. Nothing else remembers a turn.
- Bruno only makes moves that you chose for him. Sent out as before, he makes the remembered moves in order, pocketing included. He stops before the first that isn't allowed, and you choose for him from there.
- The other two retries and a happy ending forget his turn, and so does a tale that starts afresh. Every other step keeps it, including Undo.
- Even in a damaged save, a remembered turn comes from a telling that could be lost in that tale.

These are only tested.

- His remembered moves are made at the stops where you chose them, and are moves like any others for Story, for Undo and for winning.
- When he stops, the card says what he can't do. It may say so after plain "Send Bruno out" too.
- His turn is never offered in another tale.

### The tales

A tale's answer is checked by playing it. The build stops if one of the seven isn't won by its answer, and a fireside tale is checked each time it's opened. The rest of this is only tested. A *pair* is where and how each elder fails, whatever they pocketed.

- Pip never wins with fewer than two failures, and from one to four pairs win each tale.
- Where a hint to one of the seven says "must", "only" or the like, that's true of every way to win.
- Fireside tales 1–300 are Short (three stops), 301–600 Middling (four) and 601–900 Long (five). A number gives the same tale for everyone, always.
- Each has a title, an opening, one of the seven prizes, and three different habits that are each acted on in some telling. No place or folk comes twice on a road, and only rivers have bridges.
- Each allows at least 50 pairs, and Pip reaches no prize on its untouched road or after either elder's turn alone. In a Long tale exactly one pair wins, and only with some pocketing.
- No two share both their habits and their order of places. Within each length, every habit and place appears, all four kinds of failure appear in answers, and no sequence of kinds is the answer to over a third.
- Its first hint says where and why Pip would be stopped on the untouched road. The second says where Agnes fails in the answer that follows.

### Choosing a fireside tale

These are proved, given the tales that are won.

- **Tales** counts the wins of each length. It offers that length's lowest unwon number, or its first if all are won.
- "Next tale" offers the next unwon number of the same length, wrapping round, and there's none only if all the others are won.
- Each number from 1 to 900, written in plain digits, is read as that number.

These are only tested.

- The buttons open what's offered. With no next tale, the button is "Choose a tale".
- **Tales** takes a typed number too. Anything but a whole number from 1 to 900, typed or in the address, gets a message giving the range, and changes nothing. Spaces round it and zeros before it don't matter.
- While a fireside tale is on, the address ends in its number, as in `?fireside=412`, and otherwise it names none. A change of tale adds nothing to the browser's history.
- The heading marks a fireside tale that's won.
- Until the browser has won a tale of either kind, a fireside tale's opening card keeps its title, but explains the game as the first tale's does, naming its own prize.

### Coming back to a tale

These are proved.

- A saved telling reads back just as it was left. One that reached its happy ending is *finished*, and its tale starts afresh.
- However a save was damaged, a telling that's opened from it is one that the rules could have produced.
- Saving a telling never writes over another tale's, even if they share a prize.
- Taking up a page that the browser kept for Back or Forward saves no telling.

These are only tested.

- Every step is saved with nothing to press, so each tale keeps its telling through a change of tale and a reload. What was taken back stays taken back, and Undo still goes back to the start.
- A tale comes back with the tree turned to the action. Pip's walk comes back paused, and an unhappy ending comes back with its buttons. Picking the tale that's on only closes the list, unless it's finished.
- A link opens its fireside tale, with the visitor's own telling. Otherwise the page opens the tale that was last on. If there's none, or that was one of the seven and is finished, it opens the first of the seven that isn't won, or the very first if all are.
- The tale that was last on is the last that was opened or played in that tab, or else in any tab. Following a link counts as opening it, and so does Back or Forward to a page that the browser kept.
- Back and Forward show the latest telling of the tale that they bring on, and change none that's saved. Unlike a reload, a page that the browser kept stays on a finished one of the seven, which starts afresh.
- **Tales** marks a tale as "half told" when it has an unfinished telling of at least one move, even if it's also won. A remembered turn alone doesn't count. Half-told fireside tales are listed, lowest first.
- Where two tabs are on one tale, the last to act is saved, and each step of Pip's counts as acting. That's the telling that **Tales** marks and opens, but no tab changes what's on stage in another.
- A telling that can't be read, or that breaks a rule, is dropped whole, and costs no other telling or win. If the browser won't save, tellings are kept for as long as the page is open, with no notice.

### Wins

These are proved.

- A win is only saved for a finished telling. No tale opens on a happy ending, and neither picking one nor taking up a page that the browser kept awards a win.
- Saving a win writes that tale's own key and no other. Nothing else is ever written over a win, and none is removed. The list of prizes that older versions saved is never written.

These are only tested.

- A happy ending gets its win, whether the walk is watched or skipped, and a link wins nothing.
- Each win is counted once, from any tab, even if two tabs win at the same moment. The older list still counts. The tally out of 7 counts only the seven.
- Every win that the browser won't save gets a notice. The page counts it while it's open, and saves it with that tab's next win if there's room by then.

### The screen

These are only tested, in many sizes of window.

- On a phone, Pip's habits come above the choices. Every card of every ending fits the window's width, from 320 pixels up.
- "Send Pip out" scrolls as little as it can to show the stage and the line under it. If they don't fit, it shows Pip first, and then as much of the line as it can. Nothing pulls you back if you scroll away.
- A late press on Pause, Next or Skip doesn't throw away the ending, since none of the ending's buttons is where one of those was.
- The stage shows all of its scene, with or without graphics acceleration.

## The code

The page is written in Stet, whose pages are experimental. It's all in site/src.

| Where | What it holds |
|-|-|
| rules/ | The game and its claims, with no vars or views. The seven are in tales.stet. |
| fireside/ | The fireside tales: their drafts, words and hints, the search for good ones, and the book that it found. |
| words/ | The sentences for scenes, moves and Pip's walk. |
| repertoire.stet | Every tale by its id, and which comes next. |
| show.stet | The performance that's on, and where the player is looking. |
| narrator.stet, music_box.stet | The line under the stage, the pace of the walk, and the music. |
| arrival.stet | Which tale a link, a reload or a new tab opens. |
| address.stet, back_and_forward.stet | The page's address, and noticing Back and Forward. |
| bookmarks.stet, progress.stet, storage_keys.stet | The saved tellings, the wins, and the keys that they're kept under. |
| setting_out.stet | The scroll that brings Pip's walk into sight. |
| app.stet, views/ | The page, and the cards and leaflets round the stage. |
| stage/, art/ | The theater, whose tree is SVG pages that CSS turns, and the drawings. |
| testing/ | Every helper that test files share. |

A rule's tests are beside the file that keeps it, so those of wins are in progress.tests. Rules that span several files have tests named for them: retry.tests, rescue.tests, in_step.tests, layout.tests and stray_presses.tests.

Outside site/, test/ drives the built site in Chromium for what a page test can't reach. `stet prove` keeps its slow proofs in proofs/, and `stet accept` records the saved types in saved/.

The search for fireside tales was run once. fireside/book.txt has the seed and the answer that it found for each number, and the page drafts the tale from that seed. People have these numbers in their saves and links, so a test compares all 900 with a digest. It fails on a change to the book, the drafting, or the order of the places, folk, habits or prizes. `stet build slow/write_book.stet && tmp/write_book` prints the book again, in a minute or two.

The page uses Stet's look, icons, dialog and toasts. The road's cards aren't widgets/tabs, since they all have to be read at once, and there are no tooltips, since every fact is already on a card.
