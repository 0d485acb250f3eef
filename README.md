# The Youngest Always Wins

A puzzle in a paper theater. In fairy tales the first two siblings always fail, and here that's your job.

Walk Agnes and then Bruno down the road, as a paper tree turns to show each stop. Each of them fails once, by offending someone or by spending, breaking or dropping something, and is turned into a frog, a stone or worse. Then Pip, the youngest, sets out alone on three habits, and you watch whether the mess you left carries Pip to the prize. There are seven tales.

Press a stop's card, or an arrow on the stage, to look along the road. **Rules** has the details, **Hint** gives two nudges and then the answer, and **Story** reads back the tale as you've told it. The browser remembers which tales you've won, but not one that's half told.

    stet run --watch    # serves it at http://127.0.0.1:8080
    stet test           # runs the tests, some of them in Chromium
    stet prove          # proves the claims
    stet release        # writes the site to site/dist

It's written in Stet, whose pages are experimental, and needs Node 22.15 or later to build. It has only been tried in Chromium.

## The rules that it keeps

**Pip acts only on the displayed habits, and on what's present.**
- Proved: each of Pip's acts comes from one of the tale's three habits. A habit that's tried acts exactly when the scene or the basket holds what prompts it, and otherwise changes nothing.
- Tested: what each habit then does, that they're tried in order, that the road ahead makes no difference, and that the page displays those same habits.

**What the elders move, use up or anger stays that way.**
- Proved: no move or habit calms the angry, mends the broken or takes anything off a stop's list of what was used up. An elder's move changes no other stop. What's pocketed leaves the ground, what's dropped lies there and what's spent is used up. Pip finds each stop just as it is on the road that Pip is given.
- Tested: that Pip is given the road that the elders left, and that no habit makes or loses a thing.

**Each tale has a pair of failures that works.**
- Checked in every build: each tale's answer is played, and the build stops if it doesn't win.
- Tested, by trying every way to play: Pip never wins with fewer than two failures, and from one to four pairs work in each tale. All seven are also won through the page's buttons.

**The elders always fail, and a win is a real one.**
- Proved: an elder always has a failure to choose, a turn ends in no other way, and no elder gets past the last stop. Pip only reaches the prize by passing every stop with its way open. The ending is never the happy one if an elder is listed as used up at any of them.
- Tested: what opens or bars each way, that an elder whom Pip eats or gives away is listed as used up, and that a good walk does get the happy ending.

**No elder is shown as both rescued and enchanted, and a rescue takes nothing else.**
- Proved: an elder is rescued exactly when Pip reaches the prize and no stop lists them as used up. A rescue takes the rescued out of the basket and off the ground at every stop, and changes nothing else about either. With nobody rescued, it changes nothing at all.
- Tested: that the page shows this rescue, and not before Pip's last step is over, that Story still tells of the spells, and that a retelling starts with no rescue. Every way to reach a prize is played through the page's buttons, and the basket, the cards and the stage are read back.

The words, the drawings and the saved prizes are only tested. The tests read back what's drawn, but how it looks was checked by eye, and the music has been run without being heard.

## Where the brief was silent

- Each elder fails exactly once, and may pocket things on the way. That's how things get moved.
- An enchanted elder stays on the road as a thing like any other, and can be stepped on, carried or eaten. Once they're rescued that thing is gone, and each stop is shown by what's left, so a cave that one of them lit is dark again.
- The elders can slip past folk, but not past the land, so Agnes's failure can open the road for Bruno.
- Undo and "Retry only Bruno" rewind the telling. Within one, nothing comes undone but the spells.

## The code

It's all in site/src.

| | |
|-|-|
| rules/ | The game and its claims, with no vars or views. The tales are in tales.stet. |
| words/ | Turns scenes, moves and Pip's walk into sentences. |
| show.stet | The state of the performance, worked out from the list of moves. |
| stage/ | The theater. The tree is SVG pages, stood up and turned by CSS. |
| art/ | The drawings. |
| views/ | The cards and leaflets round the stage. |

It uses Stet's look, icons and dialog. The road's cards aren't widgets/tabs, since they all have to be read at once, and there are no tooltips, since every fact is already on a card.
