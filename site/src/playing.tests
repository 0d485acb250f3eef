// Steps that the page tests share.
import test_tabs { BrowserTab, css }
import ./fireside/book
import ./rules/elders { Move }
import ./rules/numbers { Number }
import ./rules/tale { Tale }
import ./words/story

pub fn press(tab: BrowserTab, labels: [Str]) {
  for label in labels { tab.click(label) }
}

pub fn narration(tab: BrowserTab) -> Text { tab.texts(css(".narration")).join("") }

pub fn tally(tab: BrowserTab) -> List<Text> { tab.texts(css("nav small")) }

pub fn saved_wins(tab: BrowserTab) -> List<Text> {
  tab.stored_keys(:local).filter(key => key == "prizes" or key.starts_with("won/"))
}

// What the card of a stop says. They're numbered from 1, as on the page.
pub fn card(tab: BrowserTab, number: Int) -> List<Text> {
  tab.texts(css(".stop:nth-child({number}) li"))
}

// What's said of Agnes, Bruno or Pip, who are 1, 2 and 3 in the cast.
pub fn held_by(tab: BrowserTab, position: Int) -> List<Text> {
  tab.texts(css(".cast > div:nth-child({position}) dd > :not(svg)"))
}

pub fn drawn(tab: BrowserTab, selector: Str) -> Int { tab.count(css(".stage {selector}")) }

// Each elder's buttons are given in one string, with commas between them.
pub fn send_elders(tab: BrowserTab, agnes: Str, bruno: Str) {
  press(tab, "Send Agnes out, {agnes}, Send Bruno out, {bruno}".split_text(", ").list())
}

pub fn play(tab: BrowserTab, agnes: Str, bruno: Str) {
  send_elders(tab, agnes, bruno)
  press(tab, ["Send Pip out", "Skip to the end"])
}

// Makes the moves by their buttons, and sends out whoever is next after each failure.
pub fn make_moves(tab: BrowserTab, tale: Tale, moves: [Move]) {
  var telling = tale.begin()
  for move in moves {
    tab.click(story.command(move, telling.road[telling.at]))
    telling.play(move)
    if move is :blunder(_) { tab.click("Send {telling.elder?.title else "Pip"} out") }
  }
}

// In the first tale, these leave Pip ready to set out on a road that works.
pub fn fail_well(tab: BrowserTab) {
  press(tab, ["Send Agnes out", "Walk on", "Call the wolf a lapdog", "Send Bruno out"])
  press(tab, ["Walk on", "Walk on", "Drop the coin"])
}

// The heading over the stage.
pub fn title(tab: BrowserTab) -> Text { tab.texts(css(".tale-title")).join("") }

pub fn heading(tab: BrowserTab) -> Text { tab.texts(css(".prompt h2")).join("") }

pub fn fireside_title(number: Number) -> Text {
  "Fireside tale {number}: {book.tale(number).title}"
}

// The list of tales has to be open.
pub fn type_number(tab: BrowserTab, typed: Str) {
  tab.type("Fireside tale number", typed)
  tab.click("Open")
}

pub fn open_fireside(tab: BrowserTab, number: Number) {
  tab.click("Tales")
  type_number(tab, "{number}")
}

// Agnes has to be at the first stop.
pub fn play_answer(tab: BrowserTab, number: Number) {
  tale = book.tale(number)
  make_moves(tab, tale, tale.answer)
  tab.click("Skip to the end")
}

pub fn win_fireside(tab: BrowserTab, number: Number) {
  open_fireside(tab, number)
  tab.click("Send Agnes out")
  play_answer(tab, number)
}

pub fn offend_the_first_folk(tab: BrowserTab) {
  press(tab, ["Send Agnes out", css(".failure:first-child")])
}

// The tales that the list marks, which a screen reader has to be told of too.
pub fn marked_tales(tab: BrowserTab) -> List<Text> {
  tab.click("Tales")
  marked = tab.texts(css("button:has(.half-told) b"))
  expect tab.texts(css("button[aria-label$=', half told'] b")) == marked
  tab.click("Close")
  marked
}
