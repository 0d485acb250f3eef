// What the page tests do to the page.
import test_tabs { BrowserTab, css }
import ../rules/elders { Move }
import ../rules/numbers { Number }
import ../rules/tale { Tale }
import ../words/story

pub fn press(tab: BrowserTab, labels: [Str]) {
  for label in labels { tab.click(label) }
}

// Opens any tale from the list, however it's marked there. A test that cares about the marks
// presses the whole label itself.
pub fn pick(tab: BrowserTab, tale: Tale) {
  if tale.number is some(number) { return open_fireside(tab, number) }
  press(tab, ["Tales", css("dialog ol button[aria-label^='{tale.title}']")])
}

pub fn open_fireside(tab: BrowserTab, number: Number) {
  tab.click("Tales")
  type_number(tab, "{number}")
}

// The list of tales has to be open.
pub fn type_number(tab: BrowserTab, typed: Str) {
  tab.type("Fireside tale number", typed)
  tab.click("Open")
}

// Each elder's buttons are given in one string, with commas between them.
pub fn send_elders(tab: BrowserTab, agnes: Str, bruno: Str) {
  press(tab, "Send Agnes out, {agnes}, Send Bruno out, {bruno}".split_text(", ").list())
}

pub fn watch_pip(tab: BrowserTab) { press(tab, ["Send Pip out", "Skip to the end"]) }

// Goes from a tale's opening card to its ending.
pub fn play(tab: BrowserTab, agnes: Str, bruno: Str) {
  send_elders(tab, agnes, bruno)
  watch_pip(tab)
}

pub fn offend_the_first_folk(tab: BrowserTab) {
  press(tab, ["Send Agnes out", css(".failure:first-child")])
}

// The buttons for each of the moves: its own, and after a failure the one that sends the next out.
pub fn presses_for(tale: Tale, moves: [Move]) -> List<List<Text>> {
  var telling = tale.begin(), presses = List<List<Text>>()
  for move in moves {
    var labels: List<Text> = [story.command(move, telling.road[telling.at])]
    telling.play(move)
    if move is :blunder(_) { labels.push("Send {telling.elder?.title else "Pip"} out") }
    presses.push(labels)
  }

  presses
}

// Agnes has to be at the first stop.
pub fn make_moves(tab: BrowserTab, tale: Tale, moves: [Move]) {
  for labels in presses_for(tale, moves) {
    for label in labels { tab.click(label) }
  }
}

pub fn play_answer(tab: BrowserTab, tale: Tale) {
  make_moves(tab, tale, tale.answer)
  tab.click("Skip to the end")
}

// The tale mustn't be half told.
pub fn win(tab: BrowserTab, tale: Tale) {
  pick(tab, tale)
  tab.click("Send Agnes out")
  play_answer(tab, tale)
}

pub const as_before = "Send Bruno out as before"
