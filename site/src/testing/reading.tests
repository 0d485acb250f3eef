// What the page tests read back from the page, and from the browser's storage.
import test_tabs { BrowserTab, css }
import ../fireside/book
import ../rules/numbers { Number }

// The heading over the stage.
pub fn title(tab: BrowserTab) -> Text { tab.texts(css(".tale-title")).join("") }

pub fn fireside_title(number: Number) -> Text {
  "Fireside tale {number}: {book.tale(number).title}"
}

pub fn heading(tab: BrowserTab) -> Text { tab.texts(css(".prompt h2")).join("") }

pub fn narration(tab: BrowserTab) -> Text { tab.texts(css(".narration")).join("") }

pub fn tally(tab: BrowserTab) -> List<Text> { tab.texts(css("nav small")) }

// What the card of a stop says. They're numbered from 1, as on the page.
pub fn card(tab: BrowserTab, number: Int) -> List<Text> {
  tab.texts(css(".stop:nth-child({number}) li"))
}

// What's said of Agnes, Bruno or Pip, who are 1, 2 and 3 in the cast.
pub fn held_by(tab: BrowserTab, position: Int) -> List<Text> {
  tab.texts(css(".cast > div:nth-child({position}) dd > :not(svg)"))
}

pub fn drawn(tab: BrowserTab, selector: Str) -> Int { tab.count(css(".stage {selector}")) }

// The tales that the list marks, which a screen reader has to be told of too.
pub fn marked_tales(tab: BrowserTab) -> List<Text> {
  tab.click("Tales")
  marked = tab.texts(css("button:has(.half-told) b"))
  expect tab.texts(css("button[aria-label$=', half told'] b")) == marked
  tab.click("Close")
  marked
}

pub fn saved_wins(tab: BrowserTab) -> List<Text> {
  tab.stored_keys(:local).filter(key => key == "prizes" or key.starts_with("won/"))
}

pub fn expect_stopped_at(tab: BrowserTab, place: Str) {
  expect tab.is_visible("Pip got no further than the {place}, and nobody was rescued.")
}

pub fn buttons(tab: BrowserTab) -> List<Text> { tab.texts(css(".prompt button")) }

pub fn thwarted(tab: BrowserTab) -> List<Text> { tab.texts(css(".thwarted")) }

// How the list of tales names a half-told fireside tale.
pub fn entry(number: Number) -> Text { "{number}. {book.tale(number).title}" }

// What the list of tales shows in one of its parts.
pub fn in_the_list(tab: BrowserTab, selector: Str) -> List<Text> {
  tab.click("Tales")
  texts = tab.texts(css(selector))
  tab.click("Close")
  texts
}

// How many fireside tales of each length are won.
pub fn counts(tab: BrowserTab) -> List<Text> { in_the_list(tab, ".count") }

pub fn half_told_entries(tab: BrowserTab) -> List<Text> { in_the_list(tab, ".begun li") }

pub fn is_anything_lying_at(tab: BrowserTab, stop: Int) -> Bool {
  card(tab, stop).any(line => line.starts_with("Lying here"))
}

pub fn has_notice(tab: BrowserTab) -> Bool { tab.screen().contains("be saved on this device") }
