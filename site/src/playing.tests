// Steps that the page tests share.
import test_tabs { BrowserTab, css }

pub fn press(tab: BrowserTab, labels: [Str]) {
  for label in labels { tab.click(label) }
}

pub fn narration(tab: BrowserTab) -> Text { tab.texts(css(".narration")).join("") }

// What the card of a stop says. They're numbered from 1, as on the page.
pub fn card(tab: BrowserTab, number: Int) -> List<Text> {
  tab.texts(css(".stop:nth-child({number}) li"))
}

// In the first tale, these leave Pip ready to set out on a road that works.
pub fn fail_well(tab: BrowserTab) {
  press(tab, ["Send Agnes out", "Walk on", "Call the wolf a lapdog", "Send Bruno out"])
  press(tab, ["Walk on", "Walk on", "Drop the coin"])
}
