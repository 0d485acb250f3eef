// "Retry only Agnes", and sending Bruno out as before.
import test_tabs { BrowserTab, css, open_tab }
import ./playing { card, heading, marked_tales, play, press }

with test_tabs

fn buttons(tab: BrowserTab) -> List<Text> { tab.texts(css(".prompt button")) }

fn expect_stopped_at(tab: BrowserTab, place: Str) {
  expect tab.is_visible("Pip got no further than the {place}, and nobody was rescued.")
}

// Bruno's turn is the right one for The Wolf and the Toll, and Agnes's isn't.
fn lose_by_agnes() -> BrowserTab {
  tab = open_tab("/")
  play(tab, "Mock the crow’s singing", "Walk on, Walk on, Drop the coin")
  expect_stopped_at(tab, "wood")
  tab
}

// It's opened from what the page saved before any turn was remembered.
fn prize_at_a_price() -> BrowserTab {
  tab = open_tab("/")
  tab.store(:local, "last-on", "egg")
  tab.store(
    :local,
    "telling/egg",
    `{"moves":["walk_on","walk_on","walk_on",{"blunder":"smash"},{"blunder":"smash"}],`
      + `"phase":"curtain"}`,
  )
  tab.reload()
  expect heading(tab) == "A prize, at a price"
  tab
}

test "Agnes is retried from the first stop of the untouched road, which isn't half told" {
  tab = lose_by_agnes()
  tab.click("Retry only Agnes")
  if each(true, false) { tab.reload() }
  expect heading(tab) == "Agnes at the meadow" and tab.is_disabled("Undo")
  expect card(tab, 1) == ["The crow asks for a coin.", "The crock has a loaf shut inside."]
  expect card(tab, 3)
    == ["The troll bars the way and asks for a coin.", "A bridge crosses the river."]
  expect marked_tales(tab) == []
}

test "both unhappy endings have four buttons, which fit a phone" {
  tab = if each(true, false) { lose_by_agnes() } else { prize_at_a_price() }
  width = each(390, 320)
  tab.resize(width, 800)
  expect buttons(tab) == ["Tell it again", "Retry only Agnes", "Retry only Bruno", "Hint"]
  expect not tab.overflows_horizontally(css("html"))
  for box in tab.bounding_boxes(css(".prompt button")) {
    expect box.x >= 0.0 and box.x + box.width <= F64(width)
  }
}
