import test_tabs { css, open_tab }
import ../testing/pressing { press }
import ../testing/reading { counts, entry, fireside_title, half_told_entries, heading, title }

with test_tabs

test "each length opens its first tale" {
  (length, number, stops) = each(("Short", 1, 3), ("Middling", 301, 4), ("Long", 601, 5))
  tab = open_tab("/")
  expect counts(tab) == ["0 of 300", "0 of 300", "0 of 300"] and half_told_entries(tab) == []
  press(tab, ["Tales", length])
  expect title(tab) == fireside_title(number) and tab.count(css(".stop")) == stops
}

test "a length that's all won opens its first" {
  tab = open_tab("/")
  for number in 301..=600 { tab.store(:local, "won/{number}", "won") }
  expect counts(tab) == ["0 of 300", "300 of 300", "0 of 300"]
  press(tab, ["Tales", "Middling"])
  expect title(tab) == "{fireside_title(301)} won"
}

test "a number that isn't a tale's gets a message, and changes nothing" {
  tab = open_tab("/")
  press(tab, ["Send Agnes out", "Walk on", "Tales"])
  for typed in ["0", "901", "-3", "4.5", "frog", ""] {
    tab.type("Fireside tale number", typed)
    expect tab.count(css("dialog [role=alert]")) == 0
    tab.click("Open")
    expect tab.texts(css("dialog [role=alert]"))
      == ["A fireside tale’s number is a whole number from 1 to 900."]
    expect title(tab) == "Tale 1: The Wolf and the Toll" and heading(tab) == "Agnes at the wood"
  }

  tab.type("Fireside tale number", "900")
  tab.press("enter")
  expect title(tab) == "Fireside tale 900: The Boastful Wolf’s Goose"
  expect tab.count(css(".stop")) == 5 and tab.count(css("dialog")) == 0
}

// It runs in Chromium, so it also shows that a browser makes up the same tales as the tests do.
test "all nine hundred can be half told at once, and are listed in order" {
  set_time_limit(120s)
  tab = open_tab("/")
  for number in 1..=900 {
    tab.store(:local, "telling/{number}", `{"moves":[{"blunder":"offend"}],"phase":"enchanted"}`)
  }

  tab.resize(390, 800)
  tab.click("Tales")
  expect not tab.overflows_horizontally(css("dialog"))
  expect tab.texts(css(".begun li")) == List.filled_by(900, i => entry(i + 1))
  tab.click(entry(900))
  expect title(tab) == fireside_title(900) and heading(tab) == "Agnes is a goat"
}
