import test_tabs { css, open_tab, wait }
import ../testing/pressing { play, press }
import ../testing/reading { narration }
import ../testing/tellings { prepare_the_wolf }

with test_tabs

test "hints come one at a time, and then the answer" {
  tab = open_tab("/")
  tab.click("Hint")
  expect tab.count(css(".hint")) == 1
  tab.click("Another hint")
  expect tab.count(css(".hint")) == 2 and tab.count(css(".answer")) == 0
  tab.click("Just tell me")
  expect tab.texts(css(".answer li")) == [
    "Agnes walked on to the wood.",
    "Agnes called the wolf a lapdog. For that, the wolf turned Agnes into a frog.",
    "Bruno walked on to the wood.",
    "Bruno walked on to the river.",
    "Bruno flung the coin at the troll. For that, the troll turned Bruno into a goat.",
  ]
  press(tab, ["Close", "Tales", "The Stepping Stone", "Hint"])
  expect tab.count(css(".hint")) == 1 and tab.count(css(".answer")) == 0
}

test "the hints don't rule out a win in which Bruno gets through the cave" {
  tab = open_tab("/")
  press(tab, ["Tales", "A Fair Exchange"])
  play(
    tab,
    "Walk on, Walk on, Drop the candle",
    "Walk on, Walk on, Walk on, Pocket the cheese, Swing the signpost off its nail",
  )
  expect tab.is_visible("Happily ever after")
  tab.click("Story")
  expect tab.has_text(css(".storybook"), "Pip came to the meadow. Pip swapped the coin")

  press(tab, ["Close", "Hint", "Another hint"])
  expect tab.count(css(".hint")) == 2
  expect not tab.has_text(css(".hint"), "must still have the coin")
  expect not tab.has_text(css(".hint"), "Only Agnes")
}

test "the storybook tells only what has happened" {
  tab = open_tab("/")
  prepare_the_wolf(tab)
  press(tab, ["Send Pip out", "Next", "Story"])
  expect tab.texts(css(".storybook p"))[2..]
    == ["Pip came to the meadow. Pip walked on.", "The rest is still to be told."]
  press(tab, ["Close", "Skip to the end", "Story"])
  expect tab.texts(css(".storybook p"))[3].starts_with("So Pip won the Golden Bird")
}

test "Pip waits while the rules are being read" {
  tab = open_tab("/")
  prepare_the_wolf(tab)
  press(tab, ["Send Pip out", "Rules"])
  wait(1m)
  tab.press("escape")
  expect narration(tab) == "Pip came to the meadow." and tab.is_visible("Play")
}
