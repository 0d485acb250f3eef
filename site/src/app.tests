// The game as a whole, from the first card to the last prize.
import test_tabs { css, open_tab, wait }
import ./testing/pressing { play }
import ./testing/reading { card, narration, tally }
import ./testing/tellings { lose_the_wolf, prepare_the_wolf, stone_turns, water_turns }

with test_tabs

test "the habits and the whole road are shown before anyone sets out" {
  tab = open_tab("/")
  expect tab.texts(css(".habits li")) == [
    "Picks up anything lying about that isn’t too heavy.",
    "Gives folk what they ask for, if it’s in the basket.",
    "Goes off with anyone who asks nicely.",
  ]
  expect card(tab, 1) == ["The crow asks for a coin.", "The crock has a loaf shut inside."]
  expect card(tab, 2) == ["The wolf nicely asks travelers to leave the road."]
  expect card(tab, 3)
    == ["The troll bars the way and asks for a coin.", "A bridge crosses the river."]
}

test "Pip walks to the prize with no help" {
  tab = open_tab("/")
  prepare_the_wolf(tab)
  tab.click("Send Pip out")
  expect narration(tab) == "Pip came to the meadow."
  wait(1m)
  expect tab.is_visible("Happily ever after")
  expect card(tab, 3).has("Used up: a coin.")
  tab.click("Next tale")
  expect tab.is_visible("Tale 2: The Stepping Stone") and tab.is_visible("Send Agnes out")
}

test "a wrong pair ends badly, and says which habit was to blame" {
  tab = open_tab("/")
  lose_the_wolf(tab)
  expect narration(tab) == "The wolf asked so nicely that Pip went along, and was not seen again."
  expect tab.texts(css(".habits [aria-current]")) == ["Goes off with anyone who asks nicely."]
  expect tab.is_visible("Pip got no further than the wood, and nobody was rescued.")
  expect not tab.is_visible("Next tale")
}

test "all seven tales can be won from the page, one after another" {
  tab = open_tab("/")
  for number, (agnes, bruno) in [
    ("Walk on, Call the wolf a lapdog", "Walk on, Walk on, Fling the coin at the troll"),
    stone_turns,
    ("Laugh at the old woman’s shawl", "Walk on, Walk on, Shout up the giant’s nose"),
    (
      "Walk on, Criticize the witch’s baking",
      "Walk on, Pocket Agnes the candle, Walk on, Drop Agnes the candle",
    ),
    (
      "Pocket the golden ball, Walk on, Walk on, Walk on, Pocket the cheese, Swing the signpost off its nail",
      "Walk on, Walk on, Drop the loaf",
    ),
    (
      "Kick the coop to pieces",
      "Pocket Agnes the goose, Walk on, Walk on, Walk on, Bounce the bed to splinters",
    ),
    water_turns,
  ] {
    if number > 0 { tab.click("Next tale") }
    play(tab, agnes, bruno)
    expect tab.is_visible("Happily ever after") and tally(tab) == ["{number + 1}/7"]
  }

  expect tab.has_text(css(".prompt"), "That’s all seven prizes.")
  tab.click("Choose a tale")
  expect tab.count(css(".won")) == 7
}

test "no run of presses breaks the page" {
  set_time_limit(120s)
  tab = open_tab("/")
  tab.run_random_steps(120)
}
