import test_tabs { css, open_tab, wait }
import ./testing/pressing { press, send_elders, watch_pip }
import ./testing/reading { card, narration }
import ./testing/tellings { lose_the_wolf, prepare_the_wolf }

with test_tabs

test "the habits and the whole road are shown before anyone sets out" {
  tab = open_tab("/")
  expect tab.texts(css(".habits li")) == [
    "Picks up anything lying about that isn’t too heavy.",
    "Gives folk what they ask for, if it’s in the basket.",
    "Goes off with anyone who asks nicely.",
  ]
  expect card(tab, 1) == ["The crow asks for a coin.", "The crock has a loaf shut inside."]
  expect card(tab, 2) == ["The wolf nicely asks travelers to leave the road."]
  expect card(tab, 3)
    == ["The troll bars the way and asks for a coin.", "A bridge crosses the river."]
}

test "Pip walks to the prize with no help" {
  tab = open_tab("/")
  prepare_the_wolf(tab)
  tab.click("Send Pip out")
  expect narration(tab) == "Pip came to the meadow."
  wait(1m)
  expect tab.is_visible("Happily ever after")
  expect card(tab, 3).has("Used up: a coin.")
  tab.click("Next tale")
  expect tab.is_visible("Tale 2: The Stepping Stone") and tab.is_visible("Send Agnes out")
}

test "Bruno finds the road as Agnes left it" {
  tab = open_tab("/")
  press(tab, ["Send Agnes out", "Knock over the crock", "Send Bruno out"])
  expect narration(tab) == "Bruno set out, and came to the meadow."
  expect card(tab, 1)[1..] == ["The crock is broken.", "Lying here: a loaf and Agnes the goose."]
  expect tab.texts(css(".failure b")) == ["Offend", "Spend", "Drop"]
  expect tab.is_visible("Pocket Agnes the goose")
}

test "a wrong pair ends badly, and says which habit was to blame" {
  tab = open_tab("/")
  lose_the_wolf(tab)
  expect narration(tab) == "The wolf asked so nicely that Pip went along, and was not seen again."
  expect tab.texts(css(".habits [aria-current]")) == ["Goes off with anyone who asks nicely."]
  expect tab.is_visible("Pip got no further than the wood, and nobody was rescued.")
  expect not tab.is_visible("Next tale")
}

test "a retelling keeps Agnes's failure, or starts from an untouched road" {
  tab = open_tab("/")
  press(tab, ["Send Agnes out", "Walk on", "Call the wolf a lapdog", "Send Bruno out"])
  press(tab, ["Walk on", "Pocket Agnes the frog", "Walk on", "Sniff loudly at the troll"])
  watch_pip(tab)
  tab.click("Retry only Bruno")
  expect tab.is_visible("Bruno at the meadow")
  expect card(tab, 2)
    == ["The wolf is too angry to ask anything nicely.", "Lying here: Agnes the frog."]
  tab.click("Drop the coin")
  watch_pip(tab)
  tab.click("Tell it again")
  expect tab.is_visible("Agnes at the meadow") and tab.is_disabled("Undo")
  expect card(tab, 2) == ["The wolf nicely asks travelers to leave the road."]
}

test "Undo takes back one move, even across turns" {
  tab = open_tab("/")
  press(tab, ["Send Agnes out", "Walk on", "Call the wolf a lapdog", "Send Bruno out", "Undo"])
  expect tab.is_visible("Agnes at the wood")
  expect card(tab, 2) == ["The wolf nicely asks travelers to leave the road."]
}

test "Pip's walk can be paused and stepped, and the cards don't run ahead of it" {
  tab = open_tab("/")
  prepare_the_wolf(tab)
  press(tab, ["Send Pip out", "Pause", "Next", "Next"])
  wait(1m)
  expect narration(tab) == "Pip came to the wood."
    and card(tab, 2).has("Lying here: Agnes the frog.")
  tab.click("Next")
  expect narration(tab) == "Pip picked up Agnes the frog." and card(tab, 2).size == 1
  tab.click("Play")
  wait(1m)
  expect tab.is_visible("Happily ever after")
}

test "no run of presses breaks the page" {
  set_time_limit(120s)
  tab = open_tab("/")
  tab.run_random_steps(120)
}

test "an elder becomes what the stop's card said they would" {
  tab = open_tab("/")
  expect tab.texts(css(".spell"))
    == ["Fail here: become a goose", "Fail here: become a frog", "Fail here: become a goat"]
  press(tab, ["Send Agnes out", "Walk on", "Walk on"])
  expect tab.is_visible("Fail here, and become a goat")
  tab.click("Drop the cheese")
  expect tab.is_visible("Agnes is a goat")
}

test "cards say where to fail only while an elder has yet to" {
  tab = open_tab("/")
  press(tab, ["Tales", "One Goose Too Many"])
  send_elders(
    tab,
    "Walk on, Walk on, Walk on, Bounce the bed to splinters",
    "Kick the coop to pieces",
  )
  expect not tab.has_text(css(".road"), "Fail here")
  tab.click("Undo")
  expect tab.texts(css(".stop")).count(said => said.contains("Fail here")) == 5
  for label in ["Kick the coop to pieces", "Send Pip out", "Skip to the end"] {
    tab.click(label)
    expect not tab.has_text(css(".road"), "Fail here")
  }
}
