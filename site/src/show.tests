import test_tabs { css, open_tab, wait }
import ./testing/pressing { open_fireside, press }
import ./testing/reading { card, heading, narration, tally }
import ./testing/tellings { make_six_moves_for_the_water, prepare_the_wolf }

with test_tabs

test "Bruno finds the road as Agnes left it" {
  tab = open_tab("/")
  press(tab, ["Send Agnes out", "Knock over the crock", "Send Bruno out"])
  expect narration(tab) == "Bruno set out, and came to the meadow."
  expect card(tab, 1)[1..] == ["The crock is broken.", "Lying here: a loaf and Agnes the goose."]
  expect tab.texts(css(".failure b")) == ["Offend", "Spend", "Drop"]
  expect tab.is_visible("Pocket Agnes the goose")
}

test "Undo takes back one move, even across turns" {
  tab = open_tab("/")
  press(tab, ["Send Agnes out", "Walk on", "Call the wolf a lapdog", "Send Bruno out", "Undo"])
  expect tab.is_visible("Agnes at the wood")
  expect card(tab, 2) == ["The wolf nicely asks travelers to leave the road."]
}

test "Pip's walk can be paused and stepped, and the cards don't run ahead of it" {
  tab = open_tab("/")
  prepare_the_wolf(tab)
  press(tab, ["Send Pip out", "Pause", "Next", "Next"])
  wait(1m)
  expect narration(tab) == "Pip came to the wood."
    and card(tab, 2).has("Lying here: Agnes the frog.")
  tab.click("Next")
  expect narration(tab) == "Pip picked up Agnes the frog." and card(tab, 2).size == 1
  tab.click("Play")
  wait(1m)
  expect tab.is_visible("Happily ever after")
}

test "looking away from Pip pauses the walk" {
  tab = open_tab("/")
  prepare_the_wolf(tab)
  press(tab, ["Send Pip out", "Look at the River"])
  wait(1m)
  expect narration(tab) == "Pip came to the meadow." and tab.is_visible("Play")
}

test "looking at Pip's own stop doesn't pause the walk, and Play turns the tree back to it" {
  tab = open_tab("/")
  prepare_the_wolf(tab)
  press(tab, ["Send Pip out", "Look at the Meadow"])
  expect tab.is_visible("Pause")
  tab.click("Look at the River")
  expect tab.is_visible("Play") and tab.texts(css(".in-view h3")) == ["3. River"]
  tab.click("Play")
  expect tab.texts(css(".in-view h3")) == ["1. Meadow"]
  wait(1m)
  expect heading(tab) == "Happily ever after"
}

test "changing tales in the middle of Pip's walk leaves nothing running" {
  tab = open_tab("/")
  prepare_the_wolf(tab)
  press(tab, ["Send Pip out", "Next", "Tales", "The Water of Life"])
  wait(1m)
  expect tab.is_visible("Send Agnes out") and tally(tab) == ["0/7"]
  expect tab.count(css(".stop")) == 5
}

test "picking the tale that's on only closes the list" {
  tab = open_tab("/")
  make_six_moves_for_the_water(tab)
  press(tab, ["Look at the Cliff", "Tales", "The Water of Life, half told"])
  expect heading(tab) == "Bruno at the crossroads" and tab.count(css("dialog")) == 0
  expect tab.texts(css(".in-view h3")) == ["5. Cliff"]
}

test "typing the number of the tale that's on only closes the list" {
  tab = open_tab("/")
  open_fireside(tab, 1)
  press(tab, ["Send Agnes out", "Walk on", "Look at the Cave"])
  open_fireside(tab, 1)
  expect heading(tab) == "Agnes at the cottage" and tab.texts(css(".in-view h3")) == ["3. Cave"]
}
