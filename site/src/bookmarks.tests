import test_tabs { BrowserTab, css, open_tab, role, wait }
import ./fireside/book
import ./testing/pressing { offend_the_first_folk, open_fireside, play_answer, press, watch_pip }
import ./testing/reading {
  card, counts, drawn, entry, fireside_title, half_told_entries, heading, held_by, in_the_list,
  marked_tales, narration, tally, title,
}
import ./testing/tellings {
  lose_the_wolf, make_agnes_a_stepping_stone, make_six_moves_for_the_water, prepare_the_stone,
  prepare_the_wolf, win_the_stone, win_the_wolf,
}

with test_tabs

fn is_anything_lying_at(tab: BrowserTab, stop: Int) -> Bool {
  card(tab, stop).any(line => line.starts_with("Lying here"))
}

test "each tale goes on from where it was left" {
  tab = open_tab("/")
  make_agnes_a_stepping_stone(tab)
  press(tab, ["Tales", "The Wolf and the Toll", "Send Agnes out", "Walk on"])
  expect marked_tales(tab) == ["1. The Wolf and the Toll", "2. The Stepping Stone"]
  press(tab, ["Tales", "The Stepping Stone, half told"])
  expect heading(tab) == "Agnes is a stone" and tab.is_visible("Send Bruno out")
  press(tab, ["Tales", "The Wolf and the Toll, half told"])
  expect heading(tab) == "Agnes at the wood"
}

test "picking the tale that's on only closes the list" {
  tab = open_tab("/")
  make_six_moves_for_the_water(tab)
  press(tab, ["Look at the Cliff", "Tales", "The Water of Life, half told"])
  expect heading(tab) == "Bruno at the crossroads" and tab.count(css("dialog")) == 0
  expect tab.texts(css(".in-view h3")) == ["5. Cliff"]
}

test "a tale comes back with the tree turned to the action, and Undo goes back to the start" {
  tab = open_tab("/")
  make_six_moves_for_the_water(tab)
  press(tab, ["Look at the Cliff", "Tales", "A Fair Exchange", "Look at the Gate"])
  press(tab, ["Tales", "The Water of Life, half told"])
  expect tab.texts(css(".in-view h3")) == ["2. Crossroads"]
  for _ in 0..6 { tab.click("Undo") }
  expect heading(tab) == "Agnes at the orchard" and tab.is_disabled("Undo")
}

test "Next tale goes on from where that one was left, with Pip's walk paused" {
  tab = open_tab("/")
  press(tab, ["Tales", "The Stepping Stone"])
  prepare_the_stone(tab)
  press(tab, ["Send Pip out", "Next", "Next", "Tales", "The Wolf and the Toll"])
  win_the_wolf(tab)
  tab.click("Next tale")
  wait(1m)
  expect narration(tab) == "Pip came to the river." and tally(tab) == ["1/7"]
  tab.click("Play")
  wait(1m)
  expect heading(tab) == "Happily ever after" and tally(tab) == ["2/7"]
}

test "a finished tale starts afresh, whether or not it's the one that's on" {
  tab = open_tab("/")
  win_the_wolf(tab)
  if each(true, false) { tab.click("Next tale") }
  press(tab, ["Tales", "The Wolf and the Toll, won"])
  expect tab.is_visible("Send Agnes out") and tally(tab) == ["1/7"]
}

test "an unhappy ending comes back with its buttons" {
  tab = open_tab("/")
  lose_the_wolf(tab)
  tab.reload()
  expect heading(tab) == "That’s not how the story goes" and tally(tab) == ["0/7"]
  tab.click("Retry only Bruno")
  expect heading(tab) == "Bruno at the meadow" and held_by(tab, 2) == ["coin"]
  expect card(tab, 1).has("Lying here: a cheese and Agnes the goose.")
}

test "what a retelling took back stays taken back" {
  (button, expected) =
    each(("Retry only Bruno", "Bruno at the meadow"), ("Tell it again", "Agnes at the meadow"))

  tab = open_tab("/")
  lose_the_wolf(tab)
  tab.click(button)
  tab.reload()
  expect heading(tab) == expected
}

test "a walk that was running comes back paused, at the step that it had got to" {
  tab = open_tab("/")
  prepare_the_wolf(tab)
  tab.click("Send Pip out")
  wait(4s)
  expect narration(tab) == "Pip came to the wood."
  tab.reload()
  wait(1m)
  expect narration(tab) == "Pip came to the wood." and tab.is_visible("Play")
}

test "a reload opens the tale that was on, and it plays on to its prize" {
  tab = open_tab("/")
  make_six_moves_for_the_water(tab)
  tab.reload()
  expect tab.is_visible("Tale 7: The Water of Life") and heading(tab) == "Bruno at the crossroads"
  expect drawn(tab, ".side") == 1 and drawn(tab, ".side.look-crossroads") == 1
  expect held_by(tab, 2) == ["cheese"] and not is_anything_lying_at(tab, 1)
  expect card(tab, 3).has("Lying here: a coin and Agnes the stone.")
  press(tab, ["Walk on", "Walk on", "Walk on", "Shout up the giant’s nose", "Send Pip out"])
  wait(2m)
  expect heading(tab) == "Happily ever after" and tally(tab) == ["1/7"]
}

test "what Undo took back stays taken back" {
  tab = open_tab("/")
  make_six_moves_for_the_water(tab)
  press(tab, ["Tales", "The Water of Life, half told"])
  tab.reload()
  expect is_anything_lying_at(tab, 3)
  press(tab, ["Undo", "Undo"])
  tab.reload()
  expect heading(tab) == "Agnes at the river" and not is_anything_lying_at(tab, 3)
  expect held_by(tab, 1) == ["loaf", "poisoned apple", "coin"]
}

test "a reload keeps a paused walk, but leaves a finished tale for the first that isn't won" {
  tab = open_tab("/")
  prepare_the_wolf(tab)
  press(tab, ["Send Pip out", "Pause", "Next", "Next"])
  tab.reload()
  wait(1m)
  expect narration(tab) == "Pip came to the wood." and tab.is_visible("Play")
  expect tally(tab) == ["0/7"]
  tab.click("Skip to the end")
  expect tally(tab) == ["1/7"]
  tab.reload()
  expect tab.is_visible("Tale 2: The Stepping Stone") and marked_tales(tab) == []
  press(tab, ["Tales", "The Wolf and the Toll, won"])
  expect tab.is_visible("Send Agnes out")

  // It's been begun again, so it's no longer finished.
  tab.reload()
  expect tab.is_visible("Tale 1: The Wolf and the Toll") and tab.is_visible("Send Agnes out")
}

test "the first tale that isn't won also goes on from where it was left" {
  tab = open_tab("/")
  press(tab, ["Send Agnes out", "Walk on", "Tales", "The Stepping Stone"])
  win_the_stone(tab)
  tab.reload()
  expect tab.is_visible("Tale 1: The Wolf and the Toll") and heading(tab) == "Agnes at the wood"
}

test "each tab reloads into its own tale, and a new tab opens the last that was played" {
  (first, second) = (open_tab("/"), open_tab("/"))
  make_agnes_a_stepping_stone(first)
  make_six_moves_for_the_water(second)
  first.reload()
  expect heading(first) == "Agnes is a stone"
  expect heading(open_tab("/")) == "Bruno at the crossroads"
  first.click("Send Bruno out")
  expect heading(open_tab("/")) == "Bruno at the orchard"
}

test "a last tale that can't be read gives way to the first that isn't won" {
  tab = open_tab("/")
  tab.store(:local, "prizes", `{"prizes":["bird"]}`)
  tab.store(:local, "last-on", "spoon")
  tab.reload()
  expect tab.is_visible("Tale 2: The Stepping Stone")
}

test "a tale is half told from its first move until it's finished or all taken back" {
  tab = open_tab("/")
  tab.click("Send Agnes out")
  expect marked_tales(tab) == []
  tab.click("Walk on")
  expect marked_tales(tab) == ["1. The Wolf and the Toll"]
  press(tab, ["Undo", "Drop the cheese", "Send Bruno out", "Drop the coin"])
  watch_pip(tab)
  expect marked_tales(tab) == ["1. The Wolf and the Toll"]
  tab.click("Tell it again")
  expect marked_tales(tab) == []
}

test "a tale can be both won and half told" {
  tab = open_tab("/")
  win_the_wolf(tab)
  press(tab, ["Tell it again", "Walk on", "Tales"])
  expect tab.texts(role(:button, "The Wolf and the Toll, won, half told"))
    == ["1. The Wolf and the Toll The Golden Bird is won · half told"]
}

test "tabs on different tales keep each other's tellings" {
  (first, second) = (open_tab("/"), open_tab("/"))
  make_agnes_a_stepping_stone(first)
  make_six_moves_for_the_water(second)
  expect heading(first) == "Agnes is a stone"

  third = open_tab("/")
  expect marked_tales(third) == ["2. The Stepping Stone", "7. The Water of Life"]
  press(third, ["Tales", "The Stepping Stone, half told"])
  expect heading(third) == "Agnes is a stone"
  press(third, ["Tales", "The Water of Life, half told"])
  expect heading(third) == "Bruno at the crossroads"
}

test "of two tabs on one tale, the last to act is saved, and neither moves the other's stage" {
  (first, second) = (open_tab("/"), open_tab("/"))
  press(first, ["Send Agnes out", "Walk on"])
  press(second, ["Send Agnes out", "Drop the cheese"])
  first.click("Walk on")
  expect heading(first) == "Agnes at the river" and heading(second) == "Agnes is a goose"

  // Looking about, closing the list and leaving the tale aren't acts in it.
  press(second, ["Look at the River", "Tales", "The Wolf and the Toll, half told"])
  expect heading(second) == "Agnes is a goose"
  press(second, ["Tales", "The Stepping Stone", "Tales", "The Wolf and the Toll, half told"])
  expect heading(second) == "Agnes at the river"
}

test "two walks that run at once in different tabs are both kept" {
  (first, second) = (open_tab("/"), open_tab("/"))
  prepare_the_wolf(first)
  press(second, ["Tales", "The Stepping Stone"])
  prepare_the_stone(second)
  for tab in [first, second] { tab.click("Send Pip out") }
  wait(4s)
  for tab in [first, second] { tab.reload() }
  expect narration(first) == "Pip came to the wood."
  expect narration(second) == "Pip came to the river."
}

test "an open list keeps up with another tab" {
  (first, second) = (open_tab("/"), open_tab("/"))
  first.click("Tales")
  make_agnes_a_stepping_stone(second)
  expect first.is_visible("The Stepping Stone, half told")
}

test "a telling that the rules couldn't have produced is dropped, and nothing else is" {
  tab = open_tab("/")
  win_the_wolf(tab)
  make_agnes_a_stepping_stone(tab)
  make_six_moves_for_the_water(tab)
  saved = tab.stored(:local, "telling/harp") else panic("the telling wasn't saved")
  tab.store(:local, "telling/harp", saved.replace(`"walk_on"`, `"walk_on","walk_on"`))
  tab.reload()
  expect tab.is_visible("Tale 7: The Water of Life") and heading(tab) == "Bruno at the crossroads"
  expect tally(tab) == ["1/7"] and marked_tales(tab) == ["7. The Water of Life"]
  press(tab, ["Tales", "The Stepping Stone"])
  expect tab.is_visible("Send Agnes out")
}

test "the tale that was on starts afresh if its telling can't be read" {
  tab = open_tab("/")
  make_six_moves_for_the_water(tab)
  tab.store(:local, "telling/water", `{"moves":[`)
  tab.reload()
  expect tab.is_visible("Tale 7: The Water of Life") and tab.is_visible("Send Agnes out")
}

test "if the browser won't save, tellings are kept for as long as the page is open" {
  tab = open_tab("/")
  press(tab, ["Send Agnes out", "Walk on"])
  tab.set_storage_full(true)
  tab.click("Walk on")
  make_agnes_a_stepping_stone(tab)
  make_six_moves_for_the_water(tab)
  expect marked_tales(tab).size == 3
  press(tab, ["Tales", "The Stepping Stone, half told"])
  expect heading(tab) == "Agnes is a stone"
  press(tab, ["Tales", "The Wolf and the Toll, half told"])
  expect heading(tab) == "Agnes at the river"
}

test "a telling that was finished while the browser wouldn't save starts afresh" {
  tab = open_tab("/")
  prepare_the_wolf(tab)
  tab.set_storage_full(true)
  watch_pip(tab)
  tab.click("Next tale")
  expect marked_tales(tab) == []
  press(tab, ["Tales", css("dialog li:first-child button")])
  expect tab.is_visible("Tale 1: The Wolf and the Toll") and tab.is_visible("Send Agnes out")
}

test "a telling that couldn't be saved gives way to a later one from this tab" {
  tab = open_tab("/")
  press(tab, ["Send Agnes out", "Walk on"])
  tab.set_storage_full(true)
  tab.click("Walk on")
  tab.set_storage_full(false)
  press(tab, ["Undo", "Tales", "The Stepping Stone", "Tales", "The Wolf and the Toll, half told"])
  expect heading(tab) == "Agnes at the wood"
}

test "a telling that couldn't be saved gives way to a later one from another tab" {
  (first, second) = (open_tab("/"), open_tab("/"))
  first.set_storage_full(true)
  press(first, ["Send Agnes out", "Walk on", "Tales", "The Stepping Stone"])
  first.set_storage_full(false)
  press(second, ["Send Agnes out", "Drop the cheese"])
  press(first, ["Tales", "The Wolf and the Toll, half told"])
  expect heading(first) == "Agnes is a goose"
}

test "a saved telling that nearly fills the browser's storage is dropped like any other" {
  tab = open_tab("/")
  moves = `"walk_on",`.repeat(400_000)
  tab.store(:local, "telling/bird", `{"phase":"choosing","moves":[` + moves + `"walk_on"]}`)
  tab.reload()
  expect tab.is_visible("Send Agnes out") and marked_tales(tab) == []
}

test "tales that share a prize share nothing else" {
  expect book.tale(9).prize == :harp and book.tale(10).prize == :harp
  tab = open_tab("/")
  press(tab, ["Tales", "The Stepping Stone", "Send Agnes out", "Walk on", "Drop the key"])
  open_fireside(tab, 10)
  offend_the_first_folk(tab)
  open_fireside(tab, 9)
  offend_the_first_folk(tab)
  tab.reload()
  expect title(tab) == fireside_title(9) and tab.is_visible("Send Bruno out")
  expect half_told_entries(tab) == [entry(9), entry(10)]
  expect in_the_list(tab, "button:has(.half-told) b") == ["2. The Stepping Stone"]

  tab.click("Undo")
  play_answer(tab, book.tale(9))
  expect half_told_entries(tab) == [entry(10)]
  press(tab, ["Tales", entry(10)])
  expect title(tab) == fireside_title(10) and tab.is_visible("Send Bruno out")
  press(tab, ["Tales", "The Stepping Stone, half told"])
  expect heading(tab) == "Agnes is a stone" and tally(tab) == ["0/7"]
}

test "a save from before the fireside tales opens as it did" {
  tab = open_tab("/")
  tab.store(:local, "prizes", `{"prizes":["bird","harp"]}`)
  tab.store(:local, "last-on", "water")
  tab.store(
    :local,
    "telling/water",
    `{"moves":[{"pocket":{"thing":"apple"}},{"pocket":{"thing":"coin"}},"walk_on","walk_on",`
      + `{"blunder":{"drop":{"thing":"coin"}}},"walk_on"],"phase":"choosing"}`,
  )
  tab.reload()
  expect title(tab) == "Tale 7: The Water of Life" and heading(tab) == "Bruno at the crossroads"
  expect tally(tab) == ["2/7"] and half_told_entries(tab) == []
  expect counts(tab) == ["0 of 300", "0 of 300", "0 of 300"]
}

test "typing the number of the tale that's on only closes the list" {
  tab = open_tab("/")
  open_fireside(tab, 1)
  press(tab, ["Send Agnes out", "Walk on", "Look at the Cave"])
  open_fireside(tab, 1)
  expect heading(tab) == "Agnes at the cottage" and tab.texts(css(".in-view h3")) == ["3. Cave"]
}

test "each tab reloads into its own fireside tale, and a new tab opens the last that was played" {
  (first, second) = (open_tab("/"), open_tab("/"))
  open_fireside(first, 1)
  open_fireside(second, 2)
  first.reload()
  expect title(first) == fireside_title(1) and title(open_tab("/")) == fireside_title(2)
  offend_the_first_folk(first)
  expect heading(open_tab("/")) == "Agnes is a goose"
}
