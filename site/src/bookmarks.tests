import random
import test_tabs { BrowserTab, css, open_tab, wait }
import ./fireside/book
import ./rules/tale { Tale }
import ./rules/tales { tales }
import ./testing/pressing {
  offend_the_first_folk, open_fireside, pick, play_answer, press, presses_for, watch_pip,
}
import ./testing/reading {
  card, counts, entry, fireside_title, half_told_entries, heading, held_by, in_the_list,
  is_anything_lying_at, marked_tales, narration, tally, title,
}
import ./testing/tellings {
  lose_the_wolf, make_agnes_a_stepping_stone, make_six_moves_for_the_water, prepare_the_stone,
  prepare_the_wolf, win_the_wolf,
}
import ./testing/ways { walk_after }

with test_tabs

test "each tale goes on from where it was left" {
  tab = open_tab("/")
  make_agnes_a_stepping_stone(tab)
  press(tab, ["Tales", "The Wolf and the Toll", "Send Agnes out", "Walk on"])
  expect marked_tales(tab) == ["1. The Wolf and the Toll", "2. The Stepping Stone"]
  press(tab, ["Tales", "The Stepping Stone, half told"])
  expect heading(tab) == "Agnes is a stone" and tab.is_visible("Send Bruno out")
  press(tab, ["Tales", "The Wolf and the Toll, half told"])
  expect heading(tab) == "Agnes at the wood"
}

test "a tale comes back with the tree turned to the action, and Undo goes back to the start" {
  tab = open_tab("/")
  make_six_moves_for_the_water(tab)
  press(tab, ["Look at the Cliff", "Tales", "A Fair Exchange", "Look at the Gate"])
  press(tab, ["Tales", "The Water of Life, half told"])
  expect tab.texts(css(".in-view h3")) == ["2. Crossroads"]
  for _ in 0..6 { tab.click("Undo") }
  expect heading(tab) == "Agnes at the orchard" and tab.is_disabled("Undo")
}

test "Next tale goes on from where that one was left, with Pip's walk paused" {
  tab = open_tab("/")
  press(tab, ["Tales", "The Stepping Stone"])
  prepare_the_stone(tab)
  press(tab, ["Send Pip out", "Next", "Next", "Tales", "The Wolf and the Toll"])
  win_the_wolf(tab)
  tab.click("Next tale")
  wait(1m)
  expect narration(tab) == "Pip came to the river." and tally(tab) == ["1/7"]
  tab.click("Play")
  wait(1m)
  expect heading(tab) == "Happily ever after" and tally(tab) == ["2/7"]
}

test "a finished tale starts afresh, whether or not it's the one that's on" {
  tab = open_tab("/")
  win_the_wolf(tab)
  if each(true, false) { tab.click("Next tale") }
  press(tab, ["Tales", "The Wolf and the Toll, won"])
  expect tab.is_visible("Send Agnes out") and tally(tab) == ["1/7"]
}

test "an unhappy ending comes back with its buttons" {
  tab = open_tab("/")
  lose_the_wolf(tab)
  tab.reload()
  expect heading(tab) == "That’s not how the story goes" and tally(tab) == ["0/7"]
  tab.click("Retry only Bruno")
  expect heading(tab) == "Bruno at the meadow" and held_by(tab, 2) == ["coin"]
  expect card(tab, 1).has("Lying here: a cheese and Agnes the goose.")
}

test "what a retelling took back stays taken back" {
  (button, expected) =
    each(("Retry only Bruno", "Bruno at the meadow"), ("Tell it again", "Agnes at the meadow"))

  tab = open_tab("/")
  lose_the_wolf(tab)
  tab.click(button)
  tab.reload()
  expect heading(tab) == expected
}

test "a walk that was running comes back paused, at the step that it had got to" {
  tab = open_tab("/")
  prepare_the_wolf(tab)
  tab.click("Send Pip out")
  wait(4s)
  expect narration(tab) == "Pip came to the wood."
  tab.reload()
  wait(1m)
  expect narration(tab) == "Pip came to the wood." and tab.is_visible("Play")
}

test "what Undo took back stays taken back" {
  tab = open_tab("/")
  make_six_moves_for_the_water(tab)
  press(tab, ["Tales", "The Water of Life, half told"])
  tab.reload()
  expect is_anything_lying_at(tab, 3)
  press(tab, ["Undo", "Undo"])
  tab.reload()
  expect heading(tab) == "Agnes at the river" and not is_anything_lying_at(tab, 3)
  expect held_by(tab, 1) == ["loaf", "poisoned apple", "coin"]
}

test "tabs on different tales keep each other's tellings" {
  (first, second) = (open_tab("/"), open_tab("/"))
  make_agnes_a_stepping_stone(first)
  make_six_moves_for_the_water(second)
  expect heading(first) == "Agnes is a stone"

  third = open_tab("/")
  expect marked_tales(third) == ["2. The Stepping Stone", "7. The Water of Life"]
  press(third, ["Tales", "The Stepping Stone, half told"])
  expect heading(third) == "Agnes is a stone"
  press(third, ["Tales", "The Water of Life, half told"])
  expect heading(third) == "Bruno at the crossroads"
}

test "of two tabs on one tale, the last to act is saved, and neither moves the other's stage" {
  (first, second) = (open_tab("/"), open_tab("/"))
  press(first, ["Send Agnes out", "Walk on"])
  press(second, ["Send Agnes out", "Drop the cheese"])
  first.click("Walk on")
  expect heading(first) == "Agnes at the river" and heading(second) == "Agnes is a goose"

  // Looking about, closing the list and leaving the tale aren't acts in it.
  press(second, ["Look at the River", "Tales", "The Wolf and the Toll, half told"])
  expect heading(second) == "Agnes is a goose"
  press(second, ["Tales", "The Stepping Stone", "Tales", "The Wolf and the Toll, half told"])
  expect heading(second) == "Agnes at the river"
}

test "two walks that run at once in different tabs are both kept" {
  (first, second) = (open_tab("/"), open_tab("/"))
  prepare_the_wolf(first)
  press(second, ["Tales", "The Stepping Stone"])
  prepare_the_stone(second)
  for tab in [first, second] { tab.click("Send Pip out") }
  wait(4s)
  for tab in [first, second] { tab.reload() }
  expect narration(first) == "Pip came to the wood."
  expect narration(second) == "Pip came to the river."
}

test "a telling that the rules couldn't have produced is dropped, and nothing else is" {
  tab = open_tab("/")
  win_the_wolf(tab)
  make_agnes_a_stepping_stone(tab)
  make_six_moves_for_the_water(tab)
  saved = tab.stored(:local, "telling/harp") else panic("the telling wasn't saved")
  tab.store(:local, "telling/harp", saved.replace(`"walk_on"`, `"walk_on","walk_on"`))
  tab.reload()
  expect tab.is_visible("Tale 7: The Water of Life") and heading(tab) == "Bruno at the crossroads"
  expect tally(tab) == ["1/7"] and marked_tales(tab) == ["7. The Water of Life"]
  press(tab, ["Tales", "The Stepping Stone"])
  expect tab.is_visible("Send Agnes out")
}

test "the tale that was on starts afresh if its telling can't be read" {
  tab = open_tab("/")
  make_six_moves_for_the_water(tab)
  tab.store(:local, "telling/water", `{"moves":[`)
  tab.reload()
  expect tab.is_visible("Tale 7: The Water of Life") and tab.is_visible("Send Agnes out")
}

test "if the browser won't save, tellings are kept for as long as the page is open" {
  tab = open_tab("/")
  press(tab, ["Send Agnes out", "Walk on"])
  tab.set_storage_full(true)
  tab.click("Walk on")
  make_agnes_a_stepping_stone(tab)
  make_six_moves_for_the_water(tab)
  expect marked_tales(tab).size == 3
  press(tab, ["Tales", "The Stepping Stone, half told"])
  expect heading(tab) == "Agnes is a stone"
  press(tab, ["Tales", "The Wolf and the Toll, half told"])
  expect heading(tab) == "Agnes at the river"
}

test "a telling that was finished while the browser wouldn't save starts afresh" {
  tab = open_tab("/")
  prepare_the_wolf(tab)
  tab.set_storage_full(true)
  watch_pip(tab)
  tab.click("Next tale")
  expect marked_tales(tab) == []
  press(tab, ["Tales", css("dialog li:first-child button")])
  expect tab.is_visible("Tale 1: The Wolf and the Toll") and tab.is_visible("Send Agnes out")
}

test "a telling that couldn't be saved gives way to a later one from this tab" {
  tab = open_tab("/")
  press(tab, ["Send Agnes out", "Walk on"])
  tab.set_storage_full(true)
  tab.click("Walk on")
  tab.set_storage_full(false)
  press(tab, ["Undo", "Tales", "The Stepping Stone", "Tales", "The Wolf and the Toll, half told"])
  expect heading(tab) == "Agnes at the wood"
}

test "a telling that couldn't be saved gives way to a later one from another tab" {
  (first, second) = (open_tab("/"), open_tab("/"))
  first.set_storage_full(true)
  press(first, ["Send Agnes out", "Walk on", "Tales", "The Stepping Stone"])
  first.set_storage_full(false)
  press(second, ["Send Agnes out", "Drop the cheese"])
  press(first, ["Tales", "The Wolf and the Toll, half told"])
  expect heading(first) == "Agnes is a goose"
}

test "a saved telling that nearly fills the browser's storage is dropped like any other" {
  tab = open_tab("/")
  moves = `"walk_on",`.repeat(400_000)
  tab.store(:local, "telling/bird", `{"phase":"choosing","moves":[` + moves + `"walk_on"]}`)
  tab.reload()
  expect tab.is_visible("Send Agnes out") and marked_tales(tab) == []
}

test "tales that share a prize share nothing else" {
  expect book.tale(9).prize == :harp and book.tale(10).prize == :harp
  tab = open_tab("/")
  press(tab, ["Tales", "The Stepping Stone", "Send Agnes out", "Walk on", "Drop the key"])
  open_fireside(tab, 10)
  offend_the_first_folk(tab)
  open_fireside(tab, 9)
  offend_the_first_folk(tab)
  tab.reload()
  expect title(tab) == fireside_title(9) and tab.is_visible("Send Bruno out")
  expect half_told_entries(tab) == [entry(9), entry(10)]
  expect in_the_list(tab, "button:has(.half-told) b") == ["2. The Stepping Stone"]

  tab.click("Undo")
  play_answer(tab, book.tale(9))
  expect half_told_entries(tab) == [entry(10)]
  press(tab, ["Tales", entry(10)])
  expect title(tab) == fireside_title(10) and tab.is_visible("Send Bruno out")
  press(tab, ["Tales", "The Stepping Stone, half told"])
  expect heading(tab) == "Agnes is a stone" and tally(tab) == ["0/7"]
}

test "a save from before the fireside tales opens as it did" {
  tab = open_tab("/")
  tab.store(:local, "prizes", `{"prizes":["bird","harp"]}`)
  tab.store(:local, "last-on", "water")
  tab.store(
    :local,
    "telling/water",
    `{"moves":[{"pocket":{"thing":"apple"}},{"pocket":{"thing":"coin"}},"walk_on","walk_on",`
      + `{"blunder":{"drop":{"thing":"coin"}}},"walk_on"],"phase":"choosing"}`,
  )
  tab.reload()
  expect title(tab) == "Tale 7: The Water of Life" and heading(tab) == "Bruno at the crossroads"
  expect tally(tab) == ["2/7"] and half_told_entries(tab) == []
  expect counts(tab) == ["0 of 300", "0 of 300", "0 of 300"]
}

// What a browser that goes away is compared on, with one that never does. It leaves out the stage,
// where the tree may still be turning.
fn all_that_is_said(tab: BrowserTab) -> List<Text> {
  tab.click("Story")
  told = tab.texts(css(".storybook"))
  tab.click("Close")
  told + tab.texts(css(".tale-title, .cast, .narration, .cards, .road, .in-view h3, [disabled]"))
}

// The seven, and then a fireside tale that has the same prize as the second.
const playlist: List<Tale> = tales.map(tale => Tale { ..tale }) + [book.tale(601)]

// The buttons that play a tale's answer, up to Pip's last step.
fn presses_to_win(tale: Tale) -> List<Text> {
  steps = List.filled(walk_after(tale, tale.answer).beats.size - 1, Text("Next"))
  [Text("Send Agnes out")] + presses_for(tale, tale.answer).flat_map(labels => labels) + steps
}

test "a tale that's left after every step is just as if it had never been" {
  set_time_limit(120s)
  index = each(0..8)
  (stayer, rover) = (open_tab("/", browser: "stayer"), open_tab("/", browser: "rover"))
  for tab in [stayer, rover] { pick(tab, playlist[index]) }

  for label in presses_to_win(playlist[index]) {
    for tab in [stayer, rover] { tab.click(label) }
    expected = all_that_is_said(stayer)
    rover.reload()
    expect all_that_is_said(rover) == expected
    pick(rover, playlist[(index + 1) % 7])
    pick(rover, playlist[index])
    expect all_that_is_said(rover) == expected
  }

  wait(3s)
  expect rover.screen() == stayer.screen()
  rover.click("Next")
  expect rover.is_visible("Happily ever after")
}

// Presses one of the prompter's buttons that stay within the tale, and keeps Pip from running on.
fn press_one(tab: BrowserTab, roll: Int) {
  offered = tab.texts(css(".prompt button:enabled:not(.failure), .failure span"))
  labels = offered.filter(label => label is not ("Play" | "Hint" | "Next tale"))
  tab.click(labels[roll % labels.size])
  if tab.is_visible("Pause") { tab.click("Pause") }
}

test "whatever is pressed in two tales, each is as if it had a browser to itself" {
  set_time_limit(120s)
  (seed, pair) = each((1, [0, 1]), (2, [0, 1]), (3, [0, 1]), (4, [7, 1]))
  var dice = random.new(seed)
  stayers = [open_tab("/", browser: "first"), open_tab("/", browser: "second")]
  for i, tab in stayers { pick(tab, playlist[pair[i]]) }
  rover = open_tab("/", browser: "rover")
  pick(rover, playlist[pair[0]])
  var on = 0
  for _ in 0..50 {
    match dice.below(6) {
      0 => rover.reload()
      1 => {
        on = dice.below(2)
        pick(rover, playlist[pair[on]])
      }
      else => {
        roll = dice.below(100)
        for tab in [rover, stayers[on]] { press_one(tab, roll) }
      }
    }

    expect all_that_is_said(rover) == all_that_is_said(stayers[on])

    // A finished tale would start afresh on being left, so it's begun again in both.
    if rover.is_visible("Happily ever after") {
      for tab in [rover, stayers[on]] { pick(tab, playlist[pair[on]]) }
    }
  }
}
