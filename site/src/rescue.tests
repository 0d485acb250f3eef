// What the page shows of the elders once Pip's walk is over.
import test_tabs { BrowserTab, css, open_tab, wait }
import ./rules/scene { Scene }
import ./rules/tales { tales }
import ./rules/things { Elder }
import ./testing/pressing { make_moves, pick, play, press }
import ./testing/reading {
  card, drawn, fireside_title, heading, held_by, narration, saved_wins, title,
}
import ./testing/tellings { lose_the_wolf, prepare_the_stone, prepare_the_wolf, win_the_stone }
import ./testing/ways { playings, walk_after }
import ./words/facts { facts }

with test_tabs

fn cast(tab: BrowserTab) -> List<List<Text>> { [held_by(tab, 1), held_by(tab, 2), held_by(tab, 3)] }

fn turn_to(tab: BrowserTab, place: Str) {
  tab.click("Look at the {place}")
  wait(3s)
}

test "the rescued leave Pip's basket, whether the walk is watched or skipped" {
  tab = open_tab("/")
  prepare_the_wolf(tab)
  tab.click("Send Pip out")
  if each(true, false) { wait(1m) } else { tab.click("Skip to the end") }
  expect cast(tab) == [["is rescued"], ["is rescued"], ["has an empty basket"]]
  expect card(tab, 2) == ["The wolf is too angry to ask anything nicely."]
  expect card(tab, 3).has("Used up: a coin.")
}

fn expect_no_stepping_stone(tab: BrowserTab) {
  expect cast(tab) == [["is rescued"], ["is rescued"], ["key"]]
  expect card(tab, 2) == [
    "The heron asks for a loaf, in return for a coin.",
    "The river can’t be crossed without a stone.",
  ]
  expect card(tab, 3) == ["The bear wants nothing.", "The bed is broken."]
  turn_to(tab, "River")
  expect drawn(tab, ".side.look-river") == 1 and drawn(tab, "[data-item]") == 0
}

test "a river that Agnes has left has no stone" {
  tab = open_tab("/")
  press(tab, ["Tales", "The Stepping Stone"])
  win_the_stone(tab)
  expect_no_stepping_stone(tab)
}

test "the spells hold until Pip's last step is over, and the story remembers them" {
  tab = open_tab("/")
  press(tab, ["Tales", "The Stepping Stone"])
  prepare_the_stone(tab)
  press(tab, ["Send Pip out", "Pause"])
  for _ in 0..9 { tab.click("Next") }
  expect narration(tab) == "The gate swung open for the key."
  expect cast(tab) == [["is a stone"], ["is a goose"], ["key", "Bruno"]]
  expect card(tab, 2).has("Lying here: Agnes the stone.")
  turn_to(tab, "River")
  expect drawn(tab, "[data-item=stone]") == 1

  tab.click("Next")
  expect_no_stepping_stone(tab)
  tab.click("Story")
  expect tab.has_text(css(".storybook"), "Pip hopped across the river on Agnes the stone.")
}

test "a cave that both elders have left is dark again" {
  tab = open_tab("/")
  press(tab, ["Tales", "My Sister, the Candle"])
  play(
    tab,
    "Walk on, Criticize the witch’s baking",
    "Walk on, Pocket Agnes the candle, Walk on, Drop Agnes the candle",
  )
  expect card(tab, 3) == [
    "The troll has been paid, and stands aside.",
    "The cave is too dark to pass without a candle.",
    "Used up: a cheese.",
  ]
  turn_to(tab, "Cave")
  expect drawn(tab, "[data-item]") == 0 and drawn(tab, "[data-obstacle=shut]") == 1
}

fn give_bruno_to_the_giant() -> BrowserTab {
  tab = open_tab("/")
  press(tab, ["Tales", "One Goose Too Many"])
  play(tab, "Walk on, Walk on, Walk on, Bounce the bed to splinters", "Kick the coop to pieces")
  tab
}

test "an elder who was given away stays enchanted, while the other comes home" {
  tab = give_bruno_to_the_giant()
  expect tab.is_visible("A prize, at a price")
  expect cast(tab) == [["is rescued"], ["is a goose"], ["golden ball"]]
  expect card(tab, 2).has("Used up: a goose.")
  expect card(tab, 3) == ["The giant wants nothing.", "Gone for good: Bruno the goose."]
}

test "Pip can eat both elders, and then neither comes home" {
  tab = open_tab("/?fireside=189")
  play(tab, "Pocket the poisoned apple, Mock the crow’s singing", "Bounce the bed to splinters")
  expect heading(tab) == "A prize, at a price" and tab.count(css(".prompt .portrait")) == 2
  expect narration(tab).ends_with("and Agnes and Bruno never came home.")
  expect card(tab, 1).last()
    == some("Gone for good: Agnes the gingerbread doll and Bruno the gingerbread doll.")
  expect title(tab) == fireside_title(189) and saved_wins(tab) == []
}

test "a retelling finds a rescued elder back under the spell" {
  tab = give_bruno_to_the_giant()
  tab.click("Retry only Bruno")
  expect card(tab, 4).has("Lying here: Agnes the goat.") and held_by(tab, 1) == ["is a goat"]
}

test "no spell is broken when Pip is stopped" {
  tab = open_tab("/")
  lose_the_wolf(tab)
  expect narration(tab).starts_with("The wolf asked so nicely")
  expect cast(tab) == [["is a goose"], ["is a goose"], ["cheese", "Agnes", "Bruno"]]
}

// With the prize won, an elder is either rescued or used up. So only ordinary things can be left
// in the basket or on the ground, and all of those have to be.
test "however the prize is reached, the page shows all that Pip left but the rescued" {
  set_time_limit(120s)
  tale = tales[each(0..7)]
  tab = open_tab("/")
  pick(tab, tale)
  tab.set_frame_rate(4)
  tab.click("Send Agnes out")
  for moves in playings(tale.begin(), 2) {
    journey = walk_after(tale, moves)
    if journey.ending is :stopped(_) { continue }
    make_moves(tab, tale, moves)
    tab.click("Skip to the end")

    passings = journey.beats.filter(beat => beat.event == :passes)
    kept = passings[passings.size - 1].basket.filter(item => item.elder is none)
    expect held_by(tab, 3)
      == if kept.is_empty() {
        ["has an empty basket"]
      } else {
        kept.map(item => Text(item.thing.noun))
      }

    for beat in passings {
      left = Scene { ..beat.scene, items: beat.scene.items.filter(item => item.elder is none) }
      expect card(tab, beat.at + 1) == facts(left)
      turn_to(tab, left.place.title)
      expect drawn(tab, ".side.look-{left.place.name}") == 1
      expect drawn(tab, "[data-item]") == left.items.size and drawn(tab, ".enchanted") == 0
    }

    for i, elder in Elder.all {
      is_on_a_card = tab.has_text(css(".road"), elder.title)
      expect (held_by(tab, i + 1) == ["is rescued"]) == not is_on_a_card
    }

    tab.click("Tell it again")
  }
}
