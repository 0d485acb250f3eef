// Trying a tale again: from the start, or for one elder, with Bruno sent out as before.
import test_tabs { BrowserTab, css, open_tab }
import ./testing/pressing { as_before, open_fireside, play, press, watch_pip }
import ./testing/reading {
  buttons, card, expect_stopped_at, heading, held_by, marked_tales, tally, thwarted,
}
import ./testing/tellings { lose_by_agnes, prize_at_a_price }

with test_tabs

test "a retelling keeps Agnes's failure, or starts from an untouched road" {
  tab = open_tab("/")
  press(tab, ["Send Agnes out", "Walk on", "Call the wolf a lapdog", "Send Bruno out"])
  press(tab, ["Walk on", "Pocket Agnes the frog", "Walk on", "Sniff loudly at the troll"])
  watch_pip(tab)
  tab.click("Retry only Bruno")
  expect tab.is_visible("Bruno at the meadow")
  expect card(tab, 2)
    == ["The wolf is too angry to ask anything nicely.", "Lying here: Agnes the frog."]
  tab.click("Drop the coin")
  watch_pip(tab)
  tab.click("Tell it again")
  expect tab.is_visible("Agnes at the meadow") and tab.is_disabled("Undo")
  expect card(tab, 2) == ["The wolf nicely asks travelers to leave the road."]
}

test "Agnes is retried from the first stop of the untouched road, which isn't half told" {
  tab = lose_by_agnes()
  tab.click("Retry only Agnes")
  if each(true, false) { tab.reload() }
  expect heading(tab) == "Agnes at the meadow" and tab.is_disabled("Undo")
  expect card(tab, 1) == ["The crow asks for a coin.", "The crock has a loaf shut inside."]
  expect card(tab, 3)
    == ["The troll bars the way and asks for a coin.", "A bridge crosses the river."]
  expect marked_tales(tab) == []
}

fn expect_nothing_remembered(tab: BrowserTab) { expect buttons(tab) == ["Undo", "Send Bruno out"] }

test "Bruno's remembered turn can win the tale, and is then forgotten" {
  tab = lose_by_agnes()
  press(tab, ["Retry only Agnes", "Walk on", "Call the wolf a lapdog"])
  expect buttons(tab) == ["Undo", "Send Bruno out", as_before]
  tab.click(as_before)
  expect heading(tab) == "Bruno is a goat" and buttons(tab) == ["Undo", "Send Pip out"]
  expect card(tab, 3).has("Lying here: a coin and Bruno the goat.")
  expect tab.is_focused("Send Pip out") and tab.texts(css(".in-view h3")) == ["3. River"]
  watch_pip(tab)
  expect heading(tab) == "Happily ever after" and tally(tab) == ["1/7"]
  press(tab, ["Tell it again", "Mock the crow’s singing"])
  expect_nothing_remembered(tab)
}

test "Story tells the remembered moves, and Undo takes them back one at a time" {
  tab = open_tab("/")
  press(tab, ["Tales", "The Water of Life"])
  play(tab, "Drop the loaf", "Pocket the coin, Walk on, Drop the coin")
  expect_stopped_at(tab, "orchard")
  press(tab, ["Retry only Agnes", "Walk on", "Drop the loaf", as_before])
  expect heading(tab) == "Bruno is a gingerbread doll"
  tab.click("Story")
  expect tab.has_text(
    css(".storybook"),
    "Bruno pocketed the coin. Bruno walked on to the crossroads. Bruno dropped the coin.",
  )
  press(tab, ["Close", "Undo"])
  expect heading(tab) == "Bruno at the crossroads" and held_by(tab, 2) == ["cheese", "coin"]
  tab.click("Undo")
  expect heading(tab) == "Bruno at the orchard" and held_by(tab, 2) == ["cheese", "coin"]
  tab.click("Undo")
  expect heading(tab) == "Bruno at the orchard" and held_by(tab, 2) == ["cheese"]
  press(tab, ["Undo", "Drop the loaf", as_before])
  expect heading(tab) == "Bruno is a gingerbread doll"
}

test "a turn stays with its own tale, through a reload, a change of tale and Undo" {
  tab = open_tab("/")
  press(tab, ["Tales", "The Stepping Stone"])
  play(tab, "Walk on, Sneer at the heron’s knees", "Walk on, Walk on, Bounce the bed to splinters")
  expect_stopped_at(tab, "gate")
  tab.click("Retry only Agnes")
  tab.reload()
  open_fireside(tab, 1)
  press(tab, ["Send Agnes out", "Call the bear a moth-eaten rug"])
  expect_nothing_remembered(tab)
  press(tab, ["Tales", "The Stepping Stone"])
  expect heading(tab) == "Agnes at the orchard"
  press(tab, ["Walk on", "Drop the loaf", "Undo", "Drop the key"])
  tab.reload()
  tab.click(as_before)
  tab.reload()
  expect heading(tab) == "Bruno is a goose"
  watch_pip(tab)
  expect heading(tab) == "Happily ever after" and tally(tab) == ["1/7"]
}

test "a remembered turn wins a fireside tale" {
  tab = open_tab("/?fireside=412")
  play(
    tab,
    "Walk on, Walk on, Mock the crow’s singing",
    "Walk on, Walk on, Walk on, Tread on the fox’s tail",
  )
  expect_stopped_at(tab, "gate")
  press(tab, ["Retry only Agnes", "Walk on", "Walk on", "Drop the key", as_before])
  expect heading(tab) == "Bruno is a frog"
  watch_pip(tab)
  expect heading(tab) == "Happily ever after" and tally(tab) == ["0/7"]
  tab.click("Tales")
  expect tab.texts(css(".count")) == ["0 of 300", "1 of 300", "0 of 300"]
}

test "Bruno can still be chosen for, another retry replaces his turn, and his own forgets it" {
  tab = lose_by_agnes()
  press(tab, ["Retry only Agnes", "Walk on", "Drop the cheese", "Send Bruno out"])
  expect heading(tab) == "Bruno at the meadow"
  tab.click("Mock the crow’s singing")
  watch_pip(tab)
  expect_stopped_at(tab, "wood")
  press(tab, ["Retry only Agnes", "Walk on", "Call the wolf a lapdog", as_before])
  expect heading(tab) == "Bruno is a goose"
  watch_pip(tab)
  expect_stopped_at(tab, "river")
  press(tab, ["Retry only Bruno", "Undo", "Call the wolf a lapdog"])
  expect_nothing_remembered(tab)
}

test "Tell it again forgets the turn at an unhappy ending too" {
  tab = lose_by_agnes()
  press(tab, ["Retry only Agnes", "Drop the cheese", as_before])
  watch_pip(tab)
  press(tab, ["Tell it again", "Drop the cheese"])
  expect_nothing_remembered(tab)
}

test "Agnes can be retried from an ending that was saved before turns were remembered" {
  tab = prize_at_a_price()
  press(tab, ["Retry only Agnes", "Walk on", "Tread on the fox’s tail", as_before])
  expect heading(tab) == "Bruno is a goose"
  watch_pip(tab)
  expect_stopped_at(tab, "wood")
}

test "tabs on one tale each keep their own turn, and the last to act is saved" {
  first = lose_by_agnes()
  second = open_tab("/")
  press(second, ["Retry only Bruno", "Drop the coin"])
  watch_pip(second)
  for tab in [first, second] { press(tab, ["Retry only Agnes", "Drop the cheese"]) }
  third = open_tab("/")
  for tab in [first, second, third] { tab.click(as_before) }
  expect [first, second, third].map(heading)
    == ["Bruno is a goat", "Bruno is a goose", "Bruno is a goose"]
}

test "if the browser won't save, a turn is remembered for as long as the page is open" {
  tab = lose_by_agnes()
  tab.set_storage_full(true)
  press(tab, ["Retry only Agnes", "Tales", "The Stepping Stone", "Send Agnes out", "Drop the key"])
  expect_nothing_remembered(tab)
  press(tab, ["Tales", "The Wolf and the Toll", "Drop the cheese", as_before])
  expect heading(tab) == "Bruno is a goat"
}

test "Bruno stops where Agnes no longer opens his way, and doesn't fail there instead" {
  tab = open_tab("/")
  press(tab, ["Tales", "The Stepping Stone"])
  play(tab, "Walk on, Drop the loaf", "Walk on, Walk on, Drop the cheese")
  press(tab, ["Retry only Agnes", "Drop the key", as_before])
  if each(true, false) { tab.reload() }
  expect heading(tab) == "Bruno at the river" and held_by(tab, 2) == ["cheese"]
  expect thwarted(tab) == ["Bruno can’t walk on as he did before, so choose for him from here."]
  tab.click("Undo")
  expect heading(tab) == "Bruno at the orchard" and thwarted(tab) == []

  // All of his turn is still remembered, for an Agnes who does open the way.
  press(tab, ["Undo", "Walk on", "Drop the key", as_before])
  expect heading(tab) == "Bruno is a goose"
}

test "Bruno doesn't skip a thing that Agnes took, and can be chosen for from there" {
  tab = open_tab("/")
  press(tab, ["Tales", "The Water of Life"])
  play(tab, "Drop the loaf", "Pocket the coin, Walk on, Drop the cheese")
  press(tab, ["Retry only Agnes", "Pocket the coin", "Drop the loaf", as_before])
  expect heading(tab) == "Bruno at the orchard" and held_by(tab, 2) == ["cheese"]
  expect thwarted(tab)
    == ["Bruno can’t pocket the coin as he did before, so choose for him from here."]
  tab.click("Pocket the loaf")
  expect held_by(tab, 2) == ["cheese", "loaf"] and thwarted(tab) == []
}

test "Bruno doesn't fail in another way when Agnes has taken his" {
  tab = open_tab("/")
  play(tab, "Drop the cheese", "Walk on, Walk on, Fling the coin at the troll")
  press(tab, ["Retry only Agnes", "Walk on", "Walk on", "Sniff loudly at the troll", as_before])
  expect heading(tab) == "Bruno at the river" and held_by(tab, 2) == ["coin"]
  expect thwarted(tab)
    == ["Bruno can’t fling the coin at the troll as he did before, so choose for him from here."]
}

test "a telling whose remembered turn nearly fills the browser's storage is dropped whole" {
  tab = open_tab("/")
  turn = `"walk_on",`.repeat(400_000) + `{"blunder":"offend"}`
  tab.store(:local, "telling/bird", `{"moves":[],"phase":"choosing","remembered":[` + turn + "]}")
  tab.reload()
  press(tab, ["Send Agnes out", "Drop the cheese"])
  expect_nothing_remembered(tab)
}
