// Playing the fireside tales, and what's kept of them.
import test_tabs { BrowserTab, css, open_tab, wait }
import ./fireside/book
import ./rules/numbers { Number }
import ./testing/pressing {
  make_moves, offend_the_first_folk, open_fireside, play, play_answer, press, win,
}
import ./testing/reading { entry, fireside_title, heading, saved_wins, tally, title }
import ./testing/tellings { win_the_wolf }

with test_tabs

// What the list of tales shows in one of its parts.
fn listed(tab: BrowserTab, selector: Str) -> List<Text> {
  tab.click("Tales")
  texts = tab.texts(css(selector))
  tab.click("Close")
  texts
}

fn counts(tab: BrowserTab) -> List<Text> { listed(tab, ".count") }

fn half_told(tab: BrowserTab) -> List<Text> { listed(tab, ".begun li") }

test "each length opens its first tale" {
  (length, number, stops) = each(("Short", 1, 3), ("Middling", 301, 4), ("Long", 601, 5))
  tab = open_tab("/")
  expect counts(tab) == ["0 of 300", "0 of 300", "0 of 300"] and half_told(tab) == []
  press(tab, ["Tales", length])
  expect title(tab) == fireside_title(number) and tab.count(css(".stop")) == stops
}

test "the hint's answer wins a Long tale, which is counted once, and apart from the seven" {
  tab = open_tab("/")
  press(tab, ["Tales", "Long", "Hint", "Another hint", "Just tell me"])
  expect tab.texts(css(".hint")) == [
    "On the untouched road, Pip would be stopped at the wood, by going off with the witch.",
    "In one telling that works, Agnes fails at the wood.",
  ]
  expect tab.texts(css(".answer li")).map(line => Text(line.cut('.').0)) == [
    "Agnes criticized the witch’s baking",
    "Bruno pocketed Agnes the gingerbread doll",
    "Bruno walked on to the river",
    "Bruno walked on to the gate",
    "Bruno flung the honeypot at the giant, and left a coin lying in the dust",
  ]

  tab.click("Close")
  for round in 0..2 {
    if round > 0 { open_fireside(tab, 601) }
    play(
      tab,
      "Criticize the witch’s baking",
      "Pocket Agnes the gingerbread doll, Walk on, Walk on, Fling the honeypot at the giant",
    )
    expect heading(tab) == "Happily ever after" and tally(tab) == ["0/7"]
    expect counts(tab) == ["0 of 300", "0 of 300", "1 of 300"] and listed(tab, ".won") == []
  }

  tab.click("Next tale")
  expect title(tab) == fireside_title(602)
}

test "a length that's all won opens its first" {
  tab = open_tab("/")
  for number in 301..=600 { tab.store(:local, "won/{number}", "won") }
  expect counts(tab) == ["0 of 300", "300 of 300", "0 of 300"]
  press(tab, ["Tales", "Middling"])
  expect title(tab) == "{fireside_title(301)} won"
}

test "tales that share a prize share nothing else" {
  expect book.tale(9).prize == :harp and book.tale(10).prize == :harp
  tab = open_tab("/")
  press(tab, ["Tales", "The Stepping Stone", "Send Agnes out", "Walk on", "Drop the key"])
  open_fireside(tab, 10)
  offend_the_first_folk(tab)
  open_fireside(tab, 9)
  offend_the_first_folk(tab)
  tab.reload()
  expect title(tab) == fireside_title(9) and tab.is_visible("Send Bruno out")
  expect half_told(tab) == [entry(9), entry(10)]
  expect listed(tab, "button:has(.half-told) b") == ["2. The Stepping Stone"]

  tab.click("Undo")
  play_answer(tab, book.tale(9))
  expect half_told(tab) == [entry(10)]
  press(tab, ["Tales", entry(10)])
  expect title(tab) == fireside_title(10) and tab.is_visible("Send Bruno out")
  press(tab, ["Tales", "The Stepping Stone, half told"])
  expect heading(tab) == "Agnes is a stone" and tally(tab) == ["0/7"]
}

test "wins come from every tab, and a damaged telling costs nothing but itself" {
  (first, second) = (open_tab("/"), open_tab("/"))
  win(first, book.tale(1))
  win(second, book.tale(2))
  third = open_tab("/")
  expect counts(third)[0] == "2 of 300"
  press(third, ["Tales", "Short"])
  expect title(third) == fireside_title(3)
  offend_the_first_folk(third)
  open_fireside(third, 4)
  offend_the_first_folk(third)

  third.store(:local, "telling/3", each(`{"moves":[`, `{"moves":["walk_on"],"phase":"curtain"}`))
  third.reload()
  expect title(third) == fireside_title(4) and third.is_visible("Send Bruno out")
  expect half_told(third) == [entry(4)] and counts(third)[0] == "2 of 300"
  open_fireside(third, 3)
  expect third.is_visible("Send Agnes out")
}

test "walks that end at once in different tabs are all counted, and an open list keeps up" {
  set_time_limit(120s)
  reader = open_tab("/")
  reader.click("Tales")
  numbers: List<Number> = [1, 1, 2, 301]
  tabs = numbers.map(_ => open_tab("/"))
  for i, tab in tabs {
    open_fireside(tab, numbers[i])
    if tab.is_visible("Play") {
      tab.click("Play")
      continue
    }

    tab.click("Send Agnes out")
    make_moves(tab, book.tale(numbers[i]), book.tale(numbers[i]).answer)
  }

  expect reader.texts(css(".begun li")) == [entry(1), entry(2), entry(301)]
  wait(2m)
  expect reader.texts(css(".count")) == ["2 of 300", "1 of 300", "0 of 300"]
  expect reader.count(css(".begun li")) == 0
}

test "a save from before the fireside tales opens as it did" {
  tab = open_tab("/")
  tab.store(:local, "prizes", `{"prizes":["bird","harp"]}`)
  tab.store(:local, "last-on", "water")
  tab.store(
    :local,
    "telling/water",
    `{"moves":[{"pocket":{"thing":"apple"}},{"pocket":{"thing":"coin"}},"walk_on","walk_on",`
      + `{"blunder":{"drop":{"thing":"coin"}}},"walk_on"],"phase":"choosing"}`,
  )
  tab.reload()
  expect title(tab) == "Tale 7: The Water of Life" and heading(tab) == "Bruno at the crossroads"
  expect tally(tab) == ["2/7"] and half_told(tab) == []
  expect counts(tab) == ["0 of 300", "0 of 300", "0 of 300"]
}

// It runs in Chromium, so it also shows that a browser makes up the same tales as the tests do.
test "all nine hundred can be half told at once, and are listed in order" {
  set_time_limit(120s)
  tab = open_tab("/")
  for number in 1..=900 {
    tab.store(:local, "telling/{number}", `{"moves":[{"blunder":"offend"}],"phase":"enchanted"}`)
  }

  tab.resize(390, 800)
  tab.click("Tales")
  expect not tab.overflows_horizontally(css("dialog"))
  expect tab.texts(css(".begun li")) == List.filled_by(900, i => entry(i + 1))
  tab.click(entry(900))
  expect title(tab) == fireside_title(900) and heading(tab) == "Agnes is a goat"
}

test "a number that isn't a tale's gets a message, and changes nothing" {
  tab = open_tab("/")
  press(tab, ["Send Agnes out", "Walk on", "Tales"])
  for typed in ["0", "901", "-3", "4.5", "frog", ""] {
    tab.type("Fireside tale number", typed)
    expect tab.count(css("dialog [role=alert]")) == 0
    tab.click("Open")
    expect tab.texts(css("dialog [role=alert]"))
      == ["A fireside tale’s number is a whole number from 1 to 900."]
    expect title(tab) == "Tale 1: The Wolf and the Toll" and heading(tab) == "Agnes at the wood"
  }

  tab.type("Fireside tale number", "900")
  tab.press("enter")
  expect title(tab) == "Fireside tale 900: The Boastful Wolf’s Goose"
  expect tab.count(css(".stop")) == 5 and tab.count(css("dialog")) == 0
}

test "Next tale wraps round within a length, and a reload starts a finished tale afresh" {
  tab = open_tab("/")
  win(tab, book.tale(300))
  expect heading(tab) == "Happily ever after" and title(tab) == "{fireside_title(300)} won"
  press(tab, ["Next tale", "Send Agnes out"])
  expect title(tab) == "Fireside tale 1: The Heron and the Thrifty Troll"
  play_answer(tab, book.tale(1))
  tab.reload()
  expect title(tab) == "{fireside_title(1)} won" and tab.is_visible("Send Agnes out")
  expect tally(tab) == ["0/7"] and saved_wins(tab) == ["won/1", "won/300"]
  expect counts(tab) == ["2 of 300", "0 of 300", "0 of 300"]
  press(tab, ["Tales", "Short"])
  expect title(tab) == fireside_title(2)
}

test "Next tale skips what's won, and with none left it's Choose a tale" {
  tab = open_tab("/")
  for number in 301..=600 {
    if number is not (350 | 420) { tab.store(:local, "won/{number}", "won") }
  }

  win(tab, book.tale(420))
  press(tab, ["Next tale", "Send Agnes out"])
  expect title(tab) == fireside_title(350)
  play_answer(tab, book.tale(350))
  expect not tab.is_visible("Next tale")
  tab.click("Choose a tale")
  expect tab.is_visible("Nine hundred fireside tales")
}

test "only its own happy ending wins a tale" {
  tab = open_tab("/")
  win_the_wolf(tab)

  // This one is for the Golden Bird too.
  number = book.all_tales().first_where(tale => tale.prize == :bird)?.number else panic("no bird")
  tale = book.tale(number)
  open_fireside(tab, number)
  tab.click("Send Agnes out")
  make_moves(tab, tale, [:blunder(:offend), :blunder(:offend)])
  tab.click("Skip to the end")
  expect heading(tab) == "That’s not how the story goes" and title(tab) == fireside_title(number)
  tab.click("Tell it again")
  make_moves(tab, tale, tale.answer)
  expect title(tab) == fireside_title(number)
  wait(2m)
  expect title(tab) == "{fireside_title(number)} won" and tally(tab) == ["1/7"]
}

test "a fireside win isn't hailed as the last of the seven" {
  tab = open_tab("/")
  tab.store(:local, "prizes", `{"prizes":["bird","harp","crown","moon","egg","ring","water"]}`)
  win(tab, book.tale(1))
  expect tally(tab) == ["7/7"] and tab.has_text(css(".prompt"), "Two perfect failures.")
}

test "typing the number of the tale that's on only closes the list" {
  tab = open_tab("/")
  open_fireside(tab, 1)
  press(tab, ["Send Agnes out", "Walk on", "Look at the Cave"])
  open_fireside(tab, 1)
  expect heading(tab) == "Agnes at the cottage" and tab.texts(css(".in-view h3")) == ["3. Cave"]
}

test "each tab reloads into its own fireside tale, and a new tab opens the last that was played" {
  (first, second) = (open_tab("/"), open_tab("/"))
  open_fireside(first, 1)
  open_fireside(second, 2)
  first.reload()
  expect title(first) == fireside_title(1) and title(open_tab("/")) == fireside_title(2)
  offend_the_first_folk(first)
  expect heading(open_tab("/")) == "Agnes is a goose"
}

test "a win in another tab marks the heading, and leaves the stage alone" {
  (first, second) = (open_tab("/"), open_tab("/"))
  open_fireside(first, 1)
  first.click("Send Agnes out")
  open_fireside(second, 1)
  play_answer(second, book.tale(1))
  expect title(first) == "{fireside_title(1)} won" and heading(first) == "Agnes at the meadow"
}

test "if the browser won't save, fireside wins and tellings last as long as the page" {
  tab = open_tab("/")
  tab.set_storage_full(true)
  open_fireside(tab, 2)
  offend_the_first_folk(tab)
  win(tab, book.tale(1))
  expect title(tab) == "{fireside_title(1)} won"
  expect tab.is_visible("This win couldn’t be saved on this device.")
  tab.click("Next tale")
  expect title(tab) == fireside_title(2) and tab.is_visible("Send Bruno out")
}
