import random
import test_tabs { BrowserTab, css, open_tab, wait }
import ./fireside/book
import ./rules/numbers { Number }
import ./testing/fireside { all_tales }
import ./testing/pressing {
  make_moves, offend_the_first_folk, open_fireside, play, play_answer, press, watch_pip, win,
}
import ./testing/reading {
  counts, entry, fireside_title, half_told_entries, has_notice, heading, in_the_list, marked_tales,
  narration, saved_wins, tally, title,
}
import ./testing/tellings {
  lose_the_wolf, prepare_the_wolf, win_the_stone, win_the_wolf, with_older_list,
}

with test_tabs

test "a prize is counted once, and a reload opens the first tale that isn't won" {
  tab = open_tab("/")
  prepare_the_wolf(tab)
  expect tally(tab) == ["0/7"]
  watch_pip(tab)
  press(tab, ["Tales", "The Wolf and the Toll, won"])
  win_the_wolf(tab)
  tab.reload()
  expect tally(tab) == ["1/7"] and tab.is_visible("Tale 2: The Stepping Stone")
}

test "a prize that cost an elder doesn't count" {
  tab = open_tab("/")
  press(tab, ["Tales", "One Goose Too Many"])
  play(tab, "Walk on, Walk on, Walk on, Bounce the bed to splinters", "Kick the coop to pieces")
  expect tab.is_visible("A prize, at a price") and tally(tab) == ["0/7"]
  expect narration(tab).ends_with("and Bruno never came home.")
  wait(3s)
  expect tab.count(css("[data-sibling=Agnes]")) == 1 and tab.count(css("[data-sibling=Bruno]")) == 0
}

test "two tabs keep each other's prizes" {
  (first, second) = (open_tab("/"), open_tab("/"))
  press(second, ["Tales", "The Stepping Stone"])
  prepare_the_wolf(first)
  win_the_stone(second)
  watch_pip(first)
  expect tally(first) == ["2/7"] and tally(second) == ["2/7"]
}

test "a save that can't be read starts from the first tale" {
  tab = open_tab("/")
  tab.store(:local, "prizes", `{"prizes":["spoon"]}`)
  tab.reload()
  expect tally(tab) == ["0/7"] and tab.is_visible("Tale 1: The Wolf and the Toll")
}

test "a walk that's watched earns its prize as the curtain falls, and not before" {
  tab = open_tab("/")
  prepare_the_wolf(tab)
  press(tab, ["Send Pip out", "Pause"])
  for _ in 0..8 { tab.click("Next") }
  expect narration(tab) == "Pip skipped over the bridge." and tally(tab) == ["0/7"]
  tab.click("Play")
  wait(1m)
  expect tab.is_visible("Happily ever after") and tally(tab) == ["1/7"]
}

test "a walk that's cut short earns nothing" {
  tab = open_tab("/")
  lose_the_wolf(tab)
  expect tab.is_visible("That’s not how the story goes") and tally(tab) == ["0/7"]
}

fn dismiss_notice(tab: BrowserTab) {
  expect has_notice(tab)
  tab.click("Dismiss")
  wait(1s)
  expect not has_notice(tab)
}

test "a prize that couldn't be saved is saved with the next, beside another tab's" {
  first = open_tab("/")
  first.set_storage_full(true)
  win_the_wolf(first)
  dismiss_notice(first)
  first.set_storage_full(false)

  second = open_tab("/")
  press(second, ["Tales", "A Sympathetic Ear"])
  play(second, "Laugh at the old woman’s shawl", "Walk on, Walk on, Shout up the giant’s nose")
  second.close()

  first.click("Next tale")
  win_the_stone(first)
  expect not has_notice(first) and tally(first) == ["3/7"]
  first.reload()
  expect tally(first) == ["3/7"]
}

test "each prize that can't be saved gets a notice" {
  tab = open_tab("/")
  tab.set_storage_full(true)
  win_the_wolf(tab)
  dismiss_notice(tab)
  tab.click("Next tale")
  win_the_stone(tab)
  expect tally(tab) == ["2/7"] and has_notice(tab)
}

test "an older save keeps its prizes beside a new one, and winning one again needs no room" {
  tab = open_tab("/")
  tab.store(:local, "prizes", `{"prizes":["bird","egg"]}`)
  tab.set_storage_full(true)
  win_the_wolf(tab)
  expect tally(tab) == ["2/7"] and not has_notice(tab)
  tab.set_storage_full(false)
  tab.click("Next tale")
  win_the_stone(tab)
  tab.reload()
  expect tally(tab) == ["3/7"] and saved_wins(tab) == ["prizes", "won/harp"]
}

fn expect_counted(tab: BrowserTab, won: Set<Int>) {
  of_the_seven = [0, 1, 2].filter(choice => won.has(choice))
  expect tally(tab) == ["{of_the_seven.size}/7"]
  tab.click("Tales")
  expect tab.texts(css(".won b")) == of_the_seven.map(i => "{i + 1}. {tales[i].title}")
  expect tab.texts(css("#won-short")) == ["{won.size - of_the_seven.size} of 300 won"]
  tab.click("Close")
}

test "however storage fills and tabs take turns, a win is saved or gets a notice, and costs none" {
  set_time_limit(120s)
  var dice = random.new(each(1, 2, 3, 4, 5, 6))
  tabs = [open_tab("/"), open_tab("/")]
  var saved = Set<Int>(), unsaved = [List<Int>(), List<Int>()]
  for _ in 0..10 {
    (at, choice, is_full) = (dice.below(2), dice.below(5), dice.below(3) > 0)
    tabs[at].set_storage_full(is_full)

    // The first three choices are of the seven, and the other two are short fireside tales.
    win(tabs[at], if choice < 3 { tales[choice] } else { book.tale(choice) })
    unsaved[at].push(choice)
    if not is_full {
      for earlier in replace(edit unsaved[at], []) { saved.add(earlier) }
    }

    if saved.has(choice) { expect not has_notice(tabs[at]) } else { dismiss_notice(tabs[at]) }
    if dice.below(4) == 0 {
      tabs[at].reload()
      unsaved[at].clear()
    }

    for i, tab in tabs {
      var won = copy saved
      for own in unsaved[i] { won.add(own) }
      expect_counted(tab, won)
    }
  }
}

test "prizes that were saved before tellings were kept still count" {
  tab = open_tab("/")
  tab.store(:local, "prizes", `{"prizes":["bird","harp"]}`)
  tab.reload()
  expect tally(tab) == ["2/7"] and tab.is_visible("Tale 3: A Sympathetic Ear")
  expect marked_tales(tab) == []
}

test "the older list and the prizes' own keys count together, and each prize once" {
  tab = with_older_list(["bird", "harp"])
  for key in ["won/harp", "won/crown"] { tab.store(:local, key, "won") }
  tab.reload()
  expect title(tab) == "Tale 4: My Sister, the Candle" and tally(tab) == ["3/7"]
  expect in_the_list(tab, ".won b")
    == ["1. The Wolf and the Toll", "2. The Stepping Stone", "3. A Sympathetic Ear"]
}

test "an older list that can't be read counts for nothing, and is left as it is" {
  tab = with_older_list(["bird", "spoon"])
  expect tally(tab) == ["0/7"]
  press(tab, ["Tales", "The Stepping Stone"])
  win_the_stone(tab)
  expect tally(tab) == ["1/7"] and not has_notice(tab)
  tab.reload()
  expect tally(tab) == ["1/7"]
  expect tab.stored(:local, "prizes") == some(`{"prizes":["bird","spoon"]}`)
}

test "the tally keeps up with an older version of the page in another tab" {
  tab = with_older_list(["bird"])
  tab.store(:local, "won/egg", "won")
  expect tally(tab) == ["2/7"]
  tab.store(:local, "prizes", `{"prizes":["bird","harp"]}`)
  expect tally(tab) == ["3/7"]
  tab.store(:local, "prizes", none)
  expect tally(tab) == ["1/7"]
}

test "a saved telling earns no prize by being opened, even at or just short of the happy ending" {
  (phase, expected) =
    each((`"curtain"`, "The first two always fail"), (`{"watching":8}`, "Pip walks alone"))

  tab = open_tab("/")
  moves =
    `["walk_on",{"blunder":"offend"},"walk_on","walk_on",{"blunder":{"drop":{"thing":"coin"}}}]`
  tab.store(:local, "telling/bird", `{"moves":` + moves + `,"phase":` + phase + "}")
  tab.reload()
  wait(1m)
  expect heading(tab) == expected
  press(tab, ["Tales", "The Stepping Stone", "Tales", css("dialog li:first-child button")])
  wait(1m)
  expect heading(tab) == expected and saved_wins(tab) == []
}

test "a link to a saved happy ending wins nothing" {
  tab = open_tab("/")
  win(tab, book.tale(1))
  finished = tab.stored(:local, "telling/1") else panic("the telling wasn't saved")

  friend = open_tab("/", browser: "friend")
  friend.store(:local, "telling/1", finished)
  friend.visit("/?fireside=1")
  expect title(friend) == fireside_title(1) and friend.is_visible("Send Agnes out")
  expect friend.stored(:local, "won/1") is none and tab.stored(:local, "won/1") is not none
}

test "the hint's answer wins a Long tale, which is counted once, and apart from the seven" {
  tab = open_tab("/")
  press(tab, ["Tales", "Long", "Hint", "Another hint", "Just tell me"])
  expect tab.texts(css(".hint")) == [
    "On the untouched road, Pip would be stopped at the wood, by going off with the witch.",
    "In one telling that works, Agnes fails at the wood.",
  ]
  expect tab.texts(css(".answer li")).map(line => Text(line.cut('.').0)) == [
    "Agnes criticized the witch’s baking",
    "Bruno pocketed Agnes the gingerbread doll",
    "Bruno walked on to the river",
    "Bruno walked on to the gate",
    "Bruno flung the honeypot at the giant, and left a coin lying in the dust",
  ]

  tab.click("Close")
  for round in 0..2 {
    if round > 0 { open_fireside(tab, 601) }
    play(
      tab,
      "Criticize the witch’s baking",
      "Pocket Agnes the gingerbread doll, Walk on, Walk on, Fling the honeypot at the giant",
    )
    expect heading(tab) == "Happily ever after" and tally(tab) == ["0/7"]
    expect counts(tab) == ["0 of 300", "0 of 300", "1 of 300"] and in_the_list(tab, ".won") == []
  }

  tab.click("Next tale")
  expect title(tab) == fireside_title(602)
}

test "only its own happy ending wins a tale" {
  tab = open_tab("/")
  win_the_wolf(tab)

  // This one is for the Golden Bird too.
  number = all_tales().first_where(tale => tale.prize == :bird)?.number else panic("no bird")
  tale = book.tale(number)
  open_fireside(tab, number)
  tab.click("Send Agnes out")
  make_moves(tab, tale, [:blunder(:offend), :blunder(:offend)])
  tab.click("Skip to the end")
  expect heading(tab) == "That’s not how the story goes" and title(tab) == fireside_title(number)
  tab.click("Tell it again")
  make_moves(tab, tale, tale.answer)
  expect title(tab) == fireside_title(number)
  wait(2m)
  expect title(tab) == "{fireside_title(number)} won" and tally(tab) == ["1/7"]
}

test "wins come from every tab, and a damaged telling costs nothing but itself" {
  (first, second) = (open_tab("/"), open_tab("/"))
  win(first, book.tale(1))
  win(second, book.tale(2))
  third = open_tab("/")
  expect counts(third)[0] == "2 of 300"
  press(third, ["Tales", "Short"])
  expect title(third) == fireside_title(3)
  offend_the_first_folk(third)
  open_fireside(third, 4)
  offend_the_first_folk(third)

  third.store(:local, "telling/3", each(`{"moves":[`, `{"moves":["walk_on"],"phase":"curtain"}`))
  third.reload()
  expect title(third) == fireside_title(4) and third.is_visible("Send Bruno out")
  expect half_told_entries(third) == [entry(4)] and counts(third)[0] == "2 of 300"
  open_fireside(third, 3)
  expect third.is_visible("Send Agnes out")
}

test "walks that end at once in different tabs are all counted, and an open list keeps up" {
  set_time_limit(120s)
  reader = open_tab("/")
  reader.click("Tales")
  numbers: List<Number> = [1, 1, 2, 301]
  tabs = numbers.map(_ => open_tab("/"))
  for i, tab in tabs {
    open_fireside(tab, numbers[i])
    if tab.is_visible("Play") {
      tab.click("Play")
      continue
    }

    tab.click("Send Agnes out")
    make_moves(tab, book.tale(numbers[i]), book.tale(numbers[i]).answer)
  }

  expect reader.texts(css(".begun li")) == [entry(1), entry(2), entry(301)]
  wait(2m)
  expect reader.texts(css(".count")) == ["2 of 300", "1 of 300", "0 of 300"]
  expect reader.count(css(".begun li")) == 0
}

test "a win in another tab marks the heading, and leaves the stage alone" {
  (first, second) = (open_tab("/"), open_tab("/"))
  open_fireside(first, 1)
  first.click("Send Agnes out")
  open_fireside(second, 1)
  play_answer(second, book.tale(1))
  expect title(first) == "{fireside_title(1)} won" and heading(first) == "Agnes at the meadow"
}

test "if the browser won't save, fireside wins and tellings last as long as the page" {
  tab = open_tab("/")
  tab.set_storage_full(true)
  open_fireside(tab, 2)
  offend_the_first_folk(tab)
  win(tab, book.tale(1))
  expect title(tab) == "{fireside_title(1)} won"
  expect tab.is_visible("This win couldn’t be saved on this device.")
  tab.click("Next tale")
  expect title(tab) == fireside_title(2) and tab.is_visible("Send Bruno out")
}
