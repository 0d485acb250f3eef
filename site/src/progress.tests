import random
import test_tabs { BrowserTab, css, open_tab, wait }
import ./fireside/book
import ./testing/pressing { play, press, watch_pip, win }
import ./testing/reading { narration, saved_wins, tally }
import ./testing/tellings {
  lose_the_wolf, prepare_the_wolf, stone_turns, win_the_stone, win_the_wolf,
}

with test_tabs

test "all seven tales can be won from the page, one after another" {
  tab = open_tab("/")
  for number, (agnes, bruno) in [
    ("Walk on, Call the wolf a lapdog", "Walk on, Walk on, Fling the coin at the troll"),
    stone_turns,
    ("Laugh at the old woman’s shawl", "Walk on, Walk on, Shout up the giant’s nose"),
    (
      "Walk on, Criticize the witch’s baking",
      "Walk on, Pocket Agnes the candle, Walk on, Drop Agnes the candle",
    ),
    (
      "Pocket the golden ball, Walk on, Walk on, Walk on, Pocket the cheese, Swing the signpost off its nail",
      "Walk on, Walk on, Drop the loaf",
    ),
    (
      "Kick the coop to pieces",
      "Pocket Agnes the goose, Walk on, Walk on, Walk on, Bounce the bed to splinters",
    ),
    (
      "Pocket the poisoned apple, Pocket the coin, Walk on, Walk on, Drop the coin",
      "Walk on, Walk on, Walk on, Walk on, Shout up the giant’s nose",
    ),
  ] {
    if number > 0 { tab.click("Next tale") }
    play(tab, agnes, bruno)
    expect tab.is_visible("Happily ever after") and tally(tab) == ["{number + 1}/7"]
  }

  expect tab.has_text(css(".prompt"), "That’s all seven prizes.")
  tab.click("Choose a tale")
  expect tab.count(css(".won")) == 7
}

test "a prize is counted once, and a reload opens the first tale that isn't won" {
  tab = open_tab("/")
  prepare_the_wolf(tab)
  expect tally(tab) == ["0/7"]
  watch_pip(tab)
  press(tab, ["Tales", "The Wolf and the Toll, won"])
  win_the_wolf(tab)
  tab.reload()
  expect tally(tab) == ["1/7"] and tab.is_visible("Tale 2: The Stepping Stone")
}

test "a prize that cost an elder doesn't count" {
  tab = open_tab("/")
  press(tab, ["Tales", "One Goose Too Many"])
  play(tab, "Walk on, Walk on, Walk on, Bounce the bed to splinters", "Kick the coop to pieces")
  expect tab.is_visible("A prize, at a price") and tally(tab) == ["0/7"]
  expect narration(tab).ends_with("and Bruno never came home.")
  wait(3s)
  expect tab.count(css("[data-sibling=Agnes]")) == 1 and tab.count(css("[data-sibling=Bruno]")) == 0
}

test "changing tales in the middle of Pip's walk leaves nothing running" {
  tab = open_tab("/")
  prepare_the_wolf(tab)
  press(tab, ["Send Pip out", "Next", "Tales", "The Water of Life"])
  wait(1m)
  expect tab.is_visible("Send Agnes out") and tally(tab) == ["0/7"]
  expect tab.count(css(".stop")) == 5
}

test "two tabs keep each other's prizes" {
  (first, second) = (open_tab("/"), open_tab("/"))
  press(second, ["Tales", "The Stepping Stone"])
  prepare_the_wolf(first)
  win_the_stone(second)
  watch_pip(first)
  expect tally(first) == ["2/7"] and tally(second) == ["2/7"]
}

test "a save that can't be read starts from the first tale" {
  tab = open_tab("/")
  tab.store(:local, "prizes", `{"prizes":["spoon"]}`)
  tab.reload()
  expect tally(tab) == ["0/7"] and tab.is_visible("Tale 1: The Wolf and the Toll")
}

test "a walk that's watched earns its prize as the curtain falls, and not before" {
  tab = open_tab("/")
  prepare_the_wolf(tab)
  press(tab, ["Send Pip out", "Pause"])
  for _ in 0..8 { tab.click("Next") }
  expect narration(tab) == "Pip skipped over the bridge." and tally(tab) == ["0/7"]
  tab.click("Play")
  wait(1m)
  expect tab.is_visible("Happily ever after") and tally(tab) == ["1/7"]
}

test "a walk that's cut short earns nothing" {
  tab = open_tab("/")
  lose_the_wolf(tab)
  expect tab.is_visible("That’s not how the story goes") and tally(tab) == ["0/7"]
}

fn has_notice(tab: BrowserTab) -> Bool { tab.screen().contains("be saved on this device") }

fn dismiss_notice(tab: BrowserTab) {
  expect has_notice(tab)
  tab.click("Dismiss")
  wait(1s)
  expect not has_notice(tab)
}

test "a prize that couldn't be saved is saved with the next, beside another tab's" {
  first = open_tab("/")
  first.set_storage_full(true)
  win_the_wolf(first)
  dismiss_notice(first)
  first.set_storage_full(false)

  second = open_tab("/")
  press(second, ["Tales", "A Sympathetic Ear"])
  play(second, "Laugh at the old woman’s shawl", "Walk on, Walk on, Shout up the giant’s nose")
  second.close()

  first.click("Next tale")
  win_the_stone(first)
  expect not has_notice(first) and tally(first) == ["3/7"]
  first.reload()
  expect tally(first) == ["3/7"]
}

test "each prize that can't be saved gets a notice" {
  tab = open_tab("/")
  tab.set_storage_full(true)
  win_the_wolf(tab)
  dismiss_notice(tab)
  tab.click("Next tale")
  win_the_stone(tab)
  expect tally(tab) == ["2/7"] and has_notice(tab)
}

test "an older save keeps its prizes beside a new one, and winning one again needs no room" {
  tab = open_tab("/")
  tab.store(:local, "prizes", `{"prizes":["bird","egg"]}`)
  tab.set_storage_full(true)
  win_the_wolf(tab)
  expect tally(tab) == ["2/7"] and not has_notice(tab)
  tab.set_storage_full(false)
  tab.click("Next tale")
  win_the_stone(tab)
  tab.reload()
  expect tally(tab) == ["3/7"] and saved_wins(tab) == ["prizes", "won/harp"]
}

fn expect_counted(tab: BrowserTab, won: Set<Int>) {
  of_the_seven = [0, 1, 2].filter(choice => won.has(choice))
  expect tally(tab) == ["{of_the_seven.size}/7"]
  tab.click("Tales")
  expect tab.texts(css(".won b")) == of_the_seven.map(i => "{i + 1}. {tales[i].title}")
  expect tab.texts(css("#won-short")) == ["{won.size - of_the_seven.size} of 300 won"]
  tab.click("Close")
}

test "however storage fills and tabs take turns, a win is saved or gets a notice, and costs none" {
  set_time_limit(120s)
  var dice = random.new(each(1, 2, 3, 4, 5, 6))
  tabs = [open_tab("/"), open_tab("/")]
  var saved = Set<Int>(), unsaved = [List<Int>(), List<Int>()]
  for _ in 0..10 {
    (at, choice, is_full) = (dice.below(2), dice.below(5), dice.below(3) > 0)
    tabs[at].set_storage_full(is_full)

    // The first three choices are of the seven, and the other two are short fireside tales.
    win(tabs[at], if choice < 3 { tales[choice] } else { book.tale(choice) })
    unsaved[at].push(choice)
    if not is_full {
      for earlier in replace(edit unsaved[at], []) { saved.add(earlier) }
    }

    if saved.has(choice) { expect not has_notice(tabs[at]) } else { dismiss_notice(tabs[at]) }
    if dice.below(4) == 0 {
      tabs[at].reload()
      unsaved[at].clear()
    }

    for i, tab in tabs {
      var won = copy saved
      for own in unsaved[i] { won.add(own) }
      expect_counted(tab, won)
    }
  }
}
