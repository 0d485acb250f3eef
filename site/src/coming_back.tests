// That going away makes no difference, by comparing with a browser that never does.
import random
import test_tabs { BrowserTab, css, open_tab, wait }
import ./fireside/book
import ./rules/tale { Tale }
import ./rules/tales { tales }
import ./testing/pressing { pick, presses_for }
import ./testing/ways { walk_after }

with test_tabs

// This leaves out the stage, where the tree may still be turning.
fn all_that_is_said(tab: BrowserTab) -> List<Text> {
  tab.click("Story")
  told = tab.texts(css(".storybook"))
  tab.click("Close")
  told + tab.texts(css(".tale-title, .cast, .narration, .cards, .road, .in-view h3, [disabled]"))
}

// The seven, and then a fireside tale that has the same prize as the second.
const playlist: List<Tale> = tales.map(tale => Tale { ..tale }) + [book.tale(601)]

// The buttons that play a tale's answer, up to Pip's last step.
fn presses_to_win(tale: Tale) -> List<Text> {
  steps = List.filled(walk_after(tale, tale.answer).beats.size - 1, Text("Next"))
  [Text("Send Agnes out")] + presses_for(tale, tale.answer).flat_map(labels => labels) + steps
}

test "a tale that's left after every step is just as if it had never been" {
  set_time_limit(120s)
  index = each(0..8)
  (stayer, rover) = (open_tab("/", browser: "stayer"), open_tab("/", browser: "rover"))
  for tab in [stayer, rover] { pick(tab, playlist[index]) }

  for label in presses_to_win(playlist[index]) {
    for tab in [stayer, rover] { tab.click(label) }
    expected = all_that_is_said(stayer)
    rover.reload()
    expect all_that_is_said(rover) == expected
    pick(rover, playlist[(index + 1) % 7])
    pick(rover, playlist[index])
    expect all_that_is_said(rover) == expected
  }

  wait(3s)
  expect rover.screen() == stayer.screen()
  rover.click("Next")
  expect rover.is_visible("Happily ever after")
}

// Presses one of the prompter's buttons that stay within the tale, and keeps Pip from running on.
fn press_one(tab: BrowserTab, roll: Int) {
  offered = tab.texts(css(".prompt button:enabled:not(.failure), .failure span"))
  labels = offered.filter(label => label is not ("Play" | "Hint" | "Next tale"))
  tab.click(labels[roll % labels.size])
  if tab.is_visible("Pause") { tab.click("Pause") }
}

test "whatever is pressed in two tales, each is as if it had a browser to itself" {
  set_time_limit(120s)
  (seed, pair) = each((1, [0, 1]), (2, [0, 1]), (3, [0, 1]), (4, [7, 1]))
  var dice = random.new(seed)
  stayers = [open_tab("/", browser: "first"), open_tab("/", browser: "second")]
  for i, tab in stayers { pick(tab, playlist[pair[i]]) }
  rover = open_tab("/", browser: "rover")
  pick(rover, playlist[pair[0]])
  var on = 0
  for _ in 0..50 {
    match dice.below(6) {
      0 => rover.reload()
      1 => {
        on = dice.below(2)
        pick(rover, playlist[pair[on]])
      }
      else => {
        roll = dice.below(100)
        for tab in [rover, stayers[on]] { press_one(tab, roll) }
      }
    }

    expect all_that_is_said(rover) == all_that_is_said(stayers[on])

    // A finished tale would start afresh on being left, so it's begun again in both.
    if rover.is_visible("Happily ever after") {
      for tab in [rover, stayers[on]] { pick(tab, playlist[pair[on]]) }
    }
  }
}
