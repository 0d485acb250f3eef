// That a late press, or the second of a double click, sets off nothing that the player didn't mean.
import test_tabs { BoundingBox, BrowserTab, css, open_tab, wait }
import ./fireside/book
import ./rules/tale { Tale }
import ./rules/tales { tales }
import ./testing/pressing { as_before, make_moves, pick, play, press, send_elders }
import ./testing/reading { heading, narration, thwarted }
import ./testing/tellings { prepare_the_wolf, ready_to_send_pip, win_the_wolf }
import ./testing/ways { fullest_walks, walk_after }

with test_tabs

// Presses wherever the pointer is, without looking at what's there now.
fn press_blindly(tab: BrowserTab) {
  tab.pointer_down()
  tab.pointer_up()
}

test "pressing Next once too often doesn't throw away the ending" {
  tab = open_tab("/")
  send_elders(tab, "Drop the cheese", "Drop the coin")
  tab.click("Send Pip out")
  tab.hover("Next")

  // The sixth press brings down the curtain. They're too far apart to count as double clicks.
  for _ in 0..7 {
    wait(800ms)
    press_blindly(tab)
  }

  expect tab.texts(css(".prompt h2")) == ["That’s not how the story goes"]
}

test "pressing Pause just as the curtain falls doesn't throw away the ending" {
  tab = open_tab("/")
  prepare_the_wolf(tab)
  tab.click("Send Pip out")
  for _ in 0..8 { tab.click("Next") }
  expect narration(tab) == "Pip skipped over the bridge."
  tab.hover("Pause")
  wait(2s)
  press_blindly(tab)
  expect tab.texts(css(".prompt h2")) == ["Happily ever after"]
}

// The curtain falls with no warning, and none of its choices can be undone.
test "no button at the curtain is where one was during Pip's walk" {
  set_time_limit(5m)
  (width, height) = each((1280, 800), (1024, 768), (870, 560), (740, 360), (390, 800), (320, 568))

  // The first has all three kinds of ending, and no tale has a fuller basket than the second.
  tale: Tale = each(tales[5], book.tale(881))
  tab = open_tab("/")
  tab.resize(width, height)
  tab.set_frame_rate(4)
  pick(tab, tale)
  tab.click("Send Agnes out")
  for moves in fullest_walks(tale) {
    make_moves(tab, tale, moves)
    tab.click("Pause")
    var pressed = List<BoundingBox>()
    for _ in walk_after(tale, moves).beats {
      pressed.extend(tab.bounding_boxes(css(".prompt button")))
      tab.click("Next")
    }

    for button in tab.bounding_boxes(css(".prompt button")) {
      expect pressed.filter(earlier => earlier.overlaps(button)) == []
    }

    tab.click("Tell it again")
  }
}

test "a double click on Next tale doesn't throw away the ending that it opens" {
  tab = open_tab("/")
  press(tab, ["Tales", "The Stepping Stone"])
  play(tab, "Drop the key", "Drop the cheese")
  press(tab, ["Tales", "The Wolf and the Toll"])
  win_the_wolf(tab)
  tab.double_click("Next tale")
  expect heading(tab) == "That’s not how the story goes"
}

test "a double click on sending Bruno as before doesn't choose a move for him" {
  tab = open_tab("/")
  tab.resize(390, 1200)
  play(tab, "Drop the cheese", "Knock over the crock")
  press(tab, ["Retry only Agnes", "Knock over the crock"])
  tab.double_click(as_before)
  expect heading(tab) == "Bruno at the meadow" and tab.is_visible("Walk on")
  expect thwarted(tab)
    == ["Bruno can’t knock over the crock as he did before, so choose for him from here."]
}

test "a double click on Send Pip out presses nothing that the scroll brings under it" {
  (width, height) = each((390, 664), (390, 760), (320, 568), (844, 390))
  tab = ready_to_send_pip(width, height)
  tab.double_click("Send Pip out")
  expect narration(tab) == "Pip came to the meadow." and tab.is_visible("Pause")
}
