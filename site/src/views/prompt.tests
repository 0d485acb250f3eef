import test_tabs { BrowserTab, css, open_tab, wait }
import ../playing { fail_well, narration, send_elders }

with test_tabs

// Presses wherever the pointer is, without looking at what's there now.
fn press_blindly(tab: BrowserTab) {
  tab.pointer_down()
  tab.pointer_up()
}

test "pressing Next once too often doesn't throw away the ending" {
  tab = open_tab("/")
  send_elders(tab, "Drop the cheese", "Drop the coin")
  tab.click("Send Pip out")
  tab.hover("Next")

  // The sixth press brings down the curtain. They're too far apart to count as double clicks.
  for _ in 0..7 {
    wait(800ms)
    press_blindly(tab)
  }

  expect tab.texts(css(".prompt h2")) == ["That’s not how the story goes"]
}

test "pressing Pause just as the curtain falls doesn't throw away the ending" {
  tab = open_tab("/")
  fail_well(tab)
  tab.click("Send Pip out")
  for _ in 0..8 { tab.click("Next") }
  expect narration(tab) == "Pip skipped over the bridge."
  tab.hover("Pause")
  wait(2s)
  press_blindly(tab)
  expect tab.texts(css(".prompt h2")) == ["Happily ever after"]
}
