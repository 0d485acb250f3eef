import test_tabs { css, open_tab }
import ../testing/pressing { press, send_elders }

with test_tabs

test "an elder becomes what the stop's card said they would" {
  tab = open_tab("/")
  expect tab.texts(css(".spell"))
    == ["Fail here: become a goose", "Fail here: become a frog", "Fail here: become a goat"]
  press(tab, ["Send Agnes out", "Walk on", "Walk on"])
  expect tab.is_visible("Fail here, and become a goat")
  tab.click("Drop the cheese")
  expect tab.is_visible("Agnes is a goat")
}

test "cards say where to fail only while an elder has yet to" {
  tab = open_tab("/")
  press(tab, ["Tales", "One Goose Too Many"])
  send_elders(
    tab,
    "Walk on, Walk on, Walk on, Bounce the bed to splinters",
    "Kick the coop to pieces",
  )
  expect not tab.has_text(css(".road"), "Fail here")
  tab.click("Undo")
  expect tab.texts(css(".stop")).count(said => said.contains("Fail here")) == 5
  for label in ["Kick the coop to pieces", "Send Pip out", "Skip to the end"] {
    tab.click(label)
    expect not tab.has_text(css(".road"), "Fail here")
  }
}
