import test_tabs { open_tab, wait }
import ./testing/pressing { press }
import ./testing/tellings { prepare_the_wolf }

test "the music starts off, and a whole tale plays with it on" with test_tabs {
  tab = open_tab("/")
  expect tab.attribute("Music", "aria-pressed") == some("false")
  tab.click("Music")
  expect tab.attribute("Music", "aria-pressed") == some("true")
  prepare_the_wolf(tab)
  press(tab, ["Send Pip out", "Next", "Skip to the end"])
  wait(1s)
  expect tab.is_visible("Happily ever after")
}
