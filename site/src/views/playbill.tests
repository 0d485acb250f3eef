import test_tabs { open_tab, role }
import ../testing/pressing { press, watch_pip }
import ../testing/reading { marked_tales }
import ../testing/tellings { make_agnes_a_stepping_stone, win_the_wolf }

with test_tabs

test "a tale is half told from its first move until it's finished or all taken back" {
  tab = open_tab("/")
  tab.click("Send Agnes out")
  expect marked_tales(tab) == []
  tab.click("Walk on")
  expect marked_tales(tab) == ["1. The Wolf and the Toll"]
  press(tab, ["Undo", "Drop the cheese", "Send Bruno out", "Drop the coin"])
  watch_pip(tab)
  expect marked_tales(tab) == ["1. The Wolf and the Toll"]
  tab.click("Tell it again")
  expect marked_tales(tab) == []
}

test "a tale can be both won and half told" {
  tab = open_tab("/")
  win_the_wolf(tab)
  press(tab, ["Tell it again", "Walk on", "Tales"])
  expect tab.texts(role(:button, "The Wolf and the Toll, won, half told"))
    == ["1. The Wolf and the Toll The Golden Bird is won · half told"]
}

test "an open list keeps up with another tab" {
  (first, second) = (open_tab("/"), open_tab("/"))
  first.click("Tales")
  make_agnes_a_stepping_stone(second)
  expect first.is_visible("The Stepping Stone, half told")
}
