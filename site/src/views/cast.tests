import test_tabs { open_tab }
import ../testing/pressing { press }
import ../testing/reading { held_by }

test "the cast shows who holds what, from first to last" with test_tabs {
  tab = open_tab("/")
  expect held_by(tab, 1) == ["cheese"] and held_by(tab, 2) == ["coin"]
  expect held_by(tab, 3) == ["has an empty basket"]
  press(tab, ["Send Agnes out", "Walk on", "Call the wolf a lapdog", "Send Bruno out", "Walk on"])
  tab.click("Pocket Agnes the frog")
  expect held_by(tab, 1) == ["is a frog"] and held_by(tab, 2) == ["coin", "Agnes"]
  press(tab, ["Drop the coin", "Send Pip out", "Pause", "Next", "Next", "Next"])
  expect held_by(tab, 3) == ["coin", "Bruno"]
  tab.click("Skip to the end")
  expect held_by(tab, 1) == ["is rescued"] and held_by(tab, 2) == ["is rescued"]
}
