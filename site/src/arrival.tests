// Which tale a link, a reload or a new tab opens.
import test_tabs { open_tab, wait }
import ./testing/pressing { offend_the_first_folk, open_fireside, press }
import ./testing/reading {
  card, drawn, fireside_title, heading, held_by, is_anything_lying_at, marked_tales, narration,
  tally, title,
}
import ./testing/tellings {
  agnes_at_the_wood, make_agnes_a_stepping_stone, make_six_moves_for_the_water, prepare_the_wolf,
  win_the_stone, win_the_water, with_older_list,
}

with test_tabs

test "a link opens the visitor's own telling, ahead of the tale that was last on" {
  tab = open_tab("/")
  open_fireside(tab, 412)
  offend_the_first_folk(tab)
  open_fireside(tab, 7)
  expect heading(open_tab("/?fireside=412")) == "Agnes is a key"
  expect heading(open_tab("/?fireside=412", browser: "friend")) == "The Key at the Cottage"
  expect title(tab) == fireside_title(7) and tab.address() == "/?fireside=7"
}

test "following a link makes its tale the last on, but reloading it doesn't" {
  first = agnes_at_the_wood()
  linked = open_tab("/?fireside=412")
  expect title(open_tab("/")) == fireside_title(412)
  first.click("Walk on")
  linked.reload()
  expect title(linked) == fireside_title(412) and heading(open_tab("/")) == "Agnes at the river"
}

test "a reload opens the tale that was on, and it plays on to its prize" {
  tab = open_tab("/")
  make_six_moves_for_the_water(tab)
  tab.reload()
  expect tab.is_visible("Tale 7: The Water of Life") and heading(tab) == "Bruno at the crossroads"
  expect drawn(tab, ".side") == 1 and drawn(tab, ".side.look-crossroads") == 1
  expect held_by(tab, 2) == ["cheese"] and not is_anything_lying_at(tab, 1)
  expect card(tab, 3).has("Lying here: a coin and Agnes the stone.")
  press(tab, ["Walk on", "Walk on", "Walk on", "Shout up the giant’s nose", "Send Pip out"])
  wait(2m)
  expect heading(tab) == "Happily ever after" and tally(tab) == ["1/7"]
}

test "a reload keeps a paused walk, but leaves a finished tale for the first that isn't won" {
  tab = open_tab("/")
  prepare_the_wolf(tab)
  press(tab, ["Send Pip out", "Pause", "Next", "Next"])
  tab.reload()
  wait(1m)
  expect narration(tab) == "Pip came to the wood." and tab.is_visible("Play")
  expect tally(tab) == ["0/7"]
  tab.click("Skip to the end")
  expect tally(tab) == ["1/7"]
  tab.reload()
  expect tab.is_visible("Tale 2: The Stepping Stone") and marked_tales(tab) == []
  press(tab, ["Tales", "The Wolf and the Toll, won"])
  expect tab.is_visible("Send Agnes out")

  // It's been begun again, so it's no longer finished.
  tab.reload()
  expect tab.is_visible("Tale 1: The Wolf and the Toll") and tab.is_visible("Send Agnes out")
}

test "the first tale that isn't won also goes on from where it was left" {
  tab = open_tab("/")
  press(tab, ["Send Agnes out", "Walk on", "Tales", "The Stepping Stone"])
  win_the_stone(tab)
  tab.reload()
  expect tab.is_visible("Tale 1: The Wolf and the Toll") and heading(tab) == "Agnes at the wood"
}

test "a last tale that can't be read gives way to the first that isn't won" {
  tab = open_tab("/")
  tab.store(:local, "prizes", `{"prizes":["bird"]}`)
  tab.store(:local, "last-on", "spoon")
  tab.reload()
  expect tab.is_visible("Tale 2: The Stepping Stone")
}

test "each tab reloads into its own tale, and a new tab opens the last that was played" {
  (first, second) = (open_tab("/"), open_tab("/"))
  make_agnes_a_stepping_stone(first)
  make_six_moves_for_the_water(second)
  first.reload()
  expect heading(first) == "Agnes is a stone"
  expect heading(open_tab("/")) == "Bruno at the crossroads"
  first.click("Send Bruno out")
  expect heading(open_tab("/")) == "Bruno at the orchard"
}

test "each tab reloads into its own fireside tale, and a new tab opens the last that was played" {
  (first, second) = (open_tab("/"), open_tab("/"))
  open_fireside(first, 1)
  open_fireside(second, 2)
  first.reload()
  expect title(first) == fireside_title(1) and title(open_tab("/")) == fireside_title(2)
  offend_the_first_folk(first)
  expect heading(open_tab("/")) == "Agnes is a goose"
}

test "winning the last of the seven first leaves the first for a reload" {
  tab = open_tab("/")
  press(tab, ["Tales", "The Water of Life"])
  win_the_water(tab)
  tab.reload()
  expect title(tab) == "Tale 1: The Wolf and the Toll" and tally(tab) == ["1/7"]
}

test "once all seven are won, a reload goes back to the first" {
  tab = with_older_list(["bird", "crown", "moon", "egg", "ring", "water"])
  expect title(tab) == "Tale 2: The Stepping Stone"
  win_the_stone(tab)
  tab.reload()
  expect title(tab) == "Tale 1: The Wolf and the Toll" and tally(tab) == ["7/7"]
}
