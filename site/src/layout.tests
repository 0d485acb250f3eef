// Where things are in windows of every size: that they fit, and that Pip sets out in sight.
import test_tabs { BoundingBox, BrowserTab, becomes_true, css, open_tab, wait }
import ./fireside/book
import ./rules/tale { Tale }
import ./rules/tales { tales }
import ./testing/pressing {
  make_moves, offend_the_first_folk, open_fireside, pick, press, type_number,
}
import ./testing/reading { buttons, entry, narration }
import ./testing/tellings { lose_by_agnes, lose_the_wolf, prize_at_a_price, ready_to_send_pip }
import ./testing/ways { fullest_walks }

with test_tabs

test "on a phone, the habits come above the choices" {
  tab = open_tab("/")
  tab.resize(390, 800)
  tab.click("Send Agnes out")
  habits = tab.bounding_box(css(".habits"))
  expect habits.y + habits.height <= tab.bounding_box(css(".prompt")).y
}

test "the longest road fits a phone" {
  tab = open_tab("/")
  tab.resize(360, 740)
  press(tab, ["Tales", "The Water of Life", "Send Agnes out", "Pocket the poisoned apple"])
  expect not tab.overflows_horizontally(css("html"))
}

test "all of the list fits a phone" {
  width = each(390, 320)
  tab = open_tab("/")
  tab.resize(width, 700)
  open_fireside(tab, 638)  // It has the longest title.
  offend_the_first_folk(tab)
  tab.click("Tales")
  type_number(tab, "frog")
  expect not tab.overflows_horizontally(css("html"))
    and not tab.overflows_horizontally(css("dialog"))
  for box in tab.bounding_boxes(css("dialog :is(button, input, p)")) {
    expect box.x >= 0.0 and box.x + box.width <= F64(width)
  }

  tab.click(entry(638))
  expect tab.count(css("dialog")) == 0
}

test "both unhappy endings have four buttons, which fit a phone" {
  tab = if each(true, false) { lose_by_agnes() } else { prize_at_a_price() }
  width = each(390, 320)
  tab.resize(width, 800)
  expect buttons(tab) == ["Tell it again", "Retry only Agnes", "Retry only Bruno", "Hint"]
  expect not tab.overflows_horizontally(css("html"))
  for box in tab.bounding_boxes(css(".prompt button")) {
    expect box.x >= 0.0 and box.x + box.width <= F64(width)
  }
}

fn is_inside(box: BoundingBox, outer: BoundingBox) -> Bool {
  outer.x <= box.x <= box.x + box.width <= outer.x + outer.width
    and outer.y <= box.y <= box.y + box.height <= outer.y + outer.height
}

fn expect_ending_fits(tab: BrowserTab, width: Int, height: Int) {
  tab.resize(width, height)
  expect not tab.overflows_horizontally(css("html, header, .paper, .cast, .prompt button"))
  expect tab.bounding_boxes(css(".paper, .cast"))
    .all(card => { card.x >= 0.0 and card.x + card.width <= F64(width) })

  card = tab.bounding_box(css(".prompt"))
  expect tab.bounding_boxes(css(".portrait, .prompt button")).all(box => is_inside(box, card))
}

test "two geese and four buttons fit their card on a tablet" {
  tab = open_tab("/")
  tab.set_frame_rate(4)
  lose_the_wolf(tab)
  for (width, height) in [
    (1024, 768), (1180, 820), (1280, 900), (1366, 1024), (960, 1000), (320, 640),
  ] {
    expect_ending_fits(tab, width, height)
    expect tab.count(css(".portrait [data-thing=goose]")) == 2
    expect tab.count(css(".prompt button")) == 4
  }
}

// The layout goes by both width and height, and changes at 520 and 860 pixels across.
test "every kind of ending fits a window of any shape" {
  set_time_limit(5m)
  tale: Tale = each(tales[5], book.tale(881))
  tab = open_tab("/")
  tab.set_reduced_motion(true)
  pick(tab, tale)
  tab.click("Send Agnes out")
  for moves in fullest_walks(tale) {
    make_moves(tab, tale, moves)
    tab.click("Skip to the end")
    for width in [320, 375, 521, 860, 861, 940, 1100, 1400, 2000] {
      for height in [400, 700, 900, 1400] { expect_ending_fits(tab, width, height) }
    }

    tab.click("Tell it again")
  }
}

const stage = css(".stage")
const line = css(".narration")
const pip = css("[data-traveler=Pip]")

fn is_in_window(box: BoundingBox, height: Int) -> Bool {
  box.y >= 0.0 and box.y + box.height <= F64(height)
}

fn is_all_in_window(tab: BrowserTab, height: Int) -> Bool {
  [stage, line].all(target => is_in_window(tab.bounding_box(target), height))
}

fn scroll_to(tab: BrowserTab, y: F64) {
  tab.scroll_by(css("main"), 0.0, -5000.0)
  tab.scroll_by(css("main"), 0.0, y)
}

fn top_of(tab: BrowserTab, target: Str) -> F64 { tab.bounding_box(target).y }

test "on a phone, sending Pip out shows the stage and its line, and then lets the player scroll" {
  tab = ready_to_send_pip(390, 664)
  tab.click("Send Pip out")
  expect is_all_in_window(tab, 664)

  tab.scroll_by(stage, 0.0, 2000.0)
  (top, road) = (top_of(tab, stage), top_of(tab, css(".road")))
  expect top < -200.0
  wait(2s)
  expect narration(tab) == "Pip walked on."
  expect top_of(tab, stage) == top and top_of(tab, css(".road")) == road
}

test "on a phone held sideways, Pip is in the window on setting out" {
  tab = ready_to_send_pip(844, 390)
  tab.click("Send Pip out")
  expect is_in_window(tab.bounding_box(pip), 390)
}

test "in a large window, sending Pip out scrolls nothing" {
  tab = ready_to_send_pip(1280, 800)
  before = top_of(tab, stage)
  tab.click("Send Pip out")
  expect top_of(tab, stage) == before
}

test "from anywhere in any window, Pip sets out in sight, and nothing scrolls that needn't" {
  set_time_limit(5m)
  (width, height) = each(
    (320, 568),
    (390, 664),
    (390, 380),
    (568, 320),
    (844, 390),
    (844, 240),
    (768, 1024),
    (932, 430),
    (1024, 500),
    (1280, 800),
  )

  tab = ready_to_send_pip(width, height)
  ready = tab.stored(:local, "telling/bird")
  for scrolled in [0.0, 60.0, 250.0, 2000.0] {
    tab.store(:local, "telling/bird", ready)
    tab.reload()
    tab.focus("Send Pip out")
    scroll_to(tab, scrolled)
    (before, was_in_view) = (top_of(tab, stage), is_all_in_window(tab, height))

    // A key presses the button even when it's out of sight.
    tab.press("enter")
    expect is_in_window(tab.bounding_box(pip), height) and tab.is_focused("Pause")
    if was_in_view { expect top_of(tab, stage) == before }
    last = tab.bounding_box(line)
    if last.y + last.height - top_of(tab, stage) <= F64(height) {
      expect is_all_in_window(tab, height)
    }
  }

  // Nothing pulls the player back, to the end of the walk.
  scroll_to(tab, 0.0)
  top = top_of(tab, stage)
  expect becomes_true(1m, () => tab.is_visible("Happily ever after")) and top_of(tab, stage) == top
}
