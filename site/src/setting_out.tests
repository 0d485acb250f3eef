// That Pip's walk can be seen, wherever the page had been scrolled to.
import test_tabs { BoundingBox, BrowserTab, becomes_true, css, open_tab, wait }
import ./testing/reading { narration }
import ./testing/tellings { prepare_the_wolf }

with test_tabs

const stage = css(".stage")
const line = css(".narration")
const pip = css("[data-traveler=Pip]")

fn ready_to_send_pip(width: Int, height: Int) -> BrowserTab {
  tab = open_tab("/")
  tab.resize(width, height)
  tab.set_frame_rate(4)
  prepare_the_wolf(tab)
  tab
}

fn is_in_window(box: BoundingBox, height: Int) -> Bool {
  box.y >= 0.0 and box.y + box.height <= F64(height)
}

fn is_all_in_window(tab: BrowserTab, height: Int) -> Bool {
  [stage, line].all(target => is_in_window(tab.bounding_box(target), height))
}

fn scroll_to(tab: BrowserTab, y: F64) {
  tab.scroll_by(css("main"), 0.0, -5000.0)
  tab.scroll_by(css("main"), 0.0, y)
}

fn top_of(tab: BrowserTab, target: Str) -> F64 { tab.bounding_box(target).y }

test "on a phone, sending Pip out shows the stage and its line, and then lets the player scroll" {
  tab = ready_to_send_pip(390, 664)
  tab.click("Send Pip out")
  expect is_all_in_window(tab, 664)

  tab.scroll_by(stage, 0.0, 2000.0)
  (top, road) = (top_of(tab, stage), top_of(tab, css(".road")))
  expect top < -200.0
  wait(2s)
  expect narration(tab) == "Pip walked on."
  expect top_of(tab, stage) == top and top_of(tab, css(".road")) == road
}

test "on a phone held sideways, Pip is in the window on setting out" {
  tab = ready_to_send_pip(844, 390)
  tab.click("Send Pip out")
  expect is_in_window(tab.bounding_box(pip), 390)
}

test "in a large window, sending Pip out scrolls nothing" {
  tab = ready_to_send_pip(1280, 800)
  before = top_of(tab, stage)
  tab.click("Send Pip out")
  expect top_of(tab, stage) == before
}

test "from anywhere in any window, Pip sets out in sight, and nothing scrolls that needn't" {
  set_time_limit(5m)
  (width, height) = each(
    (320, 568),
    (390, 664),
    (390, 380),
    (568, 320),
    (844, 390),
    (844, 240),
    (768, 1024),
    (932, 430),
    (1024, 500),
    (1280, 800),
  )

  tab = ready_to_send_pip(width, height)
  ready = tab.stored(:local, "telling/bird")
  for scrolled in [0.0, 60.0, 250.0, 2000.0] {
    tab.store(:local, "telling/bird", ready)
    tab.reload()
    tab.focus("Send Pip out")
    scroll_to(tab, scrolled)
    (before, was_in_view) = (top_of(tab, stage), is_all_in_window(tab, height))

    // A key presses the button even when it's out of sight.
    tab.press("enter")
    expect is_in_window(tab.bounding_box(pip), height) and tab.is_focused("Pause")
    if was_in_view { expect top_of(tab, stage) == before }
    last = tab.bounding_box(line)
    if last.y + last.height - top_of(tab, stage) <= F64(height) {
      expect is_all_in_window(tab, height)
    }
  }

  // Nothing pulls the player back, to the end of the walk.
  scroll_to(tab, 0.0)
  top = top_of(tab, stage)
  expect becomes_true(1m, () => tab.is_visible("Happily ever after")) and top_of(tab, stage) == top
}

test "a double click on Send Pip out presses nothing that the scroll brings under it" {
  (width, height) = each((390, 664), (390, 760), (320, 568), (844, 390))
  tab = ready_to_send_pip(width, height)
  tab.double_click("Send Pip out")
  expect narration(tab) == "Pip came to the meadow." and tab.is_visible("Pause")
}
