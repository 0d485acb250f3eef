// That Pip's walk can be seen, wherever the page had been scrolled to.
import test_tabs { BoundingBox, BrowserTab, css, open_tab, wait }
import ./playing { fail_well, narration }

with test_tabs

const stage = css(".stage")
const line = css(".narration")
const pip = css("[data-traveler=Pip]")

fn ready_to_send_pip(width: Int, height: Int) -> BrowserTab {
  tab = open_tab("/")
  tab.resize(width, height)
  tab.set_frame_rate(4)
  fail_well(tab)
  tab
}

fn is_in_window(box: BoundingBox, height: Int) -> Bool {
  box.y >= 0.0 and box.y + box.height <= F64(height)
}

fn top_of(tab: BrowserTab, target: Str) -> F64 { tab.bounding_box(target).y }

test "on a phone, sending Pip out shows the stage and its line, and then lets the player scroll" {
  tab = ready_to_send_pip(390, 664)
  tab.click("Send Pip out")
  expect is_in_window(tab.bounding_box(stage), 664) and is_in_window(tab.bounding_box(line), 664)

  tab.scroll_by(stage, 0.0, 2000.0)
  road = top_of(tab, css(".road"))
  expect top_of(tab, stage) < -200.0
  wait(2s)
  expect narration(tab) == "Pip walked on." and top_of(tab, css(".road")) == road
}

test "on a phone held sideways, Pip is in the window on setting out" {
  tab = ready_to_send_pip(844, 390)
  tab.click("Send Pip out")
  expect is_in_window(tab.bounding_box(pip), 390)
}

test "in a large window, sending Pip out scrolls nothing" {
  tab = ready_to_send_pip(1280, 800)
  before = top_of(tab, stage)
  tab.click("Send Pip out")
  expect top_of(tab, stage) == before
}
