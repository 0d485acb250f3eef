import test_tabs { BoundingBox, BrowserTab, css, open_tab, wait }
import ../fireside/book
import ../rules/elders { Move }
import ../rules/tale { Tale }
import ../rules/tales { tales }
import ../testing/pressing { make_moves, pick, send_elders }
import ../testing/reading { narration }
import ../testing/tellings { lose_the_wolf, prepare_the_wolf }
import ../testing/ways { playings, walk_after }

with test_tabs

// Presses wherever the pointer is, without looking at what's there now.
fn press_blindly(tab: BrowserTab) {
  tab.pointer_down()
  tab.pointer_up()
}

test "pressing Next once too often doesn't throw away the ending" {
  tab = open_tab("/")
  send_elders(tab, "Drop the cheese", "Drop the coin")
  tab.click("Send Pip out")
  tab.hover("Next")

  // The sixth press brings down the curtain. They're too far apart to count as double clicks.
  for _ in 0..7 {
    wait(800ms)
    press_blindly(tab)
  }

  expect tab.texts(css(".prompt h2")) == ["That’s not how the story goes"]
}

test "pressing Pause just as the curtain falls doesn't throw away the ending" {
  tab = open_tab("/")
  prepare_the_wolf(tab)
  tab.click("Send Pip out")
  for _ in 0..8 { tab.click("Next") }
  expect narration(tab) == "Pip skipped over the bridge."
  tab.hover("Pause")
  wait(2s)
  press_blindly(tab)
  expect tab.texts(css(".prompt h2")) == ["Happily ever after"]
}

// For each kind of ending, the way to it on which Pip carries the most. A full basket takes more
// room, and so moves the prompter's card the furthest.
fn fullest_walks(tale: Tale) -> List<List<Move>> {
  walks = playings(tale.begin(), 2).map(moves => (moves, walk_after(tale, moves)))
  by_ending = [
    walks.filter(((_, walk)) => walk.ending == :all_home),
    walks.filter(((_, walk)) => walk.ending is :prize_without(_)),
    walks.filter(((_, walk)) => walk.ending is :stopped(_)),
  ]

  by_ending.filter_map(alike => {
    alike.max_by(((_, walk)) => walk.beats.map(beat => beat.basket.size).max() else 0)?.0
  })
}

// The curtain falls with no warning, and none of its choices can be undone.
test "no button at the curtain is where one was during Pip's walk" {
  set_time_limit(5m)
  (width, height) = each((1280, 800), (1024, 768), (870, 560), (740, 360), (390, 800), (320, 568))

  // The first has all three kinds of ending, and no tale has a fuller basket than the second.
  tale: Tale = each(tales[5], book.tale(881))
  tab = open_tab("/")
  tab.resize(width, height)
  tab.set_frame_rate(4)
  pick(tab, tale)
  tab.click("Send Agnes out")
  for moves in fullest_walks(tale) {
    make_moves(tab, tale, moves)
    tab.click("Pause")
    var pressed = List<BoundingBox>()
    for _ in walk_after(tale, moves).beats {
      pressed.extend(tab.bounding_boxes(css(".prompt button")))
      tab.click("Next")
    }

    for button in tab.bounding_boxes(css(".prompt button")) {
      expect pressed.filter(earlier => earlier.overlaps(button)) == []
    }

    tab.click("Tell it again")
  }
}

fn is_inside(box: BoundingBox, outer: BoundingBox) -> Bool {
  outer.x <= box.x <= box.x + box.width <= outer.x + outer.width
    and outer.y <= box.y <= box.y + box.height <= outer.y + outer.height
}

fn expect_ending_fits(tab: BrowserTab, width: Int, height: Int) {
  tab.resize(width, height)
  expect not tab.overflows_horizontally(css("html, header, .paper, .cast, .prompt button"))
  expect tab.bounding_boxes(css(".paper, .cast"))
    .all(card => { card.x >= 0.0 and card.x + card.width <= F64(width) })

  card = tab.bounding_box(css(".prompt"))
  expect tab.bounding_boxes(css(".portrait, .prompt button")).all(box => is_inside(box, card))
}

test "two geese and four buttons fit their card on a tablet" {
  tab = open_tab("/")
  tab.set_frame_rate(4)
  lose_the_wolf(tab)
  for (width, height) in [
    (1024, 768), (1180, 820), (1280, 900), (1366, 1024), (960, 1000), (320, 640),
  ] {
    expect_ending_fits(tab, width, height)
    expect tab.count(css(".portrait [data-thing=goose]")) == 2
    expect tab.count(css(".prompt button")) == 4
  }
}

// The layout goes by both width and height, and changes at 520 and 860 pixels across.
test "every kind of ending fits a window of any shape" {
  set_time_limit(5m)
  tale: Tale = each(tales[5], book.tale(881))
  tab = open_tab("/")
  tab.set_reduced_motion(true)
  pick(tab, tale)
  tab.click("Send Agnes out")
  for moves in fullest_walks(tale) {
    make_moves(tab, tale, moves)
    tab.click("Skip to the end")
    for width in [320, 375, 521, 860, 861, 940, 1100, 1400, 2000] {
      for height in [400, 700, 900, 1400] { expect_ending_fits(tab, width, height) }
    }

    tab.click("Tell it again")
  }
}
