import test_tabs { BrowserTab, css, open_tab }
import ../fireside/book
import ../rules/tales { tales }
import ../testing/pressing { play, play_answer, press, win }
import ../testing/reading {
  buttons, counts, fireside_title, has_notice, heading, saved_wins, tally, title,
}
import ../testing/tellings {
  agnes_at_the_wood, prepare_the_wolf, win_the_stone, win_the_water, with_older_list,
}

with test_tabs

fn opening_card(tab: BrowserTab) -> List<Text> { tab.texts(css(".prompt :is(h2, p)")) }

fn explanation(prize: Str) -> Text {
  "Walk Agnes and then Bruno down the road, and choose where and how each comes to grief. "
    + "Leave just the right mess, and Pip will blunder through it to {prize} and rescue you both."
}

fn reminder(prize: Str) -> Text {
  "Pip is after {prize} this time. Read the habits and the road, and plan your two failures."
}

test "a fireside tale explains the game until the browser has won a tale of either kind" {
  tab = agnes_at_the_wood()
  linked = open_tab("/?fireside=412")
  expect opening_card(linked) == ["The Key at the Cottage", explanation("the Bottled Moon")]
  if each(true, false) {
    win(tab, book.tale(1))
  } else {
    tab.click("Undo")
    play_answer(tab, tales[0])
  }

  for visitor in [linked, open_tab("/?fireside=412")] {
    expect opening_card(visitor) == ["The Key at the Cottage", reminder("the Bottled Moon")]
  }
}

test "a prize in an older save's list is enough to leave out the explanation" {
  tab = with_older_list(["egg"])
  tab.visit("/?fireside=412")
  expect opening_card(tab) == ["The Key at the Cottage", reminder("the Bottled Moon")]
}

test "a win that couldn't be saved leaves out the explanation until a reload" {
  tab = open_tab("/?fireside=1")
  tab.set_storage_full(true)
  play(tab, "Walk on, Walk on, Bounce the bed to splinters", "Swing the signpost off its nail")
  expect has_notice(tab)
  tab.click("Next tale")
  expect title(tab) == fireside_title(2) and opening_card(tab)[1] == reminder("the Crown of May")
  tab.reload()
  expect title(tab) == fireside_title(2) and opening_card(tab)[1] == explanation("the Crown of May")
}

test "of the seven, only the first explains the game" {
  tab = open_tab("/")
  expect opening_card(tab)
    == ["The first two always fail", "That’s your job. {explanation("the Golden Bird")}"]
  press(tab, ["Tales", "The Stepping Stone"])
  expect opening_card(tab) == ["The Stepping Stone", reminder("the Singing Harp")]
}

test "an elder can't walk on from the last stop" {
  tab = open_tab("/")
  press(tab, ["Send Agnes out", "Walk on", "Walk on"])
  expect not tab.is_visible("Walk on")
  expect tab.is_visible("This is the last stop, and no elder ever gets the prize.")
}

test "Pip's latest steps are listed, without the elders'" {
  tab = open_tab("/")
  prepare_the_wolf(tab)
  press(tab, ["Send Pip out", "Pause", "Next"])
  expect tab.texts(css(".walk li")) == ["Pip came to the meadow.", "Pip walked on."]
}

test "Next tale wraps round within a length, and a reload starts a finished tale afresh" {
  tab = open_tab("/")
  win(tab, book.tale(300))
  expect heading(tab) == "Happily ever after" and title(tab) == "{fireside_title(300)} won"
  press(tab, ["Next tale", "Send Agnes out"])
  expect title(tab) == "Fireside tale 1: The Heron and the Thrifty Troll"
  play_answer(tab, book.tale(1))
  tab.reload()
  expect title(tab) == "{fireside_title(1)} won" and tab.is_visible("Send Agnes out")
  expect tally(tab) == ["0/7"] and saved_wins(tab) == ["won/1", "won/300"]
  expect counts(tab) == ["2 of 300", "0 of 300", "0 of 300"]
  press(tab, ["Tales", "Short"])
  expect title(tab) == fireside_title(2)
}

test "Next tale skips what's won, and with none left it's Choose a tale" {
  tab = open_tab("/")
  for number in 301..=600 {
    if number is not (350 | 420) { tab.store(:local, "won/{number}", "won") }
  }

  win(tab, book.tale(420))
  press(tab, ["Next tale", "Send Agnes out"])
  expect title(tab) == fireside_title(350)
  play_answer(tab, book.tale(350))
  expect not tab.is_visible("Next tale")
  tab.click("Choose a tale")
  expect tab.is_visible("Nine hundred fireside tales")
}

test "a fireside win isn't hailed as the last of the seven" {
  tab = open_tab("/")
  tab.store(:local, "prizes", `{"prizes":["bird","harp","crown","moon","egg","ring","water"]}`)
  win(tab, book.tale(1))
  expect tally(tab) == ["7/7"] and tab.has_text(css(".prompt"), "Two perfect failures.")
}

test "the last of the seven has no next tale, and isn't hailed if it's won first" {
  tab = open_tab("/")
  press(tab, ["Tales", "The Water of Life"])
  win_the_water(tab)
  expect tab.has_text(css(".prompt"), "Two perfect failures.")
  expect buttons(tab) == ["Choose a tale", "Tell it again"]
}

test "whichever is the seventh prize to be won is hailed, and Next tale goes on in order" {
  tab = with_older_list(["bird", "crown", "moon", "egg", "ring", "water"])
  win_the_stone(tab)
  expect tab.has_text(css(".prompt"), "That’s all seven prizes.")
  tab.click("Next tale")
  expect title(tab) == "Tale 3: A Sympathetic Ear"
}
