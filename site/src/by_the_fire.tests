// Playing the fireside tales, and what's kept of them.
import test_tabs { BrowserTab, css, open_tab, role, wait }
import ./fireside/book
import ./playing {
  fail_well, fireside_title, heading, make_moves, offend_the_first_folk, open_fireside, play_answer,
  press, tally, title, type_number, win_fireside,
}

with test_tabs

test "a number that isn't a tale's gets a message, and changes nothing" {
  tab = open_tab("/")
  press(tab, ["Send Agnes out", "Walk on", "Tales"])
  for typed in ["0", "901", "-3", "4.5", "frog", ""] {
    tab.type("Fireside tale number", typed)
    expect tab.count(css("dialog [role=alert]")) == 0
    tab.click("Open")
    expect tab.texts(css("dialog [role=alert]"))
      == ["A fireside tale’s number is a whole number from 1 to 900."]
    expect title(tab) == "Tale 1: The Wolf and the Toll" and heading(tab) == "Agnes at the wood"
  }

  tab.type("Fireside tale number", "900")
  tab.press("enter")
  expect title(tab) == "Fireside tale 900: The Boastful Wolf’s Goose"
  expect tab.count(css(".stop")) == 5 and tab.count(css("dialog")) == 0
}

test "Next tale wraps round within a length, and a reload starts a finished tale afresh" {
  tab = open_tab("/")
  win_fireside(tab, 300)
  expect heading(tab) == "Happily ever after" and title(tab) == "{fireside_title(300)} won"
  press(tab, ["Next tale", "Send Agnes out"])
  expect title(tab) == "Fireside tale 1: The Heron and the Thrifty Troll"
  play_answer(tab, 1)
  tab.reload()
  expect title(tab) == "{fireside_title(1)} won" and tab.is_visible("Send Agnes out")
  expect tally(tab) == ["0/7"] and tab.stored(:local, "prizes") is none
}

test "Next tale skips what's won, and with none left it's Choose a tale" {
  tab = open_tab("/")
  for number in 301..=600 {
    if number is not (350 | 420) { tab.store(:local, "won/{number}", "won") }
  }

  win_fireside(tab, 420)
  press(tab, ["Next tale", "Send Agnes out"])
  expect title(tab) == fireside_title(350)
  play_answer(tab, 350)
  expect not tab.is_visible("Next tale")
  tab.click("Choose a tale")
  expect tab.is_visible("Nine hundred fireside tales")
}

test "only its own happy ending wins a tale" {
  tab = open_tab("/")
  fail_well(tab)
  press(tab, ["Send Pip out", "Skip to the end"])

  // This one is for the Golden Bird too.
  number = book.all_tales().first_where(tale => tale.prize == :bird)?.number else panic("no bird")
  tale = book.tale(number)
  open_fireside(tab, number)
  tab.click("Send Agnes out")
  make_moves(tab, tale, [:blunder(:offend), :blunder(:offend)])
  tab.click("Skip to the end")
  expect heading(tab) == "That’s not how the story goes" and title(tab) == fireside_title(number)
  tab.click("Tell it again")
  make_moves(tab, tale, tale.answer)
  expect title(tab) == fireside_title(number)
  wait(2m)
  expect title(tab) == "{fireside_title(number)} won" and tally(tab) == ["1/7"]
}

test "a fireside win isn't hailed as the last of the seven" {
  tab = open_tab("/")
  tab.store(:local, "prizes", `{"prizes":["bird","harp","crown","moon","egg","ring","water"]}`)
  win_fireside(tab, 1)
  expect tally(tab) == ["7/7"] and tab.has_text(css(".prompt"), "Two perfect failures.")
}

test "typing the number of the tale that's on only closes the list" {
  tab = open_tab("/")
  open_fireside(tab, 1)
  press(tab, ["Send Agnes out", "Walk on", "Look at the Cave"])
  open_fireside(tab, 1)
  expect heading(tab) == "Agnes at the cottage" and tab.texts(css(".in-view h3")) == ["3. Cave"]
}

test "each tab reloads into its own fireside tale, and a new tab opens the last that was played" {
  (first, second) = (open_tab("/"), open_tab("/"))
  open_fireside(first, 1)
  open_fireside(second, 2)
  first.reload()
  expect title(first) == fireside_title(1) and title(open_tab("/")) == fireside_title(2)
  offend_the_first_folk(first)
  expect heading(open_tab("/")) == "Agnes is a goose"
}

test "a win in another tab marks the heading, and leaves the stage alone" {
  (first, second) = (open_tab("/"), open_tab("/"))
  open_fireside(first, 1)
  press(first, ["Send Agnes out"])
  open_fireside(second, 1)
  play_answer(second, 1)
  expect title(first) == "{fireside_title(1)} won" and heading(first) == "Agnes at the meadow"
}

test "if the browser won't save, fireside wins and tellings last as long as the page" {
  tab = open_tab("/")
  tab.set_storage_full(true)
  open_fireside(tab, 2)
  offend_the_first_folk(tab)
  win_fireside(tab, 1)
  expect title(tab) == "{fireside_title(1)} won"
  expect tab.is_visible("This win couldn’t be saved on this device.")
  tab.click("Next tale")
  expect title(tab) == fireside_title(2) and tab.is_visible("Send Bruno out")
}
