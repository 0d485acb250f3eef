import test_tabs { BrowserTab, css, open_tab }
import ./fireside/book
import ./testing/pressing { open_fireside, play_answer, press, win }
import ./testing/reading { fireside_title, heading, title }
import ./testing/tellings { agnes_at_the_wood }

with test_tabs

const message = "A fireside tale’s number is a whole number from 1 to 900."

fn all_that_is_set_out(tab: BrowserTab) -> List<Text> {
  press(tab, ["Hint", "Another hint", "Just tell me"])
  said = tab.texts(css(".tale-title, .narration, .habits, .road, .cast, .hint, .answer"))
  tab.click("Close")
  said
}

test "a link opens the tale that its number does anywhere, and can be left again" {
  other = open_tab("/", browser: "other")
  win(other, book.tale(411))
  press(other, ["Tales", "The Water of Life", "Send Agnes out", "Walk on"])
  open_fireside(other, 412)
  expect other.address() == "/?fireside=412"

  tab = agnes_at_the_wood()
  tab.visit("/?fireside=412")
  expect title(tab) == "Fireside tale 412: The Key at the Cottage" and not tab.is_visible(message)
  expect all_that_is_set_out(tab) == all_that_is_set_out(other)
  press(tab, ["Tales", "The Wolf and the Toll, half told"])
  expect heading(tab) == "Agnes at the wood" and tab.address() == "/"
  tab.reload()
  expect heading(tab) == "Agnes at the wood" and tab.address() == "/"
}

test "a bad number in the address gets the message, and the page opens as usual" {
  bad = each("901", "frog", "0", "-3", "4.5", "", "bird", "%", "9".repeat(2000))
  tab = agnes_at_the_wood()
  tab.visit("/?fireside={bad}")
  expect tab.is_visible(message) and heading(tab) == "Agnes at the wood" and tab.address() == "/"

  open_fireside(tab, 5)
  tab.visit("/?fireside={bad}")
  expect tab.is_visible(message) and title(tab) == fireside_title(5)
  expect tab.address() == "/?fireside=5"
}

test "the address ends in the number, however the tale came to be on" {
  tab = open_tab(each("/?fireside=001", "/?fireside=1&from=mail", "/?fireside=1#top"))
  expect tab.address() == "/?fireside=1"
  tab.click("Send Agnes out")
  play_answer(tab, book.tale(1))
  tab.click("Next tale")
  expect tab.address() == "/?fireside=2" and open_tab("/").address() == "/?fireside=2"
}

test "an address that names no fireside tale is left alone" {
  tab = open_tab("/?from=mail")
  expect tab.address() == "/?from=mail" and not tab.is_visible(message)
}

test "a link works in a browser that won't save" {
  tab = agnes_at_the_wood()
  tab.set_storage_full(true)
  tab.visit("/?fireside=412")
  tab.reload()
  expect title(tab) == fireside_title(412)
}
