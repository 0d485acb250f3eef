import test_tabs { open_tab }
import ./fireside/book
import ./testing/pressing { win }
import ./testing/reading { fireside_title, title }

with test_tabs

// Here Back loads the page again. test/back_and_forward.mjs has the pages that are kept alive.
test "going back to a link changes no saved telling" {
  tab = open_tab("/")
  win(tab, book.tale(1))
  finished = tab.stored(:local, "telling/1")
  tab.visit("/?fireside=2")
  tab.back()
  expect title(tab) == "{fireside_title(1)} won" and tab.is_visible("Send Agnes out")
  expect tab.stored(:local, "telling/1") == finished
}
