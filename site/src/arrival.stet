// Which tale the page opens with, after a link, a reload or in a new tab.
import ./address
import ./bookmarks
import ./progress
import ./repertoire
import ./rules/tale { Tale, TaleId }
import ./rules/tales { tales }
import ./storage_keys { last_on_key, older_list_key, telling_key, win_key }

pub fn tale_to_open() -> Tale {
  if address.linked() is some(number) { return repertoire.find(:fireside(number)) }
  if last_on() is some(last) {
    // A fireside tale is opened even if it was finished, and then starts afresh.
    if last.number is not none or bookmarks.left_in(last)?.is_finished() != some(true) {
      return last
    }
  }

  tales.first_where(tale => not progress.wins.has(tale.id())) else tales[0]
}

// A tab goes by its own last tale, so that a reload doesn't put it in another tab's.
fn last_on() -> Tale? {
  name = Storage.get(:session, last_on_key) else try Storage.get(:local, last_on_key)
  repertoire.find(try repertoire.named(name))
}

pub fn mark_last_on(id: TaleId) {
  // It writes over no telling and no win.
  claim before Storage.set(_, key, _) { key == last_on_key and key != older_list_key }
  claim before Storage.set(_, key, _) {
    every any_tale: TaleId { key != telling_key(any_tale) and key != win_key(any_tale) }
  }

  _ = Storage.set(:session, last_on_key, id.name())
  _ = Storage.set(:local, last_on_key, id.name())
}

// Following a link makes its tale the last on, just as picking it does. A reload of that address
// doesn't.
task remember_the_link {
  linked = TaleId.fireside(address.linked() else return)
  if Storage.get(:session, last_on_key) != some(linked.name()) { mark_last_on(linked) }
}
