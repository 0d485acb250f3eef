// The tales that this browser has won, which outlast a reload.
import json { Json }
import storage
import widgets/toasts
import ./repertoire
import ./rules/performance { Performance }
import ./rules/tale { Prize, TaleId }
import ./rules/tales { tales }
import ./storage_keys { older_list_key, telling_prefix, win_key, win_prefix }

// Older versions of the page saved their prizes in one list, which still counts, but is never
// written.
data OlderList { prizes: List<Prize> = [] }
OlderList is Json

live older_list = storage.slot(older_list_key, OlderList {}, on.outside_change: read_again())

// Only this has to know that a win may be saved in either of two places.
fn is_saved(id: TaleId) -> Bool {
  (id is :classic(prize) and @older_list.value.prizes.has(prize))
    or Storage.get(:local, win_key(id)) is not none
}

fn read_wins() -> List<TaleId> { repertoire.ids().filter(id => is_saved(id)) }

var saved_wins = read_wins()
live other_tabs = storage.watch(win_prefix, on.outside_change: read_again())

fn read_again() { @saved_wins = read_wins() }

type Finished = Performance where it.is_finished()

// A win that the browser wouldn't save counts while the page is open, and is tried again with each
// later one.
var unsaved_wins = List<Finished>()

// Every tale that's won, of either kind, however it's kept.
pub live wins = Set.of(@saved_wins + @unsaved_wins.map(won_in => won_in.tale.id()))

pub live won_of_the_seven = tales.count(tale => @wins.has(tale.id()))

pub fn award(won_in: Performance) {
  proved require won_in.is_finished()

  was_saved = save_win(won_in)
  save_earlier_wins()
  read_again()
  if not was_saved {
    @unsaved_wins.push(won_in)
    toasts.show("This win couldn’t be saved on this device.", kind: :error, duration: 0s)
  }
}

fn save_earlier_wins() {
  for earlier in replace(edit @unsaved_wins, []) {
    if not save_win(earlier) { @unsaved_wins.push(earlier) }
  }
}

// Returns false if the win isn't saved, and can't be.
fn save_win(won_in: Performance) -> Bool {
  proved require won_in.is_finished()

  // It saves just this win, and never takes one away, or writes over the list or a telling.
  claim before Storage.set(_, key, text) {
    text is not none and key != older_list_key and not key.starts_with(telling_prefix)
  }

  claim before Storage.set(_, key, _) {
    every other: TaleId { (key == win_key(other)) == (other == won_in.tale.id()) }
  }

  id = won_in.tale.id()
  is_saved(id) or Storage.set(:local, win_key(id), "won")
}
