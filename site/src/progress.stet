// The tales that this browser has won, which outlast a reload.
import json { Json }
import storage
import widgets/toasts
import ./repertoire
import ./rules/numbers
import ./rules/performance { Performance }
import ./rules/tale { Prize, TaleId }
import ./rules/tales { tales }
import ./storage_keys { older_list_key, telling_prefix, win_key, win_prefix }

// Older saves have their prizes in one list, which still counts, but is never written.
data Shelf { prizes: List<Prize> = [] }
Shelf is Json

live shelf = storage.slot(older_list_key, Shelf {})

fn is_shelved(id: TaleId) -> Bool { id is :classic(prize) and @shelf.value.prizes.has(prize) }

fn has_own_key(id: TaleId) -> Bool { Storage.get(:local, win_key(id)) is not none }

fn read_wins() -> List<TaleId> { repertoire.ids().filter(id => has_own_key(id)) }

var saved_wins = read_wins()
live other_tabs = storage.watch(win_prefix, on.outside_change: @saved_wins = read_wins())

type Finished = Performance where it.is_finished()

// A win that the browser wouldn't save counts while the page is open, and is tried again with each
// later one.
var unsaved_wins = List<Finished>()

live wins = Set.of(@saved_wins + @unsaved_wins.map(won_in => won_in.tale.id()))

pub live tales_won = tales.count(tale => has_won(tale.prize))

pub fn has_won(prize: Prize) -> Bool { is_shelved(:classic(prize)) or @wins.has(:classic(prize)) }

pub fn first_unwon() -> Int? { tales.find_where(tale => not has_won(tale.prize)) }

pub live fireside_wins = Set.of(numbers.all().filter(number => @wins.has(:fireside(number))))

pub live has_won_any = @tales_won > 0 or @fireside_wins.size > 0

pub fn award(won_in: Performance) {
  proved require won_in.is_finished()

  is_saved = save_win(won_in)
  @unsaved_wins = @unsaved_wins.filter(earlier => not save_win(earlier))
  @saved_wins = read_wins()
  if not is_saved {
    @unsaved_wins.push(won_in)
    toasts.show("This win couldn’t be saved on this device.", kind: :error, duration: 0s)
  }
}

// Returns false if the win isn't saved, and can't be.
fn save_win(won_in: Performance) -> Bool {
  proved require won_in.is_finished()

  // It saves just this win, and never takes one away, or writes over the list or a telling.
  claim before Storage.set(_, key, text) {
    text is not none and key != older_list_key and not key.starts_with(telling_prefix)
  }

  claim before Storage.set(_, key, _) {
    every other: TaleId { (key == win_key(other)) == (other == won_in.tale.id()) }
  }

  id = won_in.tale.id()
  is_shelved(id) or has_own_key(id) or Storage.set(:local, win_key(id), "won")
}
