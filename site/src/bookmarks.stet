// Where each tale was left, which outlasts a change of tale and a reload.
import ./repertoire
import ./rules/bookmark
import ./rules/performance { Performance }
import ./rules/tale { Tale, TaleId }
import ./storage_keys { older_list_key, telling_key, win_key }

// A telling that the browser wouldn't save, and what it had saved for that tale at the time.
data Unsaved { text: Text, in_place_of: Text? }

var unsaved = Map<TaleId, Unsaved>()

// This is looked up each time, since another tab may have played on.
fn text_left_in(id: TaleId) -> Text? {
  saved = Storage.get(:local, telling_key(id))
  if @unsaved.get(id) is some(newer) and newer.in_place_of == saved { newer.text } else { saved }
}

pub fn left_in(tale: Tale) -> Performance? {
  claim if result is some(left) { left.tale == tale }

  bookmark.from_text(tale, try text_left_in(tale.id()))
}

// What a tale opens with: its latest telling, unless that was finished.
pub fn reopen(tale: Tale) -> Performance { bookmark.reopen(tale, left_in(tale)) }

// The tales that are half told, in order. A fireside tale is only made up if it has been opened.
pub fn half_told() -> List<Tale> {
  opened = repertoire.ids().filter(id => text_left_in(id) is not none).map(repertoire.find)
  opened.filter(tale => left_in(tale) is some(left) and left.is_half_told())
}

pub fn keep(performance: Performance) {
  // It never writes to the list of prizes, to a win, or over another tale's telling.
  claim before Storage.set(_, key, _) { key != older_list_key }
  claim before Storage.set(_, key, _) {
    every won: TaleId { key != win_key(won) }
  }

  claim before Storage.set(_, key, _) {
    every other: TaleId { other == performance.tale.id() or key != telling_key(other) }
  }

  id = performance.tale.id()
  text = bookmark.to_text(performance)
  if Storage.set(:local, telling_key(id), text) {
    _ = @unsaved.swap_remove(id)
  } else {
    @unsaved[id] = Unsaved { text, in_place_of: Storage.get(:local, telling_key(id)) }
  }
}
