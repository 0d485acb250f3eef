// Where each tale was left, which outlasts a change of tale and a reload.
import ./progress
import ./rules/bookmark
import ./rules/performance { Performance }
import ./rules/tale { Prize, Tale }
import ./rules/tales { tales }

// Each tale has a key of its own, so another tab's save or a damaged text can't cost the others.
pub const key_prefix = "telling/"
const last_on_key = "last-on"

fn key_of(prize: Prize) -> Text { "{key_prefix}{prize.name}" }

// A telling that the browser wouldn't save, and what it had saved for that tale at the time.
data Unsaved { text: Text, in_place_of: Text? }

var unsaved = Map<Prize, Unsaved>()

// This is looked up each time, since another tab may have played on.
pub fn left_in(tale: Tale) -> Performance? {
  claim if result is some(left) { left.tale == tale }

  saved = Storage.get(:local, key_of(tale.prize))
  if @unsaved.get(tale.prize) is some(newer) and newer.in_place_of == saved {
    return bookmark.from_text(tale, newer.text)
  }

  bookmark.from_text(tale, try saved)
}

// The prizes of the tales that are half told.
pub fn half_told() -> List<Prize> {
  tales.filter(tale => left_in(tale) is some(left) and left.is_half_told()).map(tale => tale.prize)
}

// A tab goes by its own last tale, so that a reload doesn't put it in another tab's.
pub fn last_on() -> Tale? {
  name = Storage.get(:session, last_on_key) else try Storage.get(:local, last_on_key)
  tales.first_where(tale => tale.prize.name == name)
}

pub fn keep(performance: Performance) {
  // It never writes to the list of prizes, or over another tale's telling.
  claim before Storage.set(_, key, _) { key != progress.prizes_key }
  claim before Storage.set(_, key, _) {
    every other: Prize { other == performance.tale.prize or key != key_of(other) }
  }

  prize = performance.tale.prize
  text = bookmark.to_text(performance)
  if Storage.set(:local, key_of(prize), text) {
    _ = @unsaved.swap_remove(prize)
  } else {
    @unsaved[prize] = Unsaved { text, in_place_of: Storage.get(:local, key_of(prize)) }
  }

  _ = Storage.set(:session, last_on_key, prize.name)
  _ = Storage.set(:local, last_on_key, prize.name)
}
