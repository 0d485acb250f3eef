// Where each tale was left, which outlasts a change of tale and a reload.
import ./progress
import ./rules/bookmark
import ./rules/performance { Performance }
import ./rules/tale { Prize, Tale }
import ./rules/tales { tales }

// Each tale has a key of its own, so another tab's save or a damaged text can't cost the others.
pub const key_prefix = "telling/"
const last_on_key = "last-on"

fn key_of(prize: Prize) -> Text { "{key_prefix}{prize.name}" }

// This is looked up each time, since another tab may have played on.
pub fn left_in(tale: Tale) -> Performance? {
  bookmark.from_text(tale, try Storage.get(:local, key_of(tale.prize)))
}

// The prizes of the tales that are half told.
pub fn half_told() -> List<Prize> {
  tales.filter(tale => left_in(tale) is some(left) and left.is_half_told()).map(tale => tale.prize)
}

// A tab goes by its own last tale, so that a reload doesn't put it in another tab's.
pub fn last_on() -> Tale? {
  name = Storage.get(:session, last_on_key) else try Storage.get(:local, last_on_key)
  tales.first_where(tale => tale.prize.name == name)
}

pub fn keep(performance: Performance) {
  claim before Storage.set(_, key, _) { key != progress.prizes_key }

  prize = performance.tale.prize
  _ = Storage.set(:local, key_of(prize), bookmark.to_text(performance))
  _ = Storage.set(:session, last_on_key, prize.name)
  _ = Storage.set(:local, last_on_key, prize.name)
}
