// Where each tale was left, which outlasts a change of tale and a reload.
import ./progress
import ./rules/bookmark
import ./rules/performance { Performance }
import ./rules/tale { Prize, Tale }

// Each tale has a key of its own, so another tab's save or a damaged text can't cost the others.
const key_prefix = "telling/"

fn key_of(prize: Prize) -> Text { "{key_prefix}{prize.name}" }

// This is looked up each time, since another tab may have played on.
pub fn left_in(tale: Tale) -> Performance? {
  bookmark.from_text(tale, try Storage.get(:local, key_of(tale.prize)))
}

pub fn keep(performance: Performance) {
  claim before Storage.set(_, key, _) { key != progress.prizes_key }

  _ = Storage.set(:local, key_of(performance.tale.prize), bookmark.to_text(performance))
}
