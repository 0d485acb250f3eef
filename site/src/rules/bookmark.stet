// The text that's saved of a performance, and what's made of it on coming back.
import json { Json }
import ./elders { Move }
import ./performance { Performance, Phase }
import ./tale { Tale }

// The road isn't saved, so it can only ever be what the rules make of the moves.
data Bookmark { moves: List<Move>, phase: Phase }
Bookmark is Json { is_saved = true }

pub fn to_text(performance: Performance) -> Text {
  json.encode(Bookmark { moves: performance.moves, phase: performance.phase })
}

// It's none if the text can't be read, or if the rules couldn't have produced what it says.
pub fn from_text(tale: Tale, text: Str) -> Performance? {
  bookmark = try json.try_decode<Bookmark>(text)
  Performance.resume(tale, bookmark.moves, bookmark.phase)
}

// What a tale opens with, given how it was left.
pub fn reopen(tale: Tale, left: Performance?) -> Performance {
  if left is some(unfinished) and not unfinished.is_finished() { unfinished } else { Performance(tale) }
}
