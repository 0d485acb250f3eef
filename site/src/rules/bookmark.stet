// The text that's saved of a performance, and what's made of it on coming back.
import json { Json }
import ./elders { Move }
import ./performance { Performance, Phase, can_be_resumed }
import ./tale { Tale }

// The road isn't saved, so it can only ever be what the rules make of the moves.
data Bookmark { moves: List<Move>, phase: Phase, remembered: List<Move>? = none }
Bookmark is Json { is_saved = true }

pub fn to_text(performance: Performance) -> Text {
  json.encode(Bookmark {
    moves: performance.moves,
    phase: performance.phase,
    remembered: performance.remembered,
  })
}

// It's none if the text can't be read, or if the rules couldn't have produced what it says.
pub fn from_text(tale: Tale, text: Str) -> Performance? {
  claim if result is some(performance) { performance.tale == tale }

  bookmark = try json.try_decode<Bookmark>(text)
  Performance.resume(tale, bookmark.moves, bookmark.phase, remembered: bookmark.remembered)
}

// What a tale opens with, given how it was left.
pub fn reopen(tale: Tale, left: Performance?) -> Performance {
  // Whatever was saved, a tale never opens on a prize.
  claim not result.is_finished()

  if left is some(unfinished) and not unfinished.is_finished() {
    unfinished
  } else {
    Performance(tale)
  }
}

// A tale comes back just as it was left, unless it was finished, and then it starts afresh.
pub proof fn comes_back(left: Performance) {
  claim if from_text(left.tale, to_text(left)) returns restored { restored == some(left) }
  claim reopen(left.tale, some(left))
    == if left.phase == :curtain and left.tale.is_won_by(left.moves) {
      Performance(left.tale)
    } else {
      left
    }

  claim reopen(left.tale, none) == Performance(left.tale)

  // The text holds all that a performance is resumed from.
  can_be_resumed(left)
}
