// A hint may point to one answer among several, but it mustn't rule out any of the others.
import ../testing/ways { playings }
import ./elders { Move }
import ./scene { Scene }
import ./tale { Tale }
import ./tales { tales }
import ./things { Item, Thing, plain }
import ./youngest { Beat }

// Agnes's failure comes first, and `left` is the road as the elders left it. Stops count from 0.
data Win { failures: List<Move>, failed_at: List<Int>, left: List<Scene>, beats: List<Beat> }

fn win_by(tale: Tale, moves: [Move]) -> Win {
  var telling = tale.begin(), failures = List<Move>(), failed_at = List<Int>()
  for move in moves {
    if move is :blunder(_) {
      failures.push(move)
      failed_at.push(telling.at)
    }

    telling.play(move)
  }

  Win { failures, failed_at, left: telling.road, beats: tale.journey(telling).beats }
}

fn Win.takes_past(self, stop: Int, thing: Thing) -> Bool {
  @beats.any(beat => {
    beat.at == stop and beat.event == :passes and beat.basket.any(item => item.thing == thing)
  })
}

fn insists(sentence: Str) -> Bool {
  words = sentence.lower_ascii()
  ["must", "only", "need", "has to", "have to", "can’t", "won’t", "never"].any(
    word => words.contains(word)
  )
}

// It's none for a sentence whose meaning has yet to be put here.
fn Win.bears_out(self, sentence: Str) -> Bool? {
  match sentence {
    "Only Bruno has a coin, so the wolf is Agnes’s job" =>
      @failed_at[0] == 1 and @failures[0] == :blunder(:offend)
    "Agnes can’t cross, and Pip will need her key" => @failed_at[0] <= 1 and @takes_past(2, :key)
    "Pip won’t carry anything off the ground, so whatever you drop or buy is wasted" =>
      @failures.all(move => move is not :blunder(:drop(_) | :spend(_)))
    "Pip won’t carry her, so where must she end up?" =>
      @left[2].items.has(Item { thing: :candle, elder: :agnes })
    "Pip must leave the cave with a key" => @takes_past(2, :key)
    "The fox must have a real goose, and Pip will give a second one to the giant, even if it’s family" =>
      @beats.any(beat => beat.at == 1 and beat.scene.used_up == [plain(:goose)])
    "The river and the cliff each need one of you" => @failed_at.sorted() == [2, 4]
    "The coin has to get past the crow, and the apple has to go" => @left[2..].any(
      scene => scene.items.has(plain(:coin))
    ) and @left.all(scene => not scene.items.has(plain(:apple)))
    else => none
  }
}

test "whatever a hint insists on is true of every way to win" {
  tale = tales[each(0..7)]
  wins = playings(tale.begin(), 2).filter(moves => tale.is_won_by(moves))
  var untrue = List<Text>()
  for hint in tale.hints {
    for part in hint.split('.') {
      sentence = part.trim()
      if insists(sentence)
          and wins.any(moves => win_by(tale, moves).bears_out(sentence) != some(true)) {
        untrue.push(sentence)
      }
    }
  }

  expect untrue == []
}
