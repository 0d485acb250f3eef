import ../fireside/book
import ../rules/numbers { Length }
import ../rules/tales { tales }
import ../testing/fireside { numbers_of }
import ../testing/ways { playings, walk_after }

fn whole_story(tale: Tale, moves: [Move]) -> List<Text> {
  journey = walk_after(tale, moves)
  tell_moves(tale, moves) + journey.beats.map(tell_beat) + [tell_ending(tale, journey.ending)]
}

test "a tale told to its happy end" {
  expect whole_story(tales[1], tales[1].answer) == [
    "Agnes walked on to the river.",
    "Agnes dropped the key. For that, the heron turned Agnes into a stone.",
    "Bruno walked on to the river.",
    "Bruno walked on to the cottage.",
    "Bruno bounced the bed to splinters. For that, the bear turned Bruno into a goose.",
    "Pip came to the orchard.",
    "Pip walked on.",
    "Pip came to the river.",
    "Pip picked up a key.",
    "Pip hopped across the river on Agnes the stone.",
    "Pip came to the cottage.",
    "Pip picked up Bruno the goose.",
    "Pip walked on, past what was left of the bed.",
    "Pip came to the gate.",
    "The gate swung open for the key.",
    "So Pip won the Singing Harp, and every spell was broken. Agnes and Bruno never said a word about it.",
  ]
}

test "any way of playing any tale can be told" (picks: List<u8>) {
  tale = tales[each(0..7)]
  var telling = tale.begin(), moves = List<Move>()
  for pick in picks {
    choices = telling.moves()
    if choices.is_empty() { break }
    moves.push(choices[Int(pick) % choices.size])
    telling.play(moves[moves.size - 1])
  }

  expect whole_story(tale, moves).all(line => line[0] is 'A'..='Z' and not line.contains("  "))
}

test "every way to play every fireside tale can be told" {
  set_time_limit(120s)
  for number in numbers_of(each(Length.all)) {
    tale = book.tale(number)
    for moves in playings(tale.begin(), 2) {
      expect whole_story(tale, moves).all(line => line[0] is 'A'..='Z' and not line.contains("  "))
    }
  }
}
