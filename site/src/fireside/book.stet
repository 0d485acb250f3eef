// The nine hundred fireside tales. Each is drafted afresh from its seed when it's wanted.
import ../rules/elders { Move }
import ../rules/numbers { Number, length_of }
import ../rules/tale { FairTale, Tale }
import ./draft { draft }
import ./hints { hints }

// Each line is a number, a seed and an answer, as search.stet found them.
const book: [u8] = embed "book.txt"

// Each of the choices is a position among the moves that are allowed at the time, as a hex digit.
data Entry { seed: Int, choices: Text }

const entries: List<Entry> = book.utf8_lossy().lines().map(read_entry)

fn read_entry(line: Str) -> Entry {
  [_, seed, choices] = line.split(' ').list() else panic("a line has three words")
  Entry { seed: seed.to_int() else panic("a seed is a number"), choices }
}

// The answer is played each time, so a tale that it doesn't win can't be opened.
pub fn tale(number: Number) -> FairTale {
  claim result.number == some(number)

  entry = entries[number - 1]
  drafted = draft(length_of(number), entry.seed)
  answer = moves_chosen(drafted, entry.choices)
  Tale { ..drafted, number, answer, hints: hints(drafted, answer) }
}

fn moves_chosen(drafted: Tale, choices: Str) -> List<Move> {
  var moves = List<Move>()
  for digit in choices.bytes {
    telling = drafted.after(moves) else panic("only allowed moves are chosen")
    moves.push(telling.moves()[digit.to_digit(16) else panic("a choice is a hex digit")])
  }

  moves
}
