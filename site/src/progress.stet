// The tales that this browser has won, which outlast a reload.
import json { Json }
import storage
import widgets/toasts
import ./bookmarks
import ./rules/numbers { Number }
import ./rules/performance { Performance }
import ./rules/tale { Prize }
import ./rules/tales { tales }

data Shelf { prizes: List<Prize> = [] }
Shelf is Json

fn Shelf.add(edit self, prize: Prize) {
  // Winning one prize never costs another, or brings one that wasn't won.
  claim every other: Prize {
    @prizes.has(other) == (other == prize or (old @prizes).has(other))
  }

  if not @prizes.has(prize) { @prizes.push(prize) }
}

pub const prizes_key = "prizes"

live shelf = storage.slot(prizes_key, Shelf {})

pub live tales_won = tales.count(tale => has_won(tale.prize))

pub fn has_won(prize: Prize) -> Bool { @shelf.value.prizes.has(prize) }

pub fn first_unwon() -> Int? { tales.find_where(tale => not has_won(tale.prize)) }

// Each fireside win has a key of its own, so no other save can cost it, even one at the same
// moment.
const win_prefix = "won/"

pub fn key_of_win(number: Number) -> Text { "{win_prefix}{number}" }

fn read_wins() -> List<Number> {
  numbers.all().filter(number => Storage.get(:local, key_of_win(number)) is not none)
}

var saved_wins = read_wins()
live other_tabs = storage.watch(win_prefix, on.outside_change: @saved_wins = read_wins())

// A win that the browser wouldn't save counts for as long as the page is open.
var unsaved_wins = List<Number>()

pub live fireside_wins = Set.of(@saved_wins + @unsaved_wins)

pub live has_won_any = @tales_won > 0 or @fireside_wins.size > 0

pub fn award(won_in: Performance) {
  proved require won_in.is_finished()

  match won_in.tale.id() {
    :classic(prize) => shelve(prize, won_in)
    :fireside(number) => count_win(number, won_in)
  }
}

fn shelve(prize: Prize, won_in: Performance) {
  proved require won_in.prize_won() == some(prize) and won_in.tale.number is none

  @shelf.change(it => it.add(prize))
}

fn count_win(number: Number, won_in: Performance) {
  proved require won_in.is_finished() and won_in.tale.number == some(number)

  // It saves just this win, and never takes one away, or writes over a prize or a telling.
  claim before Storage.set(_, key, text) {
    text is not none and key != prizes_key and not key.starts_with(bookmarks.key_prefix)
  }

  claim before Storage.set(_, key, _) {
    every other: Number { (key == key_of_win(other)) == (other == number) }
  }

  if @saved_wins.has(number) { return }
  if Storage.set(:local, key_of_win(number), "won") {
    @saved_wins = read_wins()
  } else {
    @unsaved_wins.push(number)
    toasts.show("This win couldn’t be saved on this device.", kind: :error, duration: 0s)
  }
}
