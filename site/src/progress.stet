// The prizes that this browser has won, which outlast a reload.
import json { Json }
import storage
import ./rules/performance { Performance }
import ./rules/tale { Prize }
import ./rules/tales { tales }

data Shelf { prizes: List<Prize> = [] }
Shelf is Json

fn Shelf.add(edit self, prize: Prize) {
  // Winning one prize never costs another, or brings one that wasn't won.
  claim every other: Prize {
    @prizes.has(other) == (other == prize or (old @prizes).has(other))
  }

  if not @prizes.has(prize) { @prizes.push(prize) }
}

pub const prizes_key = "prizes"

live shelf = storage.slot(prizes_key, Shelf {})

pub live tales_won = tales.count(tale => has_won(tale.prize))

pub fn has_won(prize: Prize) -> Bool { @shelf.value.prizes.has(prize) }

pub fn first_unwon() -> Int? { tales.find_where(tale => not has_won(tale.prize)) }

pub fn award(prize: Prize, won_in: Performance) {
  proved require won_in.prize_won() == some(prize)

  @shelf.change(it => it.add(prize))
}
