// Every tale that can be put on: the seven, and the fireside tales.
import ./fireside/book
import ./rules/numbers
import ./rules/offers
import ./rules/tale { Prize, Tale, TaleId }
import ./rules/tales { tales }

pub fn ids() -> List<TaleId> {
  tales.map(tale => tale.id()) + numbers.all().map(number => TaleId.fireside(number))
}

pub fn find(id: TaleId) -> Tale {
  match id {
    :classic(prize) => tales[place_among_the_seven(prize)]
    :fireside(number) => book.tale(number)
  }
}

// The first is at 0.
pub fn place_among_the_seven(prize: Prize) -> Int {
  tales.find_where(tale => tale.prize == prize) else panic("each prize has its tale")
}

// What "Next tale" opens. The seven go in order, whether or not they're won.
pub fn next_after(id: TaleId, won: Set<TaleId>) -> TaleId? {
  match id {
    :classic(prize) => tales.get(place_among_the_seven(prize) + 1)?.id()
    :fireside(number) => :fireside(try offers.next_unwon(number, won))
  }
}

// Reads what `TaleId.name` wrote.
pub fn named(name: Str) -> TaleId? {
  if Prize.from_name(name) is some(prize) { return :classic(prize) }
  :fireside(try numbers.parse(name))
}

test "each of the 907 is found by its id, and its id by its name" {
  expect Set.of(ids()).size == 907
  expect ids().all(id => find(id).id() == id and named(id.name()) == some(id))
}
