// Every tale that can be put on: the seven, and the fireside tales.
import ./fireside/book
import ./rules/numbers
import ./rules/tale { Prize, Tale, TaleId }
import ./rules/tales { tales }

pub fn ids() -> List<TaleId> {
  tales.map(tale => tale.id()) + numbers.all().map(number => TaleId.fireside(number))
}

pub fn find(id: TaleId) -> Tale {
  match id {
    :classic(prize) =>
      tales.first_where(tale => tale.prize == prize) else panic("each prize has its tale")
    :fireside(number) => book.tale(number)
  }
}

// Reads what `TaleId.name` wrote.
pub fn named(name: Str) -> TaleId? {
  if Prize.from_name(name) is some(prize) { return :classic(prize) }
  :fireside(try numbers.parse(name))
}

test "each of the 907 is found by its id, and its id by its name" {
  expect Set.of(ids()).size == 907
  expect ids().all(id => find(id).id() == id and named(id.name()) == some(id))
}
