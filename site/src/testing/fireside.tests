// The fireside tales, for the tests that go through them all.
import ../fireside/book
import ../rules/numbers { Length, Number, per_length }
import ../rules/tale { Tale }

pub fn numbers_of(length: Length) -> List<Number> {
  List.filled_by(per_length, i => length.first + i)
}

pub fn tales_of(length: Length) -> List<Tale> {
  numbers_of(length).map(number => book.tale(number))
}

pub fn all_tales() -> List<Tale> { numbers.all().map(number => book.tale(number)) }
