// Which fireside tale is offered, given the tales that are won.
import ./numbers { Length, Number, length_of }
import ./tale { TaleId }

pub fn count_won(length: Length, won: Set<TaleId>) -> Int {
  claim result
    == range_list(length.first, length.last + 1).count(number => won.has(:fireside(number)))

  var count = 0
  for number in length.first..=length.last {
    if won.has(:fireside(number)) { count += 1 }
  }

  count
}

spec fn are_all_won(from: Int, to: Int, won: Set<TaleId>) -> Bool {
  every number: Number { not (from <= number <= to) or won.has(:fireside(number)) }
}

// The number that a length's button opens.
pub fn to_open(length: Length, won: Set<TaleId>) -> Number {
  claim length.first <= result <= length.last and are_all_won(length.first, result - 1, won)
  claim if are_all_won(length.first, length.last, won) {
    result == length.first
  } else {
    not won.has(:fireside(result))
  }

  lowest_unwon(length.first, length.last, won) else length.first
}

// The next of the same length that isn't won, wrapping round.
pub fn next_unwon(after: Number, won: Set<TaleId>) -> Number? {
  spec own = length_of(after)
  claim (result is none)
    == (are_all_won(own.first, after - 1, won) and are_all_won(after + 1, own.last, won))
  claim if result is some(next) {
    own.first <= next <= own.last and next != after and not won.has(:fireside(next))
  }

  // None is skipped on the way.
  claim if result is some(next) {
    if next > after {
      are_all_won(after + 1, next - 1, won)
    } else {
      are_all_won(after + 1, own.last, won) and are_all_won(own.first, next - 1, won)
    }
  }

  length = length_of(after)
  if lowest_unwon(after + 1, length.last, won) is some(later) { return later }
  lowest_unwon(length.first, after - 1, won)
}

fn lowest_unwon(from: Int, to: Int, won: Set<TaleId>) -> Number? {
  require from >= 1 and to <= 900

  for number in from..=to {
    if not won.has(:fireside(number)) { return number }
  }

  none
}
