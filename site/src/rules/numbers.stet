// How the fireside tales are numbered, and which number comes next.

pub const per_length = 300

pub type Number = Int where 1 <= it <= 900

pub table Length | title: Str | stops: Int | first: Number | last: Number {
  short          | "Short"    | 3          | 1             | 300
  middling       | "Middling" | 4          | 301           | 600
  long           | "Long"     | 5          | 601           | 900
}

claim every length: Length { length.last - length.first + 1 == per_length }

pub fn all() -> List<Number> { List.filled_by(Length.long.last, i => i + 1) }

pub const bad_number_message = "A fireside tale’s number is a whole number from 1 to 900."

// Reads a number that was typed, or that came in an address.
pub fn parse(text: Str) -> Number? { Number.of(try text.trim().parse_digits(10)) }

// Every tale's number can be typed, and every address that the page writes can be opened.
pub proof fn reads_back(number: Number) { claim parse("{number}") == some(number) }

pub fn length_of(number: Number) -> Length {
  claim result.first <= number <= result.last

  if number <= Length.short.last { return :short }
  if number <= Length.middling.last { :middling } else { :long }
}

pub fn Length.count_won(self, won: Set<Number>) -> Int {
  claim result == range_list(@first, @last + 1).count(number => won.has(number))

  var count = 0
  for number in @first..=@last {
    if won.has(number) { count += 1 }
  }

  count
}

spec fn are_all_won(from: Int, to: Int, won: Set<Number>) -> Bool {
  every number: Number { not (from <= number <= to) or won.has(number) }
}

// The number that a length's button opens.
pub fn Length.to_open(self, won: Set<Number>) -> Number {
  claim @first <= result <= @last and are_all_won(@first, result - 1, won)
  claim if are_all_won(@first, @last, won) { result == @first } else { not won.has(result) }

  lowest_unwon(@first, @last, won) else @first
}

// The next of the same length that isn't won, wrapping round.
pub fn next_unwon(after: Number, won: Set<Number>) -> Number? {
  spec own = length_of(after)
  claim (result is none)
    == (are_all_won(own.first, after - 1, won) and are_all_won(after + 1, own.last, won))
  claim if result is some(next) {
    own.first <= next <= own.last and next != after and not won.has(next)
  }

  // None is skipped on the way.
  claim if result is some(next) {
    if next > after {
      are_all_won(after + 1, next - 1, won)
    } else {
      are_all_won(after + 1, own.last, won) and are_all_won(own.first, next - 1, won)
    }
  }

  length = length_of(after)
  if lowest_unwon(after + 1, length.last, won) is some(later) { return later }
  lowest_unwon(length.first, after - 1, won)
}

fn lowest_unwon(from: Int, to: Int, won: Set<Number>) -> Number? {
  require from >= 1 and to <= 900

  for number in from..=to {
    if not won.has(number) { return number }
  }

  none
}
