// How the fireside tales are numbered.

pub const per_length = 300

pub type Number = Int where 1 <= it <= 900

pub table Length | title: Str | stops: Int | first: Number | last: Number {
  short          | "Short"    | 3          | 1             | 300
  middling       | "Middling" | 4          | 301           | 600
  long           | "Long"     | 5          | 601           | 900
}

claim every length: Length { length.last - length.first + 1 == per_length }

pub fn all() -> List<Number> { List.filled_by(Length.long.last, i => i + 1) }

pub const bad_number_message = "A fireside tale’s number is a whole number from 1 to 900."

// Reads a number that was typed, or that came in an address.
pub fn parse(text: Str) -> Number? { Number.of(try text.trim().parse_digits(10)) }

// Every tale's number can be typed, and every address that the page writes can be opened.
pub proof fn reads_back(number: Number) { claim parse("{number}") == some(number) }

pub fn length_of(number: Number) -> Length {
  claim result.first <= number <= result.last

  if number <= Length.short.last { return :short }
  if number <= Length.middling.last { :middling } else { :long }
}
