test "only a whole number from 1 to 900 is read" {
  expect parse("1") == some(1) and parse("900") == some(900)
  expect parse(" 412 ") == some(412) and parse("007") == some(7)
  bad = each("0", "901", "-3", "4.5", "frog", "", " ", "1e2", "0x10", "4 2", "1_0", "12frog", "٣")
  expect parse(bad) is none
}

test "a number too large to hold is refused like any other" {
  expect parse(each("18446744073709551617", "9".repeat(100_000))) is none
}

test "each length has its own three hundred numbers" {
  edges: List<Number> = [1, 300, 301, 600, 601, 900]
  expect edges.map(number => length_of(number).stops) == [3, 3, 4, 4, 5, 5]
}
