import ../testing/fireside { numbers_of }

fn all_won_but(unwon: [Number]) -> Set<Number> {
  Set.of(Length.all.flat_map(numbers_of).filter(number => not unwon.has(number)))
}

test "only a whole number from 1 to 900 is read" {
  expect parse("1") == some(1) and parse("900") == some(900)
  expect parse(" 412 ") == some(412) and parse("007") == some(7)
  bad = each("0", "901", "-3", "4.5", "frog", "", " ", "1e2", "0x10", "4 2", "1_0", "12frog", "٣")
  expect parse(bad) is none
}

test "a number too large to hold is refused like any other" {
  expect parse(each("18446744073709551617", "9".repeat(100_000))) is none
}

test "each length has its own three hundred numbers" {
  edges: List<Number> = [1, 300, 301, 600, 601, 900]
  expect edges.map(number => length_of(number).stops) == [3, 3, 4, 4, 5, 5]
  expect Length.all.map(length => length.count_won(Set.of(edges[1..]))) == [1, 2, 2]
}

test "a length opens its lowest unwon number, or its first if all are won" {
  won = all_won_but([17, 300, 600])
  expect Length.all.map(length => length.to_open(won)) == [17, 600, 601]
}

test "the next tale is of the same length, and wraps round" {
  won = all_won_but([17, 40, 301, 900])
  expect next_unwon(20, won) == some(40) and next_unwon(41, won) == some(17)
  expect next_unwon(300, won) == some(17) and next_unwon(600, won) == some(301)
  expect next_unwon(601, won) == some(900)
  expect next_unwon(601, all_won_but([600])) is none
}
