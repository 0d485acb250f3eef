import ../testing/fireside { numbers_of }

fn won_at(numbers: [Number]) -> Set<TaleId> {
  Set.of(numbers.map(number => TaleId.fireside(number)))
}

fn all_won_but(unwon: [Number]) -> Set<TaleId> {
  won_at(Length.all.flat_map(numbers_of).filter(number => not unwon.has(number)))
}

test "each length counts just its own wins, and none of the seven" {
  var won = won_at([300, 301, 600, 601, 900])
  won.add(:classic(:bird))
  expect Length.all.map(length => count_won(length, won)) == [1, 2, 2]
}

test "a length opens its lowest unwon number, or its first if all are won" {
  won = all_won_but([17, 300, 600])
  expect Length.all.map(length => to_open(length, won)) == [17, 600, 601]
}

test "the next tale is of the same length, and wraps round" {
  won = all_won_but([17, 40, 301, 900])
  expect next_unwon(20, won) == some(40) and next_unwon(41, won) == some(17)
  expect next_unwon(300, won) == some(17) and next_unwon(600, won) == some(301)
  expect next_unwon(601, won) == some(900)
  expect next_unwon(601, all_won_but([600])) is none
}
