test "any draft is a road of its length, with no place, folk or habit twice" (seed: Int) {
  length = each(Length.all)
  tale = draft(length, seed)
  expect Set.of(tale.road.map(scene => scene.place)).size == length.stops
  expect Set.of(tale.road.map(scene => scene.folk.who)).size == length.stops
  expect tale.road.size == length.stops and Set.of(tale.habits).size == 3
}

test "any draft can be drawn and told" (seed: Int) {
  tale = draft(each(Length.all), seed)
  expect (tale.agnes + tale.bruno + tale.basket).all(thing => not thing.is_heavy)
  for scene in tale.road {
    if scene.fixture == some(:bridge) { expect scene.place == :river }
    if scene.folk.role == :sleeper { expect scene.folk.who == :giant }
    if scene.folk.role == :guard { expect scene.folk.wish is not none }
    expect (scene.inside is not none) == (scene.fixture is some(:coop | :crock))
    expect scene.folk.gift?.is_heavy != some(true) and scene.inside?.is_heavy != some(true)
  }
}
