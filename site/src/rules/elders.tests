import ./scene { Folk }

const agnes_the_frog = Item { thing: :frog, elder: :agnes }

// Agnes carries a coin, and Bruno a cheese.
fn telling() -> Telling {
  farm = Scene {
    place: :farm,
    spell: :frog,
    folk: Folk { who: :crone, wish: :coin, gift: :key },
    fixture: :crock,
    inside: :honey,
    items: [plain(:loaf)],
  }

  river = Scene {
    place: :river,
    spell: :stone,
    folk: Folk { who: :troll, role: :guard, wish: :coin },
  }

  wood = Scene { place: :wood, spell: :goat, folk: Folk { who: :owl } }
  Telling([farm, river, wood], [plain(:coin)], [plain(:cheese)])
}

fn after(moves: [Move]) -> Telling {
  var told = telling()
  for move in moves { told.play(move) }
  told
}

test "the first stop offers all four kinds of failure" {
  expect telling().moves() == [
    :walk_on,
    :blunder(:offend),
    :blunder(:smash),
    :pocket(plain(:loaf)),
    :blunder(:spend(plain(:coin))),
    :blunder(:drop(plain(:coin))),
  ]
}

test "what's spent is used up, and what it bought is left on the ground" {
  farm = after([:blunder(:spend(plain(:coin)))]).road[0]
  expect farm.used_up == [plain(:coin)] and farm.folk.wish is none
  expect farm.items == [plain(:loaf), plain(:key), agnes_the_frog]
}

test "a crock spills when it's broken, and can't be broken again" {
  told = after([:blunder(:smash)])
  expect told.road[0].items == [plain(:loaf), plain(:honey), agnes_the_frog]
  expect not told.allows(:blunder(:smash))
}

test "what's still in a pack is enchanted with its owner" {
  told = after([:pocket(plain(:loaf)), :blunder(:offend)])
  expect told.road[0].items == [agnes_the_frog]
  expect told.spellbound == [plain(:coin), plain(:loaf)]
  expect told.elder == some(:bruno) and told.pack == [plain(:cheese)]
}

test "Bruno can carry Agnes off, and drop her somewhere else" {
  told =
    after([:blunder(:offend), :pocket(agnes_the_frog), :walk_on, :blunder(:drop(agnes_the_frog))])
  expect told.road[0].items == [plain(:loaf)]
  expect told.road[1].items == [agnes_the_frog, Item { thing: :stone, elder: :bruno }]
  expect told.moves().is_empty()
}

test "the river stops Agnes, but Bruno crosses on her, though he can't lift her" {
  expect not after([:walk_on]).allows(:walk_on)
  told = after([:walk_on, :blunder(:offend), :walk_on])
  expect told.moves() == [:walk_on, :blunder(:offend), :blunder(:drop(plain(:cheese)))]
}

test "nobody walks on from the last stop" {
  expect not after([:walk_on, :blunder(:offend), :walk_on, :walk_on]).allows(:walk_on)
}

test "an enchanted elder can always be found, and one who's still walking can't" (picks: List<u8>) {
  var told = telling()
  for pick in picks {
    moves = told.moves()
    if moves.is_empty() { break }
    told.play(moves[Int(pick) % moves.size])
    expect (told.form_of(:agnes) is none) == (told.elder == some(:agnes))
    expect (told.form_of(:bruno) is none) == (told.elder is not none)
  }
}
