import ../rules/things { Item, plain }

const river = Scene {
  place: :river,
  spell: :stone,
  folk: Folk { who: :troll, role: :guard, wish: :coin, gift: :key },
  fixture: :bridge,
}

test "an untouched scene" {
  expect facts(river) == [
    "The troll bars the way and asks for a coin, in return for a key.",
    "A bridge crosses the river.",
  ]
}

test "a broken bridge brings the river's rule into play" {
  expect facts(Scene { ..river, is_broken: true })[1..]
    == ["The river can’t be crossed without a stone.", "The bridge is broken."]
}

test "a scene after both elders have been at it" {
  spoiled = Scene {
    ..river,
    folk: Folk { who: :troll, role: :guard },
    is_broken: true,
    items: [plain(:key), Item { thing: :stone, elder: :agnes }],
    used_up: [plain(:coin)],
  }

  expect facts(spoiled) == [
    "The troll has been paid, and stands aside.",
    "The river can’t be crossed without a stone, and one is here.",
    "The bridge is broken.",
    "Lying here: a key and Agnes the stone.",
    "Used up: a coin.",
  ]
}

test "the angry ask for nothing, but still have their gift" {
  expect about_folk(Folk { ..river.folk, is_angry: true })
    == "The troll is angry, and bars the way for good, and offers a key to anyone who’ll listen."
}
