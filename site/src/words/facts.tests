import ../fireside/book
import ../rules/numbers { Length }
import ../rules/tale { Tale }
import ../rules/tales { tales }
import ../rules/things { Item, Thing, plain }
import ../testing/fireside { numbers_of }
import ../testing/ways { playings, telling_after }

const river = Scene {
  place: :river,
  spell: :stone,
  folk: Folk { who: :troll, role: :guard, wish: :coin, gift: :key },
  fixture: :bridge,
}

test "an untouched scene" {
  expect facts(river) == [
    "The troll bars the way and asks for a coin, in return for a key.",
    "A bridge crosses the river.",
  ]
}

test "a broken bridge brings the river's rule into play" {
  expect facts(Scene { ..river, is_broken: true })[1..]
    == ["The river can’t be crossed without a stone.", "The bridge is broken."]
}

test "a scene after both elders have been at it" {
  spoiled = Scene {
    ..river,
    folk: Folk { who: :troll, role: :guard },
    is_broken: true,
    items: [plain(:key), Item { thing: :stone, elder: :agnes }],
    used_up: [plain(:coin)],
  }

  expect facts(spoiled) == [
    "The troll has been paid, and stands aside.",
    "The river can’t be crossed without a stone, and one is here.",
    "The bridge is broken.",
    "Lying here: a key and Agnes the stone.",
    "Used up: a coin.",
  ]
}

test "an elder is gone for good, while a thing at the same stop is only used up" {
  eaten: List<Item> = [
    Item { thing: :gingerbread, elder: :agnes },
    plain(:loaf),
    Item { thing: :gingerbread, elder: :bruno },
  ]

  expect facts(Scene { ..river, used_up: eaten })[2..] == [
    "Used up: a loaf.",
    "Gone for good: Agnes the gingerbread doll and Bruno the gingerbread doll.",
  ]
}

test "the angry ask for nothing, but still have their gift" {
  expect about_folk(Folk { ..river.folk, is_angry: true })
    == "The troll is angry, and bars the way for good, and offers a key to anyone who’ll listen."
}

test "a card names just the thing that the land needs" {
  place = Place.all[each(0..Place.all.size)]
  named = Thing.all.filter(thing => (obstacle(place) else "").contains("a {thing.noun}"))
  expect named == if place.needs is some(needed) { [needed] } else { [] }
}

// What's left of a scene without the two things that a card leaves out: the wish of the angry,
// which can never be granted, and whether an elder was gone before or after a thing was used up.
fn what_matters(take scene: Scene) -> Scene {
  if scene.folk.is_angry { scene.folk.wish = none }
  scene.used_up.sort_by(item => item.elder is not none)
  scene
}

// Otherwise Pip could act on something that the player was never shown.
test "however a tale is played, a stop can't change without its card changing" {
  expect_full_cards(tales[each(0..7)])
}

test "nor can a stop in any fireside tale" {
  set_time_limit(120s)
  for number in numbers_of(each(Length.all)) { expect_full_cards(book.tale(number)) }
}

fn expect_full_cards(tale: Tale) {
  var scenes = Set<(Int, Scene)>()
  for moves in playings(tale.begin(), 0) + playings(tale.begin(), 1) + playings(tale.begin(), 2) {
    telling = telling_after(tale, moves)
    for at, scene in telling.road { scenes.add((at, what_matters(scene))) }
    for beat in tale.journey(telling).beats { scenes.add((beat.at, what_matters(beat.scene))) }
  }

  var shown = Map<(Int, List<Text>), Scene>()
  for (at, scene) in scenes {
    expect shown.get_or_insert((at, facts(scene)), scene) == scene
  }
}
