import ./scene { Folk }
import ./things { Thing }

fn meadow(lying: [Thing], folk: Folk = Folk { who: :owl }) -> Scene {
  Scene { place: :meadow, spell: :frog, folk, items: lying.map(plain) }
}

// What's on the ground and in the basket after following a habit.
fn after(habit: Habit, take scene: Scene, held: [Thing]) -> (List<Thing>, List<Thing>) {
  var basket = held.map(plain)
  _ = follow(habit, edit scene, edit basket)
  (scene.items.map(item => item.thing), basket.map(item => item.thing))
}

test "gathering leaves only what's too heavy" {
  expect after(:gathers, meadow([:key, :stone, :loaf]), [:coin]) == ([:stone], [:coin, :key, :loaf])
}

test "swapping takes the newest thing that can be lifted, even with nothing to leave" {
  expect after(:swaps, meadow([:key, :ball, :stone]), [:coin]) == ([:key, :stone, :coin], [:ball])
  expect after(:swaps, meadow([:key]), []) == ([], [:key])
}

test "nibbling spares the food in the basket" {
  expect after(:nibbles, meadow([:loaf, :key, :honey]), [:cheese]) == ([:key], [:cheese])
}

test "only the poisoned apple is fatal to eat" (thing: Thing) {
  var scene = meadow([:loaf, thing]), basket = List<Item>()
  expect follow(:nibbles, edit scene, edit basket)?.is_fatal() == some(thing == :apple)
}

test "giving comes from the basket, and never from the ground" {
  fox = Folk { who: :fox, wish: :cheese, gift: :key }
  expect after(:gives, meadow([], folk: fox), [:cheese, :coin, :cheese])
    == ([], [:coin, :cheese, :key])
  expect after(:gives, meadow([:cheese], folk: fox), []) == ([:cheese], [])
}

test "listening earns a gift only from the angry" {
  crone = Folk { who: :crone, gift: :key }
  expect after(:listens, meadow([], folk: crone), []) == ([], [])
  expect after(:listens, meadow([], folk: Folk { ..crone, is_angry: true }), []) == ([], [:key])
}

// Everything at a scene, wherever it's kept.
fn inventory(scene: Scene, basket: [Item]) -> List<Item> {
  var all = scene.items + scene.used_up + basket
  if scene.folk.gift is some(gift) { all.push(plain(gift)) }
  all.sorted_by(item => (Int(item.thing), item.elder?.title else ""))
}

test "no habit makes or loses a thing" (habit: Habit, before: Scene, held: List<Item>) {
  var scene = before, basket = held
  _ = follow(habit, edit scene, edit basket)
  expect inventory(scene, basket) == inventory(before, held)
}
