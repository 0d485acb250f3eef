// Makes up a tale from a seed. Most drafts are no good, and the book lists those that are.
//
// Every roll here is part of what a number means, so changing one changes the published tales.
import random { Rng }
import ../rules/habits { Habit }
import ../rules/numbers { Length }
import ../rules/scene { Fixture, Folk, Place, Role, Scene, Who }
import ../rules/tale { Prize, Tale }
import ../rules/things { Thing, plain }
import ../rules/youngest { Habits }
import ./wording { one_of }

const foods: List<Thing> = [:loaf, :cheese, :honey]
const trinkets: List<Thing> = [:coin, :key, :candle, :ball, :goose]
const enchantments: List<Thing> = [:frog, :goose, :goat, :stone, :candle, :gingerbread]
const coaxers: List<Who> = [:crone, :crow, :fox, :owl, :witch, :wolf]

// It has no number, hints or answer yet.
pub fn draft(length: Length, seed: Int) -> Tale {
  var dice = random.stream(seed, length.stops)
  some_habits = dice.sample(Habit.all, 3)
  habits: Habits = [some_habits[0], some_habits[1], some_habits[2]]
  places = dice.sample(Place.all, length.stops)
  residents = dice.sample(Who.all, length.stops)

  // A tale draws on just a few things, so that what one wants is often what another has.
  needed = places.filter_map(place => place.needs).filter(thing => not thing.is_heavy)
  props = needed + [one_of(foods, edit dice)] + dice.sample(trinkets, 2)

  var road = List<Scene>()
  for at, place in places {
    road.push(draft_stop(place, residents[at], habits, props, edit dice))
  }

  for habit in habits { set_snare(habit, edit road[dice.below(road.size)]) }

  prize = one_of(Prize.all, edit dice)
  Tale {
    title: wording.title(road, edit dice),
    opening: wording.opening(prize, habits, edit dice),
    prize,
    habits,
    road,
    agnes: dice.sample(props, if is_rolled(30, edit dice) { 2 } else { 1 }),
    bruno: [one_of(props, edit dice)],
    basket: if maybe(20, props, edit dice) is some(thing) { [thing] } else { [] },
    hints: [],
    answer: [],
  }
}

fn draft_stop(place: Place, who: Who, habits: Habits, props: [Thing], edit dice: Rng) -> Scene {
  var scene = Scene {
    place,
    spell: one_of(enchantments + props.filter(thing => thing is :key | :goose | :goat), edit dice),
    folk: draft_folk(who, habits, props, edit dice),
  }

  if place == :river and is_rolled(40, edit dice) {
    scene.fixture = :bridge
  } else if place.needs is some(needed) and (needed.is_heavy or is_rolled(20, edit dice)) {
    // Nobody can bring a stone or a beanstalk, so an elder has to become one on the spot.
    scene.spell = needed
  }

  if scene.fixture is none and maybe(30, props, edit dice) is some(thing) {
    scene.fixture = if thing is :goose | :goat { Fixture.coop } else { :crock }
    scene.inside = thing
  }

  if maybe(30, props, edit dice) is some(thing) { scene.items.push(plain(thing)) }
  scene
}

fn draft_folk(who: Who, habits: Habits, props: [Thing], edit dice: Rng) -> Folk {
  // Only the giant has a drawing for being asleep.
  if who == :giant and is_rolled(50, edit dice) {
    return Folk { who, role: :sleeper, gift: maybe(40, props, edit dice) }
  }

  if maybe(65, props, edit dice) is some(wish) {
    role = if is_rolled(if habits.has(:gives) { 45 } else { 15 }, edit dice) {
      Role.guard
    } else {
      :bystander
    }

    return Folk {
      who,
      role,
      wish,
      gift: maybe(65, props.filter(thing => thing != wish), edit dice),
    }
  }

  Folk { who, gift: if habits.has(:listens) { maybe(70, props, edit dice) } else { none } }
}

// Lays out what would make a habit Pip's undoing.
fn set_snare(habit: Habit, edit scene: Scene) {
  match habit {
    :trusts => if coaxers.has(scene.folk.who) { scene.folk.role = :coaxer }
    :naps => if scene.fixture is none { scene.fixture = :bed }
    :believes => if scene.fixture is none { scene.fixture = :signpost }
    :nibbles => if scene.items.is_empty() { scene.items.push(plain(:apple)) }
    :gathers | :swaps | :gives | :listens => {}
  }
}

fn is_rolled(percent: Int, edit dice: Rng) -> Bool { dice.below(100) < percent }

fn maybe(percent: Int, things: [Thing], edit dice: Rng) -> Thing? {
  if is_rolled(percent, edit dice) { dice.choice(things) } else { none }
}
