// Everything about a scene that could matter to the youngest, in plain sentences.
import ../rules/scene { Folk, Place, Scene }
import ./names { a, an_item, capital, fixture_name, folk_name, listed }

pub fn facts(scene: Scene) -> List<Text> {
  var sentences: List<Text> = [about_folk(scene.folk)]
  if about_land(scene) is some(sentence) { sentences.push(sentence) }
  if about_fixture(scene) is some(sentence) { sentences.push(sentence) }
  if not scene.items.is_empty() {
    sentences.push("Lying here: {listed(scene.items.map(an_item))}.")
  }

  things = scene.used_up.filter(item => item.elder is none)
  if not things.is_empty() { sentences.push("Used up: {listed(things.map(an_item))}.") }
  elders = scene.used_up.filter(item => item.elder is not none)
  if not elders.is_empty() {
    sentences.push("Gone for good: {listed(elders.map(an_item))}.")
  }

  sentences
}

fn about_folk(folk: Folk) -> Text {
  doing = if folk.is_angry { when_angry(folk) } else { when_calm(folk) }
  "{capital(folk_name(folk.who))} {doing}."
}

fn when_angry(folk: Folk) -> Text {
  mood = match folk.role {
    :guard => "is angry, and bars the way for good"
    :sleeper => "is awake and angry, but out of the way"
    :coaxer => "is too angry to ask anything nicely"
    :bystander => "is angry"
  }

  if folk.gift is some(gift) {
    "{mood}, and offers {a(gift)} to anyone who’ll listen"
  } else {
    mood
  }
}

fn when_calm(folk: Folk) -> Text {
  var parts = List<Text>()
  match folk.role {
    :guard =>
      parts.push(if folk.wish is none { "has been paid, and stands aside" } else { "bars the way" })
    :sleeper => parts.push("is asleep across the road")
    :coaxer => parts.push("nicely asks travelers to leave the road")
    :bystander => {}
  }

  match (folk.wish, folk.gift) {
    (some(wish), some(gift)) => parts.push("asks for {a(wish)}, in return for {a(gift)}")
    (some(wish), none) => parts.push("asks for {a(wish)}")
    (none, some(gift)) => parts.push("has {a(gift)}")
    (none, none) => {}
  }

  if parts.is_empty() { "wants nothing" } else { listed(parts) }
}

pub table obstacle(place: Place) -> Str? {
  :river  => some("The river can’t be crossed without a stone")
  :cave   => some("The cave is too dark to pass without a candle")
  :briars => some("The briars part only for a goat")
  :gate   => some("The gate opens only when a key is near")
  :cliff  => some("The cliff can’t be climbed without a beanstalk")
  else    => none
}

fn about_land(scene: Scene) -> Text? {
  if scene.has_whole(:bridge) { return none }
  rule = try obstacle(scene.place)
  if scene.is_passable([]) { "{rule}, and one is here." } else { "{rule}." }
}

fn about_fixture(scene: Scene) -> Text? {
  fixture = try scene.fixture
  name = capital(fixture_name(fixture))
  if scene.is_broken { return "{name} is broken." }
  if scene.inside is some(thing) { return "{name} has {a(thing)} shut inside." }
  match fixture {
    :bed => "A soft bed stands by the road."
    :bridge => "A bridge crosses the river."
    :signpost => "A signpost points into the bog."
    :coop | :crock => "{name} is empty."
  }
}
