// The storyteller's lines, for the elders' moves and the youngest's walk.
import ../rules/elders { Failure, Move, Telling }
import ../rules/habits { Act }
import ../rules/scene { Fixture, Scene, Who }
import ../rules/tale { Tale }
import ../rules/youngest { Beat, Ending }
import ./facts { obstacle }
import ./names { a, an_item, capital, fixture_name, folk_name, listed, the_item }

// Each is a verb in the present, the same in the past, and the rest of the phrase.
table insult(who: Who) -> (Str, Str, Str) {
  :bear  => ("Call", "called", "the bear a moth-eaten rug")
  :crone => ("Laugh", "laughed", "at the old woman’s shawl")
  :crow  => ("Mock", "mocked", "the crow’s singing")
  :fox   => ("Tread", "trod", "on the fox’s tail")
  :giant => ("Shout", "shouted", "up the giant’s nose")
  :heron => ("Sneer", "sneered", "at the heron’s knees")
  :owl   => ("Correct", "corrected", "the owl’s grammar")
  :troll => ("Sniff", "sniffed", "loudly at the troll")
  :witch => ("Criticize", "criticized", "the witch’s baking")
  :wolf  => ("Call", "called", "the wolf a lapdog")
}

table breakage(fixture: Fixture) -> (Str, Str, Str) {
  :bed      => ("Bounce", "bounced", "the bed to splinters")
  :bridge   => ("Stamp", "stamped", "a hole through the bridge")
  :coop     => ("Kick", "kicked", "the coop to pieces")
  :crock    => ("Knock", "knocked", "over the crock")
  :signpost => ("Swing", "swung", "the signpost off its nail")
}

fn phrase(move: Move, scene: Scene) -> (Text, Text, Text) {
  match move {
    :walk_on => ("Walk", "walked", "on")
    :pocket(item) => ("Pocket", "pocketed", the_item(item))
    :blunder(:offend) => insult(scene.folk.who)
    :blunder(:smash) => breakage(scene.fixture else panic("there's nothing here to break"))
    :blunder(:spend(item)) => ("Fling", "flung", "{the_item(item)} at {folk_name(scene.folk.who)}")
    :blunder(:drop(item)) => ("Drop", "dropped", the_item(item))
  }
}

// A move as the player is offered it.
pub fn command(move: Move, scene: Scene) -> Text {
  (verb, _, rest) = phrase(move, scene)
  "{verb} {rest}"
}

pub fn tell_thwarted(move: Move, scene: Scene) -> Text {
  (verb, _, rest) = phrase(move, scene)
  "Bruno can’t {verb.lower_ascii()} {rest} as he did before, so choose for him from here."
}

pub fn place_name(scene: Scene) -> Text { "the {scene.place.title.lower_ascii()}" }

// Tells of a move that's about to be played.
pub fn tell_move(telling: Telling, move: Move) -> Text {
  name = telling.elder?.title else panic("both elders have already failed")
  scene = telling.road[telling.at]
  (_, verb, rest) = phrase(move, scene)
  match move {
    :walk_on => "{name} walked on to {place_name(telling.road[telling.at + 1])}."
    :pocket(_) => "{name} {verb} {rest}."
    :blunder(failure) => "{name} {verb} {rest}{fallout(failure, scene)}. For that, {folk_name(scene.folk.who)} turned {name} into {a(scene.spell)}."
  }
}

fn fallout(failure: Failure, scene: Scene) -> Text {
  match failure {
    :smash => if scene.inside is some(thing) { ", and out fell {a(thing)}" } else { "" }
    :spend(_) => if scene.folk.gift is some(gift) {
      ", and left {a(gift)} lying in the dust"
    } else {
      ""
    }
    :offend | :drop(_) => ""
  }
}

pub fn tell_beat(beat: Beat) -> Text {
  match beat.event {
    :arrives => "Pip came to {place_name(beat.scene)}."
    :acts(act) => tell_act(act, folk_name(beat.scene.folk.who))
    :is_barred => tell_barring(beat.scene)
    :is_blocked => "{obstacle(beat.scene.place) else panic("nothing blocks this place")}, and there was none. Pip sat down to wait."
    :passes => tell_passing(beat)
  }
}

fn tell_act(act: Act, folk: Str) -> Text {
  gained = listed(act.gained.map(an_item))
  lost = listed(act.lost.map(the_item))
  match act.habit {
    :gathers => "Pip picked up {gained}."
    :swaps if lost.is_empty() => "Pip swapped nothing at all for {gained}. What a bargain!"
    :swaps => "Pip swapped {lost} for {gained}. What a bargain!"
    :nibbles if act.is_fatal() => "Pip ate {lost}, and fell down in a swoon."
    :nibbles => "Pip ate {lost}, every crumb."
    :gives if gained.is_empty() => "Pip gave {lost} to {folk}."
    :gives => "Pip gave {lost} to {folk}, and got {gained} in return."
    :listens => "Pip listened to {folk} complain, and was given {gained} to spite the other two."
    :trusts => "{capital(folk)} asked so nicely that Pip went along, and was not seen again."
    :naps => "Pip lay down on the bed, and slept for a hundred years."
    :believes => "Pip followed the signpost, straight into the bog."
  }
}

fn tell_barring(scene: Scene) -> Text {
  folk = capital(folk_name(scene.folk.who))
  if scene.folk.role == :sleeper {
    return "{folk} snored on across the road, and there was no way round."
  }

  if scene.folk.is_angry { return "{folk} was still angry, and would let nobody by." }
  "{folk} would let nobody by without {a(scene.folk.wish else panic("a paid guard bars nobody"))}."
}

fn tell_passing(beat: Beat) -> Text {
  scene = beat.scene
  if scene.has_whole(:bridge) { return "Pip skipped over the bridge." }
  found = (scene.items + beat.basket).first_where(item => scene.place.needs == some(item.thing))
  help = the_item(found else return tell_strolling(scene))
  match scene.place {
    :river => "Pip hopped across the river on {help}."
    :cave => "Pip went through the cave by the light of {help}."
    :briars => "{capital(help)} ate a way through the briars."
    :gate => "The gate swung open for {help}."
    else => "Pip climbed up {help}."
  }
}

// Where a danger has been spoiled, it's worth saying so.
fn tell_strolling(scene: Scene) -> Text {
  if scene.is_broken and scene.fixture is some(fixture) {
    return "Pip walked on, past what was left of {fixture_name(fixture)}."
  }

  if scene.folk.is_angry {
    "{capital(folk_name(scene.folk.who))} only scowled, and Pip walked on."
  } else {
    "Pip walked on."
  }
}

pub fn tell_ending(tale: Tale, ending: Ending) -> Text {
  match ending {
    :all_home => "So Pip won {tale.prize.noun}, and every spell was broken. Agnes and Bruno never said a word about it."
    :prize_without(gone) => "So Pip won {tale.prize.noun}. But no prize brings back what’s been eaten or given away, and {listed(gone.map(elder => Text(elder.title)))} never came home."
    :stopped(at) => "Pip got no further than {place_name(tale.road[at])}, and nobody was rescued."
  }
}

// One line for each of the moves, which all have to be allowed.
pub fn tell_moves(tale: Tale, moves: [Move]) -> List<Text> {
  var telling = tale.begin(), lines = List<Text>()
  for move in moves {
    lines.push(tell_move(telling, move))
    telling.play(move)
  }

  lines
}
