// Every one of the nine hundred is held to what README.md says of the fireside tales. None of this
// uses the search's code.
import codec
import sha256
import ../rules/habits { Habit }
import ../rules/numbers { Length }
import ../rules/scene { Place }
import ../rules/tale { Prize }
import ../rules/tales { tales }
import ../testing/fireside { all_tales, tales_of }
import ../testing/ways { pair, playings, walk_after }
import ../words/facts { facts }
import ../words/story

fn kinds(moves: [Move]) -> List<Text> {
  moves.filter_map(move => match move {
    :blunder(:offend) => some(Text("Offend"))
    :blunder(:spend(_)) => some(Text("Spend"))
    :blunder(:smash) => some(Text("Break"))
    :blunder(:drop(_)) => some(Text("Drop"))
    :walk_on | :pocket(_) => none
  })
}

test "each tale has its number, its stops and three habits, with no place or folk twice" {
  expect entries.size == 900
  for i, told in all_tales() {
    stops = 3 + i / 300
    expect told.number == some(i + 1) and told.road.size == stops
    expect Set.of(told.habits).size == 3
    expect Set.of(told.road.map(scene => scene.place)).size == stops
    expect Set.of(told.road.map(scene => scene.folk.who)).size == stops
    expect told.road.all(scene => scene.fixture != some(:bridge) or scene.place == :river)
    expect not told.title.is_blank() and told.opening.contains(told.prize.noun)
  }
}

test "in every way to play every tale, few pairs of many win, and each habit is acted on" {
  set_time_limit(120s)
  first = 1 + 50 * each(0..18)
  for number in first..first + 50 {
    told = tale(number)
    var pairs = Set<List<Move>>(), wins = List<List<Move>>(), acted_on = Set<Habit>()
    for moves in playings(told.begin(), 2) {
      walk = walk_after(told, moves)
      pairs.add(pair(moves))
      if walk.ending == :all_home { wins.push(moves) }
      for beat in walk.beats {
        if beat.event is :acts(act) { acted_on.add(act.habit) }
      }
    }

    winning_pairs = Set.of(wins.map(pair)).size
    expect pairs.size >= 50 and 1 <= winning_pairs <= 4 and wins.has(told.answer)
    expect acted_on == Set.of(told.habits)
    if number > 600 {
      expect winning_pairs == 1 and wins.all(moves => pair(moves) != moves)
    }
  }
}

test "Pip never reaches the prize on the untouched road, or after one elder's turn alone" {
  for told in tales_of(each(Length.all)) {
    expect walk_after(told, []).ending is :stopped(_)
    for alone in [told, Tale { ..told, agnes: told.bruno }] {
      expect playings(alone.begin(), 1).all(moves => walk_after(alone, moves).ending is :stopped(_))
    }
  }
}

test "no two tales share a title, or both their habits and their order of places" {
  everything = all_tales() + tales.map(told => Tale { ..told })
  expect Set.of(everything.map(told => told.title)).size == 907
  outlines = everything.map(told => {
    (told.habits.map(habit => Int(habit)).sorted(), told.road.map(scene => scene.place))
  })

  expect Set.of(outlines).size == 907
}

test "each length has every habit, place, prize and kind of failure, and no usual answer" {
  told = tales_of(each(Length.all))
  expect Set.of(told.flat_map(it => it.habits.map(habit => habit))) == Set.of(Habit.all)
  expect Set.of(told.flat_map(it => it.road.map(scene => scene.place))) == Set.of(Place.all)
  expect Set.of(told.map(it => it.prize)) == Set.of(Prize.all)

  answers = told.map(it => kinds(it.answer))
  expect Set.of(answers.flat_map(answer => answer)).size == 4
  expect answers.all(answer => answers.count(other => other == answer) <= 100)
}

// Each is something that the storyteller says as Pip is stopped, and what a hint has to say of it.
const reasons: List<(Text, Text)> = [
  ("without a stone, and there was none", "for want of a stone."),
  ("without a candle, and there was none", "for want of a candle."),
  ("for a goat, and there was none", "for want of a goat."),
  ("when a key is near, and there was none", "for want of a key."),
  ("without a beanstalk, and there was none", "for want of a beanstalk."),
  ("The giant snored on", "because the giant is asleep across the road."),
  ("fell down in a swoon", "by eating the poisoned apple."),
  ("lay down on the bed", "by falling asleep in the bed."),
  ("followed the signpost", "by following the signpost into the bog."),
]

fn reason_for(line: Str) -> Text? {
  if line.lower_ascii().cut_text(" would let nobody by without ") is (guard, some(toll)) {
    return "because {guard} lets nobody by until given {toll}"
  }

  if line.lower_ascii().cut_text(" asked so nicely") is (coaxer, some(_)) {
    return "by going off with {coaxer}."
  }

  reasons.first_where(((told, _)) => line.contains(told))?.1
}

test "the hints say what the story would, of the untouched road and of Agnes in the answer" {
  for told in all_tales() {
    walk = walk_after(told, [])
    :stopped(at) = walk.ending else panic("Pip wasn't stopped")
    why = reason_for(story.tell_beat(walk.beats[walk.beats.size - 1])) else panic("no such reason")

    var telling = told.begin(), agnes_at = 0
    for move in told.answer {
      if telling.elder == some(:agnes) { agnes_at = telling.at }
      telling.play(move)
    }

    expect told.hints == [
      "On the untouched road, Pip would be stopped at {story.place_name(told.road[at])}, {why}",
      "In one telling that works, Agnes fails at {story.place_name(told.road[agnes_at])}.",
    ]
  }
}

// All that a player is told of a tale.
fn as_read(told: Tale) -> Text {
  var lines: List<Text> = [told.title, told.opening, told.prize.noun]
  for habit in told.habits { lines.push(habit.name) }
  for pack in [told.agnes, told.bruno, told.basket] {
    lines.push(pack.map(thing => Text(thing.noun)).join(", "))
  }

  for scene in told.road {
    lines.push("{scene.place.title}, {scene.spell.noun}: {facts(scene).join(" ")}")
  }

  (lines + told.hints + story.tell_moves(told, told.answer)).join("\n")
}

// People have these numbers in their saves and their links. If this fails, and it's not just that
// a card was reworded, then some tale has changed: mend the code, and not the digest.
test "every number means the tale that it always has" {
  digest = sha256.sha256(all_tales().map(as_read).join("\n\n"))
  expect codec.hex(digest) == "c975238159ad5f6e7a795e0c60e663949ab4f9d2fae9eb333553342dc34ad772"
}
