// Finds the drafts that make good puzzles. The page never runs this, but only reads what it found.
import ../rules/elders { Move, Telling }
import ../rules/habits { Habit }
import ../rules/numbers { Length }
import ../rules/scene { Place }
import ../rules/tale { Tale }
import ../rules/tales { tales }
import ./draft { draft }

// What came of trying every way to play a draft.
data Trial {
  // Each is the stop and the kind of both failures.
  pairs: Set<List<Text>> = Set(),
  wins: List<List<Move>> = [],
  habits_seen: Set<Habit> = Set(),
}

// Returns false if Pip could get to the prize before both elders have failed.
fn Trial.play_on(edit self, tale: Tale, telling: Telling, moves: [Move]) -> Bool {
  journey = tale.journey(telling)
  if telling.elder is none {
    @pairs.add(moves.filter(move => move is not :pocket(_)).map(move => Text(kind_of(move))))
    if journey.ending == :all_home { @wins.push(moves) }
    for beat in journey.beats {
      if beat.event is :acts(act) { @habits_seen.add(act.habit) }
    }

    return true
  }

  if journey.ending is not :stopped(_) { return false }
  for move in telling.moves() {
    if not @play_on(tale, after(telling, move), moves + [move]) { return false }
  }

  true
}

table kind_of(move: Move) -> Str {
  :walk_on            => "walk"
  :pocket(_)          => "pocket"
  :blunder(:offend)   => "offend"
  :blunder(:smash)    => "break"
  :blunder(:spend(_)) => "spend"
  :blunder(:drop(_))  => "drop"
}

fn after(telling: Telling, move: Move) -> Telling {
  if not telling.allows(move) { panic("only the listed moves are tried") }
  var next = telling
  next.play(move)
  next
}

fn is_one_turn_enough(tale: Tale, telling: Telling) -> Bool {
  if telling.elder != some(:agnes) { return tale.journey(telling).ending is not :stopped(_) }
  telling.moves().any(move => is_one_turn_enough(tale, after(telling, move)))
}

// The shortest way to win, if the draft is a good puzzle. Dropping one thing or another counts as
// one pair toward the fifty, and as two among those that win, so it's good by either reckoning.
fn judge(tale: Tale, length: Length) -> List<Move>? {
  bruno_first = Tale { ..tale, agnes: tale.bruno }
  if is_one_turn_enough(bruno_first, bruno_first.begin()) { return none }

  var trial = Trial {}
  if not trial.play_on(tale, tale.begin(), []) { return none }
  if trial.pairs.size < 50 or trial.habits_seen.size < 3 { return none }

  winning_pairs = Set.of(trial.wins.map(moves => moves.filter(move => move is not :pocket(_))))
  is_hard_enough = if length == :long {
    winning_pairs.size == 1 and trial.wins.all(moves => moves.any(move => move is :pocket(_)))
  } else {
    winning_pairs.size <= 4
  }

  if is_hard_enough { trial.wins.min_by(moves => moves.size) } else { none }
}

fn choices_for(tale: Tale, answer: [Move]) -> Text {
  var choices = ""
  for made, move in answer {
    choice = tale.after(answer[..made])?.moves().find(move) else panic("the answer was played")
    choices.add(choice.hex(1))
  }

  choices
}

fn habits_of(tale: Tale) -> List<Habit> { Habit.all.filter(habit => tale.habits.has(habit)) }

fn outline(tale: Tale) -> (List<Habit>, List<Place>) {
  (habits_of(tale), tale.road.map(scene => scene.place))
}

// The lines of book.txt, for the first `count` tales of each length.
pub fn search(count: Int) -> List<Text> {
  var lines = List<Text>()
  var titles = Set.of(tales.map(tale => tale.title)), outlines = Set.of(tales.map(outline))
  for length in Length.all {
    var by_kinds = Map<List<Text>, Int>(), by_habits = Map<List<Habit>, Int>()
    var found = 0, seed = 0
    while found < count {
      seed += 1
      tale = draft(length, seed)
      if titles.has(tale.title) or outlines.has(outline(tale)) { continue }

      // What's easiest to come by is rationed all the way along, so that neighbors differ.
      if (by_habits.get(habits_of(tale)) else 0) > found / 16 { continue }
      answer = judge(tale, length) else continue
      kinds = answer.filter(move => move is :blunder(_)).map(move => Text(kind_of(move)))
      if (by_kinds.get(kinds) else 0) > found / 6 { continue }

      titles.add(tale.title)
      outlines.add(outline(tale))
      by_habits.get_or_insert(habits_of(tale), 0) += 1
      by_kinds.get_or_insert(kinds, 0) += 1
      lines.push("{length.first + found} {seed} {choices_for(tale, answer)}")
      found += 1
    }
  }

  lines
}
