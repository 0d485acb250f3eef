// A tale is a road, three habits, and the pair of failures that it was built around.
import json { Json }
import ./elders { Move, Road, Telling }
import ./numbers { Number }
import ./scene { nothing_undone }
import ./things { Item, Thing, plain }
import ./youngest { Habits, Journey, keeps_habits, set_out }

pub table Prize | noun: Str {
  bird          | "the Golden Bird"
  harp          | "the Singing Harp"
  crown         | "the Crown of May"
  moon          | "the Bottled Moon"
  egg           | "the Silver Egg"
  ring          | "the Wishing Ring"
  water         | "the Water of Life"
}

pub Prize is Json

pub data Tale {
  // Only a fireside tale has one.
  number: Number? = none,
  title: Text,
  opening: Text,
  prize: Prize,
  habits: Habits,
  road: Road,
  // What each of the three leaves home with.
  agnes: List<Thing> = [],
  bruno: List<Thing> = [],
  basket: List<Thing> = [],
  hints: List<Text>,
  answer: List<Move>,
}

// Each of the seven has a prize of its own, but fireside tales share them.
pub type TaleId = classic(Prize) | fireside(Number)

pub fn Tale.id(self) -> TaleId {
  if @number is some(number) { :fireside(number) } else { :classic(@prize) }
}

// What the browser's storage calls it.
pub fn TaleId.name(self) -> Text {
  match self {
    :classic(prize) => prize.name
    :fireside(number) => "{number}"
  }
}

// Whether these items are just those things, with nobody enchanted among them.
pub spec fn are_ordinary(items: [Item], things: [Thing]) -> Bool {
  items.size == things.size
    and (every i, item in items { item.thing == things[i] and item.elder is none })
}

pub spec fn failures_in(moves: [Move]) -> Int { moves.count(move => move is :blunder(_)) }

pub fn Tale.begin(self) -> Telling {
  claim result.road == @road and result.elder == some(:agnes) and result.at == 0
  claim are_ordinary(result.pack, @agnes) and are_ordinary(result.brunos_pack, @bruno)

  Telling(@road, @agnes.map(plain), @bruno.map(plain))
}

// It's none if one of the moves isn't allowed.
pub fn Tale.after(self, moves: [Move]) -> Telling? {
  claim if moves.is_empty() { result == some(@begin()) }

  // However many moves are made, none undoes what the tale or an earlier move had done.
  claim if result is some(telling) {
    telling.road.size == @road.size
      and (every at, scene in @road { nothing_undone(scene, telling.road[at]) })
  }

  // Agnes fails once, then Bruno does, and that's the last move.
  claim if result is some(telling) {
    match telling.elder {
      some(:agnes) => failures_in(moves) == 0
      some(:bruno) => failures_in(moves) == 1
      none => failures_in(moves) == 2 and moves.last() is some(:blunder(_))
    }
  }

  last = moves.last() else return @begin()
  var telling = try @after(moves[..moves.size - 1])
  if not telling.allows(last) { return none }
  telling.play(last)
  telling
}

// The youngest gets the road just as the elders left it.
pub fn Tale.journey(self, telling: Telling) -> Journey {
  claim result == set_out(@habits, telling.road, @basket.map(plain))

  // Seen from the walk itself: it starts with the tale's basket, finds each stop as the elders left
  // it, and keeps the tale's habits there.
  claim result.beats.first() is some(first) and are_ordinary(first.basket, @basket)
  claim every beat in result.beats {
    (beat.event != :arrives or telling.road.get(beat.at) == some(beat.scene))
      and keeps_habits(@habits, result.beats.filter(other => other.at == beat.at))
  }

  set_out(@habits, telling.road, @basket.map(plain))
}

pub fn Tale.is_won_by(self, moves: [Move]) -> Bool {
  claim result
    == (failures_in(moves) == 2
      and @after(moves) is some(telling)
      and @journey(telling).ending == :all_home)

  telling = @after(moves) else return false
  telling.elder is none and @journey(telling).ending == :all_home
}

pub type FairTale = Tale where it.is_won_by(it.answer), "must have a pair of failures that works"
