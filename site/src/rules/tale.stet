// A tale is a road, three habits, and the pair of failures that it was built around.
import json { Json }
import ./elders { Move, Road, Telling }
import ./things { Thing, plain }
import ./youngest { Habits, Journey, set_out }

pub table Prize | noun: Str {
  bird          | "the Golden Bird"
  harp          | "the Singing Harp"
  crown         | "the Crown of May"
  moon          | "the Bottled Moon"
  egg           | "the Silver Egg"
  ring          | "the Wishing Ring"
  water         | "the Water of Life"
}

pub Prize is Json

pub data Tale {
  title: Text,
  opening: Text,
  prize: Prize,
  habits: Habits,
  road: Road,
  // What each of the three leaves home with.
  agnes: List<Thing> = [],
  bruno: List<Thing> = [],
  basket: List<Thing> = [],
  hints: List<Text>,
  answer: List<Move>,
}

pub fn Tale.begin(self) -> Telling { Telling(@road, @agnes.map(plain), @bruno.map(plain)) }

// It's none if one of the moves isn't allowed.
pub fn Tale.after(self, moves: [Move]) -> Telling? {
  var telling = @begin()
  for move in moves {
    if not telling.allows(move) { return none }
    telling.play(move)
  }

  telling
}

// The youngest gets the road just as the elders left it.
pub fn Tale.journey(self, telling: Telling) -> Journey {
  set_out(@habits, telling.road, @basket.map(plain))
}

pub fn Tale.is_won_by(self, moves: [Move]) -> Bool {
  telling = @after(moves) else return false
  telling.elder is none and @journey(telling).ending == :all_home
}

pub type FairTale = Tale where it.is_won_by(it.answer), "must have a pair of failures that works"
