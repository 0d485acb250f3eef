// The youngest's walk, which the player can only watch.
import ./habits { Act, Habit, follow }
import ./scene { Scene, nothing_undone }
import ./things { Elder, Item }

pub type Habits = [Habit; 3]

// The youngest is blocked by the land, and barred by folk.
pub type Event = arrives | acts(Act) | is_barred | is_blocked | passes

// Something that happens at stop `at`, with the scene and the basket as they are just after it.
pub data Beat { at: Int, event: Event, scene: Scene, basket: List<Item> }

// The prize breaks every spell, but it can't bring back an elder who was eaten or given away.
pub type Ending = all_home | prize_without(List<Elder>) | stopped(at: Int)

pub fn Ending.rescued(self) -> List<Elder> {
  match self {
    :all_home => [:agnes, :bruno]
    :prize_without(gone) => Elder.all.filter(elder => not gone.has(elder))
    :stopped(_) => []
  }
}

pub data Journey { beats: List<Beat>, ending: Ending }

// A beat is made of nothing but the displayed habits, and undoes nothing in the scene as it was
// left.
pub spec fn is_innocent(beat: Beat, habits: Habits, left_behind: Scene) -> Bool {
  nothing_undone(left_behind, beat.scene)
    and (if beat.event is :acts(act) { habits.has(act.habit) })
}

// A stop is found just as it was left, and is only passed when the way is really open.
pub spec fn is_honest(beat: Beat, left_behind: Scene) -> Bool {
  match beat.event {
    :arrives => beat.scene == left_behind
    :passes => not beat.scene.folk.bars_the_way() and beat.scene.is_passable(beat.basket)
    :is_barred => beat.scene.folk.bars_the_way()
    :is_blocked => not beat.scene.is_passable(beat.basket)
    :acts(_) => true
  }
}

// Tries each habit once, in order, and then tries the way on.
fn visit(habits: Habits, at: Int, left_behind: Scene, edit basket: List<Item>) -> List<Beat> {
  claim result.size > 0 and result[0].scene == left_behind and result[0].basket == old basket
  claim every beat in result { beat.at == at and is_innocent(beat, habits, left_behind) }
  claim every beat in result { is_honest(beat, left_behind) }

  var scene = left_behind
  var beats: List<Beat> = [Beat { at, event: :arrives, scene, basket }]
  for habit in habits {
    act = follow(habit, edit scene, edit basket) else continue
    beats.push(Beat { at, event: :acts(act), scene, basket })
    if act.is_fatal() { return beats }
  }

  beats.push(Beat { at, event: try_the_way(scene, basket), scene, basket })
  beats
}

fn try_the_way(scene: Scene, basket: [Item]) -> Event {
  if scene.folk.bars_the_way() { return :is_barred }
  if scene.is_passable(basket) { :passes } else { :is_blocked }
}

pub fn set_out(habits: Habits, road: [Scene], take basket: List<Item>) -> Journey {
  claim every beat in result.beats {
    0 <= beat.at < road.size and is_innocent(beat, habits, road[beat.at])
  }

  claim every beat in result.beats { is_honest(beat, road[beat.at]) }

  // The prize is only reached by getting past every stop.
  claim if result.ending is not :stopped(_) {
    every at in 0..road.size {
      any beat in result.beats { beat.at == at and beat.event == :passes }
    }
  }

  // No ending is called happy while an elder is in somebody's belly or keeping.
  claim if result.ending == :all_home {
    every beat in result.beats {
      every item in beat.scene.used_up { item.elder is none }
    }
  }

  // An elder is rescued exactly when Pip has the prize, and no stop lists them as used up.
  claim every elder: Elder {
    result.ending.rescued().has(elder)
      == (result.ending is not :stopped(_)
        and (every beat in result.beats {
          every item in beat.scene.used_up { item.elder != some(elder) }
        }))
  }

  var beats = List<Beat>()
  for at, scene in road {
    visited = visit(habits, at, scene, edit basket)
    beats.extend(visited)
    if visited[visited.size - 1].event != :passes { return Journey { beats, ending: :stopped(at) } }
  }

  gone = Elder.all.filter(elder => beats.any(beat => is_used_up(elder, beat.scene)))
  Journey { beats, ending: if gone.is_empty() { :all_home } else { :prize_without(gone) } }
}

fn is_used_up(elder: Elder, scene: Scene) -> Bool {
  scene.used_up.any(item => item.elder == some(elder))
}
