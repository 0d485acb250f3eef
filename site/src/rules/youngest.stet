// The youngest's walk, which the player can only watch.
import ./habits { Act, Habit, follow, is_as_displayed, is_prompted }
import ./scene { Scene, copies, nothing_undone }
import ./things { Elder, Item }

pub type Habits = [Habit; 3]

// The youngest is blocked by the land, and barred by folk.
pub type Event = arrives | acts(Act) | is_barred | is_blocked | passes

// Something that happens at stop `at`, with the scene and the basket as they are just after it.
pub data Beat { at: Int, event: Event, scene: Scene, basket: List<Item> }

// The prize breaks every spell, but it can't bring back an elder who was eaten or given away.
pub type Ending = all_home | prize_without(List<Elder>) | stopped(at: Int)

pub fn Ending.rescued(self) -> List<Elder> {
  claim every elder: Elder {
    result.has(elder)
      == (self == :all_home or (self is :prize_without(gone) and not gone.has(elder)))
  }

  match self {
    :all_home => [:agnes, :bruno]
    :prize_without(gone) => Elder.all.filter(elder => not gone.has(elder))
    :stopped(_) => []
  }
}

pub data Journey { beats: List<Beat>, ending: Ending }

// A beat is made of nothing but the displayed habits, and undoes nothing in the scene as it was
// left.
pub spec fn is_innocent(beat: Beat, habits: Habits, left_behind: Scene) -> Bool {
  nothing_undone(left_behind, beat.scene)
    and (if beat.event is :acts(act) { habits.has(act.habit) })
}

// A stop is found just as it was left, and is only passed when the way is really open.
pub spec fn is_honest(beat: Beat, left_behind: Scene) -> Bool {
  match beat.event {
    :arrives => beat.scene == left_behind
    :passes => not beat.scene.folk.bars_the_way() and beat.scene.is_passable(beat.basket)
    :is_barred => beat.scene.folk.bars_the_way()
    :is_blocked => not beat.scene.is_passable(beat.basket)
    :acts(_) => true
  }
}

// Whether these beats are all that happens at a stop after the first of them, for someone with
// these habits still to try. Each one that's prompted when its turn comes is acted on, once, and a
// fatal one is the last. If none is, the way on is tried, which changes nothing.
pub spec fn keeps_habits(habits: [Habit], beats: [Beat]) -> Bool {
  [now, next, ..] = beats else return false
  habit = habits.first() else return beats.size == 2 and is_try_at_the_way(now, next)
  if not is_prompted(habit, now.scene, now.basket) { return keeps_habits(habits[1..], beats) }

  :acts(act) = next.event else return false
  act.habit == habit
    and is_as_displayed(act, now.scene, now.basket, next.scene, next.basket)
    and (if act.is_fatal() { beats.size == 2 } else { keeps_habits(habits[1..], beats[1..]) })
}

// Folk are met before the land is, and Pip passes if neither is in the way.
pub spec fn is_try_at_the_way(now: Beat, next: Beat) -> Bool {
  is_barred = now.scene.folk.bars_the_way()
  next.scene == now.scene
    and next.basket == now.basket
    and next.event is :is_barred | :is_blocked | :passes
    and (next.event == :is_barred) == is_barred
    and (next.event == :passes) == (not is_barred and now.scene.is_passable(now.basket))
}

// Whether Pip is stopped by this.
pub spec fn ends_the_walk(event: Event) -> Bool {
  event is :is_barred | :is_blocked or (event is :acts(act) and act.is_fatal())
}

// Whether one beat may come straight after another. Passing a stop leads to the next, with the same
// basket. Otherwise Pip is still at the same stop, where nothing is made, lost or undone.
pub spec fn leads_to(now: Beat, next: Beat) -> Bool {
  opaque

  if now.event == :passes {
    return next.event == :arrives and next.at == now.at + 1 and next.basket == now.basket
  }

  not ends_the_walk(now.event)
    and next.event != :arrives
    and next.at == now.at
    and nothing_undone(now.scene, next.scene)
    and (every item: Item {
      copies(item, next.scene, next.basket) == copies(item, now.scene, now.basket)
    })
}

// Whether one of these items is this elder.
pub spec fn lists(items: [Item], elder: Elder) -> Bool {
  opaque

  any item in items { item.elder == some(elder) }
}

// Whether Pip eats this elder, or gives them away.
pub spec fn does_away_with(event: Event, elder: Elder) -> Bool {
  opaque

  event is :acts(act) and act.habit is :nibbles | :gives and lists(act.lost, elder)
}

// Tries each habit once, in order, and then tries the way on.
fn visit(habits: Habits, at: Int, left_behind: Scene, edit basket: List<Item>) -> List<Beat> {
  claim result.size > 0 and result[0].scene == left_behind and result[0].basket == old basket
  claim every beat in result { beat.at == at and is_innocent(beat, habits, left_behind) }
  claim every beat in result { is_honest(beat, left_behind) }
  claim result[0].event == :arrives and keeps_habits(habits, result)
  claim every i in 1..result.size { leads_to(result[i - 1], result[i]) }
  claim every i in 0..result.size - 1 { result[i].event != :passes }
  claim result.last() is some(last)
    and last.basket == basket
    and (last.event == :passes or ends_the_walk(last.event))

  // An elder only joins the list of what's used up by being eaten or given away.
  claim every elder: Elder {
    result.any(beat => lists(beat.scene.used_up, elder))
      == (lists(left_behind.used_up, elder)
        or result.any(beat => does_away_with(beat.event, elder)))
  }

  var scene = left_behind
  var beats: List<Beat> = [Beat { at, event: :arrives, scene, basket }]
  for tried, habit in habits {
    invariant beats.last() is some(last) and last.scene == scene and last.basket == basket

    // Whatever comes next, the habits are kept if it keeps those that are still to try.
    invariant every rest: List<Beat> {
      keeps_habits(habits, beats + rest)
        == keeps_habits(habits[tried..], [beats[beats.size - 1]] + rest)
    }

    invariant every elder: Elder {
      lists(scene.used_up, elder) == beats.any(beat => lists(beat.scene.used_up, elder))
        and lists(scene.used_up, elder)
          == (lists(left_behind.used_up, elder)
            or beats.any(beat => does_away_with(beat.event, elder)))
    }

    spec before = scene
    act = follow(habit, edit scene, edit basket) else continue
    prove every elder: Elder {
      lists(scene.used_up, elder)
        == (lists(before.used_up, elder) or does_away_with(:acts(act), elder))
    }

    beats.push(Beat { at, event: :acts(act), scene, basket })
    if act.is_fatal() { return beats }
  }

  beats.push(Beat { at, event: try_the_way(scene, basket), scene, basket })
  beats
}

fn try_the_way(scene: Scene, basket: [Item]) -> Event {
  if scene.folk.bars_the_way() { return :is_barred }
  if scene.is_passable(basket) { :passes } else { :is_blocked }
}

pub fn set_out(habits: Habits, road: [Scene], take basket: List<Item>) -> Journey {
  claim every beat in result.beats {
    0 <= beat.at < road.size and is_innocent(beat, habits, road[beat.at])
  }

  claim every beat in result.beats { is_honest(beat, road[beat.at]) }

  // The walk is unbroken. It starts at the first stop with the basket that Pip was given, and Pip
  // brings to each later stop the basket that left the last.
  claim result.beats.is_empty() == road.is_empty()
  claim if result.beats.first() is some(first) {
    first.at == 0 and first.event == :arrives and first.basket == old basket
  }

  claim every i in 1..result.beats.size { leads_to(result.beats[i - 1], result.beats[i]) }

  // At each stop that Pip comes to, the habits are kept to the letter.
  claim every beat in result.beats {
    keeps_habits(habits, result.beats.filter(other => other.at == beat.at))
  }

  // The prize is reached by getting past every stop, and in no other way.
  claim (result.ending is not :stopped(_)) == (every at in 0..road.size {
    any beat in result.beats { beat.at == at and beat.event == :passes }
  })

  // Otherwise the ending names the stop of the last beat, in which Pip really was stopped.
  claim if result.ending is :stopped(at) {
    result.beats.last() is some(last) and last.at == at and ends_the_walk(last.event)
  }

  // A walk to the prize ends as Pip passes the last stop.
  claim if result.ending is not :stopped(_) and result.beats.last() is some(last) {
    last.at == road.size - 1 and last.event == :passes
  }

  // An elder comes home exactly when Pip has the prize, unless they were spent by the other, or are
  // eaten or given away by Pip.
  claim every elder: Elder {
    result.ending.rescued().has(elder)
      == (result.ending is not :stopped(_)
        and not road.any(scene => lists(scene.used_up, elder))
        and not result.beats.any(beat => does_away_with(beat.event, elder)))
  }

  // A prize at a price names somebody, and nobody twice.
  claim if result.ending is :prize_without(gone) {
    not gone.is_empty() and (every elder in gone { gone.count_of(elder) == 1 })
  }

  var beats = List<Beat>()
  for at, scene in road {
    invariant every beat in beats { 0 <= beat.at < at }
    invariant beats.is_empty() == (at == 0)
    invariant if at == 0 {
      basket == old basket
    } else {
      beats[0].at == 0 and beats[0].event == :arrives and beats[0].basket == old basket
    }

    invariant if beats.last() is some(last) {
      last.at == at - 1 and last.event == :passes and last.basket == basket
    }

    invariant every i in 1..beats.size { leads_to(beats[i - 1], beats[i]) }
    invariant every stop in 0..at { keeps_habits(habits, beats.filter(beat => beat.at == stop)) }

    // The code finds who is gone by what the stops list as used up, and the claim says it by what
    // was done to them. This and the step below show that the two agree.
    invariant every elder: Elder {
      beats.any(beat => lists(beat.scene.used_up, elder))
        == (road[..at].any(left => lists(left.used_up, elder))
          or beats.any(beat => does_away_with(beat.event, elder)))
    }

    visited = visit(habits, at, scene, edit basket)
    proof stops_stay_apart(beats, visited, at)
    beats.extend(visited)
    if visited[visited.size - 1].event != :passes { return Journey { beats, ending: :stopped(at) } }
  }

  gone = Elder.all.filter(elder => beats.any(beat => is_used_up(elder, beat.scene)))
  prove every elder: Elder {
    gone.has(elder) == beats.any(beat => lists(beat.scene.used_up, elder))
  }

  Journey { beats, ending: if gone.is_empty() { :all_home } else { :prize_without(gone) } }
}

fn is_used_up(elder: Elder, scene: Scene) -> Bool {
  claim result == lists(scene.used_up, elder)

  scene.used_up.any(item => item.elder == some(elder))
}

// Adding one stop's beats to the walk doesn't mix them up with an earlier stop's.
proof fn stops_stay_apart(earlier: [Beat], visited: [Beat], at: Int) {
  require earlier.all(beat => beat.at < at) and visited.all(beat => beat.at == at)

  claim (earlier + visited).filter(beat => beat.at == at) == visited
  claim every stop in 0..at {
    (earlier + visited).filter(beat => beat.at == stop) == earlier.filter(beat => beat.at == stop)
  }
}
