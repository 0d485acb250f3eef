// Everything that the youngest ever does. A habit is shown one scene and the basket, and nothing
// else: not the road ahead, nor what the elders meant by it all.
import ./scene { Folk, Scene, as_items, copies, nothing_undone }
import ./things { Item, plain }

// These are the very words that the page displays.
pub table Habit | words: Str {
  gathers       | "Picks up anything lying about that isn’t too heavy."
  swaps         | "Swaps what’s in the basket for the newest thing lying about that isn’t too heavy."
  nibbles       | "Eats any food that’s lying about."
  gives         | "Gives folk what they ask for, if it’s in the basket."
  listens       | "Listens to angry folk, and is given what they have."
  trusts        | "Goes off with anyone who asks nicely."
  naps          | "Falls asleep in any bed."
  believes      | "Follows every signpost."
}

pub data Act {
  habit: Habit,
  // What went into the basket.
  gained: List<Item> = [],
  // What was put down, handed over or eaten.
  lost: List<Item> = [],
}

// Whether the youngest goes no further after this.
pub fn Act.is_fatal(self) -> Bool {
  claim result
    == (@habit is :trusts | :naps | :believes
      or (@habit == :nibbles and (any item in @lost { item.thing == :apple })))

  match @habit {
    :trusts | :naps | :believes => true
    :nibbles => @lost.any(item => item.thing == :apple)
    :gathers | :swaps | :gives | :listens => false
  }
}

// What has to be present for each habit to come into play.
pub spec fn is_prompted(habit: Habit, scene: Scene, basket: [Item]) -> Bool {
  match habit {
    :gathers | :swaps => any item in scene.items { not item.thing.is_heavy }
    :nibbles => any item in scene.items { item.thing.is_food }
    :gives =>
      not scene.folk.is_angry and (any item in basket { scene.folk.wish == some(item.thing) })
    :listens => scene.folk.is_angry and scene.folk.gift is not none
    :trusts => scene.folk.role == :coaxer and not scene.folk.is_angry
    :naps => scene.fixture == some(:bed) and not scene.is_broken
    :believes => scene.fixture == some(:signpost) and not scene.is_broken
  }
}

// Whether an act does what its habit's words say, and nothing more. It turns `before` into `after`,
// and what was `held` into `basket`.
pub spec fn is_as_displayed(
  act: Act,
  before: Scene,
  held: [Item],
  after: Scene,
  basket: [Item],
) -> Bool {
  match act.habit {
    :gathers => act.gained == before.items.filter(item => not item.thing.is_heavy)
      and act.lost.is_empty()
      and basket == held + act.gained
      and after.items == before.items.filter(item => item.thing.is_heavy)
      and after == Scene { ..before, items: after.items }
    :swaps => (any i, newest in before.items {
      not newest.thing.is_heavy
        and (every later in i + 1..before.items.size { before.items[later].thing.is_heavy })
        and act.gained == [newest]
        and after.items == before.items[..i] + before.items[i + 1..] + held
    })
      and act.lost == held
      and basket == act.gained
      and after == Scene { ..before, items: after.items }
    :nibbles => act.lost == before.items.filter(item => item.thing.is_food)
      and act.gained.is_empty()
      and basket == held
      and after.items == before.items.filter(item => not item.thing.is_food)
      and after.used_up == before.used_up + act.lost
      and after == Scene { ..before, items: after.items, used_up: after.used_up }
    :gives => (any i, given in held {
      before.folk.wish == some(given.thing)
        and (every earlier in 0..i { held[earlier].thing != given.thing })
        and act.lost == [given]
        and basket == held[..i] + held[i + 1..] + act.gained
    })
      and act.gained == as_items(before.folk.gift)
      and after.used_up == before.used_up + act.lost
      and after.folk == Folk { ..before.folk, wish: none, gift: none }
      and after == Scene { ..before, folk: after.folk, used_up: after.used_up }
    :listens => act.gained == as_items(before.folk.gift)
      and act.lost.is_empty()
      and basket == held + act.gained
      and after == Scene { ..before, folk: Folk { ..before.folk, gift: none } }
    :trusts | :naps | :believes =>
      act.gained.is_empty() and act.lost.is_empty() and basket == held and after == before
  }
}

// Follows one habit, if the scene gives it the chance.
pub fn follow(habit: Habit, edit scene: Scene, edit basket: List<Item>) -> Act? {
  claim (result is not none) == is_prompted(habit, old scene, old basket)
  claim if result is some(act) {
    act.habit == habit and is_as_displayed(act, old scene, old basket, scene, basket)
  } else {
    scene == old scene and basket == old basket
  }

  claim nothing_undone(old scene, scene)

  // No habit makes a thing or loses one. What leaves the ground is in the basket, or used up.
  claim every item: Item {
    copies(item, scene, basket) == copies(item, old scene, old basket)
  }

  match habit {
    :gathers => gather(edit scene, edit basket)
    :swaps => swap(edit scene, edit basket)
    :nibbles => nibble(edit scene)
    :gives => give(edit scene, edit basket)
    :listens => listen(edit scene, edit basket)
    :trusts => if scene.folk.is_coaxing() { Act { habit } } else { none }
    :naps => if scene.has_whole(:bed) { Act { habit } } else { none }
    :believes => if scene.has_whole(:signpost) { Act { habit } } else { none }
  }
}

fn gather(edit scene: Scene, edit basket: List<Item>) -> Act? {
  found = scene.items.filter(item => item.can_be_lifted())
  if found.is_empty() { return none }
  scene.items.retain(item => not item.can_be_lifted())
  basket.extend(found)
  Act { habit: :gathers, gained: found }
}

fn swap(edit scene: Scene, edit basket: List<Item>) -> Act? {
  newest = scene.items.remove(try scene.items.find_last_where(item => item.can_be_lifted()))
  put_down = replace(edit basket, [newest])
  scene.items.extend(put_down)
  Act { habit: :swaps, gained: [newest], lost: put_down }
}

fn nibble(edit scene: Scene) -> Act? {
  food = scene.items.filter(item => item.thing.is_food)
  if food.is_empty() { return none }
  scene.items.retain(item => not item.thing.is_food)
  scene.used_up.extend(food)
  Act { habit: :nibbles, lost: food }
}

// If two things in the basket would do, the one that went in first is given.
fn give(edit scene: Scene, edit basket: List<Item>) -> Act? {
  given = basket.remove(try basket.find_where(item => scene.folk.asks_for(item.thing)))
  var act = Act { habit: :gives, lost: [given] }
  if scene.grant_wish(given) is some(gift) { act.gained.push(plain(gift)) }
  basket.extend(act.gained)
  act
}

// The angry stay angry, but part with their gift to spite the elders.
fn listen(edit scene: Scene, edit basket: List<Item>) -> Act? {
  if not scene.folk.is_angry { return none }
  gift = plain(try scene.folk.gift.take())
  basket.push(gift)
  Act { habit: :listens, gained: [gift] }
}
