// The player's part: each elder in turn walks the road, and fails once.
import json { Json }
import ./scene { Folk, Scene, as_items, copies, nothing_undone }
import ./things { Elder, Item, plain, remove_one }

pub type Failure = offend | smash | spend(Item) | drop(Item)
pub type Move = pocket(Item) | walk_on | blunder(Failure)
pub Move is Json

pub type Road = List<Scene> where it.size > 0

// One telling of a tale, up to the moment when the youngest sets out.
pub type Telling {
  pub readonly road: Road,
  // Whose turn it is. It's none once both have failed.
  pub readonly elder: Elder? = some(:agnes),
  pub readonly at: Int = 0,
  pub readonly pack: List<Item>,
  pub readonly brunos_pack: List<Item>,
  // What was still in a pack when its owner was enchanted.
  pub readonly spellbound: List<Item> = [],
}
  // No elder ever gets past the last stop, so the prize is left for the youngest.
  claim 0 <= @at < @road.size

pub fn Telling.new(take road: Road, take agnes: List<Item>, take bruno: List<Item>) -> Telling {
  claim result.road == road and result.elder == some(:agnes) and result.at == 0
  claim result.pack == agnes and result.brunos_pack == bruno and result.spellbound.is_empty()

  Telling { road, pack: agnes, brunos_pack: bruno }
}

// What has to be so for an elder at stop `at` to make each move. None is ever stranded, since
// there's always someone to offend.
pub spec fn is_possible(move: Move, road: Road, at: Int, pack: [Item]) -> Bool {
  here = road.get(at) else return false
  match move {
    :pocket(item) => here.items.has(item) and not item.thing.is_heavy
    :walk_on => at != road.size - 1 and here.is_passable(pack)
    :blunder(:offend) => true
    :blunder(:smash) => here.fixture is not none and not here.is_broken
    :blunder(:spend(item)) =>
      pack.has(item) and here.folk.wish == some(item.thing) and not here.folk.is_angry
    :blunder(:drop(item)) => pack.has(item)
  }
}

// The elders are clever enough to slip past any folk, but the land stops them as it does anyone.
pub fn Telling.allows(self, move: Move) -> Bool {
  claim result == (@elder is not none and is_possible(move, @road, @at, @pack))

  if @elder is none { return false }
  here = @road[@at]
  match move {
    :pocket(item) => here.items.has(item) and item.can_be_lifted()
    :walk_on => @at + 1 < @road.size and here.is_passable(@pack)
    :blunder(:offend) => true
    :blunder(:smash) => here.fixture is not none and not here.is_broken
    :blunder(:spend(item)) => @pack.has(item) and here.folk.asks_for(item.thing)
    :blunder(:drop(item)) => @pack.has(item)
  }
}

// Every move that's allowed now, with each one listed once.
pub fn Telling.moves(self) -> List<Move> {
  claim every move: Move {
    result.count_of(move) == if @allows(move) { 1 } else { 0 }
  }

  var candidates: List<Move> = [:walk_on, :blunder(:offend), :blunder(:smash)]
  for item in @road[@at].items { candidates.push(:pocket(item)) }
  for item in @pack { candidates.push(:blunder(:spend(item))) }
  for item in @pack { candidates.push(:blunder(:drop(item))) }

  prove every move: Move { not @allows(move) or candidates.has(move) }

  var moves = List<Move>()
  for i, move in candidates {
    invariant every other: Move {
      moves.count_of(other) == if @allows(other) and candidates[..i].has(other) { 1 } else { 0 }
    }

    if @allows(move) and not moves.has(move) { moves.push(move) }
  }

  moves
}

// Whether a failure leaves just what the rules say. All that lay on the ground still does, and
// after it comes whatever fell there, and then the elder's enchanted form.
pub spec fn is_aftermath(failure: Failure, elder: Elder, before: Scene, after: Scene) -> Bool {
  form = Item { thing: before.spell, elder }
  match failure {
    :offend => after.items == before.items + [form]
      and after
        == Scene { ..before, items: after.items, folk: Folk { ..before.folk, is_angry: true } }
    :smash => after.items == before.items + as_items(before.inside) + [form]
      and after == Scene { ..before, items: after.items, is_broken: true, inside: none }
    :spend(item) => after.items == before.items + as_items(before.folk.gift) + [form]
      and after.used_up == before.used_up + [item]
      and after.folk == Folk { ..before.folk, wish: none, gift: none }
      and after == Scene { ..before, items: after.items, used_up: after.used_up, folk: after.folk }
    :drop(item) => after.items == before.items + [item, form]
      and after == Scene { ..before, items: after.items }
  }
}

// How many of an item there are at one stop, or in either pack, or enchanted with one.
pub spec fn Telling.copies_at(self, stop: Int, item: Item) -> Int {
  scene = @road.get(stop) else return 0
  copies(item, scene, @pack + @brunos_pack + @spellbound)
}

pub fn Telling.play(edit self, move: Move) {
  require @allows(move)

  // A move touches only the stop where it's made, and undoes nothing that was done there.
  claim @road.size == old @road.size
  claim every i in 0..@road.size { i == old @at or @road[i] == (old @road)[i] }
  claim nothing_undone((old @road)[old @at], @road[old @at])
  claim if move == :walk_on {
    @road == old @road and @pack == old @pack and @at == old @at + 1
  }

  // What's pocketed has left the ground for the pack.
  claim if move is :pocket(item) {
    is_permutation(@road[@at].items + [item], (old @road)[@at].items)
      and @pack == old @pack + [item]
  }

  // Pocketing takes nothing else, and leaves the rest in order, since the newest thing matters.
  claim if move is :pocket(item) {
    before = (old @road)[old @at]
    @at == old @at
      and @road[@at] == Scene { ..before, items: @road[@at].items }
      and (any i, lying in before.items {
        lying == item and @road[@at].items == before.items[..i] + before.items[i + 1..]
      })
  }

  // What's dropped lies there, what's spent is used up, and so on for each kind of failure.
  claim if move is :blunder(failure) and old @elder is some(failed) {
    is_aftermath(failure, failed, (old @road)[old @at], @road[old @at])
  }

  // No move loses a thing, and the only one that's ever made is a failed elder's enchanted form.
  claim every item: Item {
    is_new = move is :blunder(_) and item == Item { thing: @road[old @at].spell, elder: old @elder }
    @copies_at(old @at, item) == (old self).copies_at(old @at, item) + if is_new { 1 } else { 0 }
  }

  // An elder's turn ends with a failure, and in no other way.
  claim (@elder != old @elder) == (move is :blunder(_))

  // Bruno follows Agnes, from the first stop and with only his own pack, and nobody follows him.
  claim if move is :blunder(_) {
    @elder == (if old @elder == some(:agnes) { some(Elder.bruno) } else { none })
      and @at == 0
      and @pack == old @brunos_pack
      and @brunos_pack.is_empty()
  } else {
    @brunos_pack == old @brunos_pack and @spellbound == old @spellbound
  }

  elder = @elder else panic("no move is allowed once both have failed")
  match move {
    :pocket(item) => {
      remove_one(edit @road[@at].items, item)
      @pack.push(item)
    }
    :walk_on => @at += 1
    :blunder(failure) => {
      commit(failure, elder, edit @road[@at], edit @pack)
      @spellbound.extend(@pack)
      @pack = replace(edit @brunos_pack, [])
      @elder = if elder == :agnes { some(:bruno) } else { none }
      @at = 0
    }
  }
}

// Whether an item is anywhere that an elder could have put it.
pub spec fn Telling.holds(self, item: Item) -> Bool {
  @pack.has(item)
    or @spellbound.has(item)
    or (any scene in @road { scene.items.has(item) or scene.used_up.has(item) })
}

// What an elder has been turned into, wherever they've got to since.
pub fn Telling.form_of(self, elder: Elder) -> Item? {
  claim if result is some(form) { form.elder == some(elder) and @holds(form) }
  claim if result is none {
    every item: Item { item.elder != some(elder) or not @holds(item) }
  }

  everything = @road.flat_map(scene => scene.items + scene.used_up) + @pack + @spellbound
  everything.first_where(item => item.elder == some(elder))
}

// Does the deed, and then the scene's spell falls on the one who did it.
fn commit(failure: Failure, elder: Elder, edit scene: Scene, edit pack: List<Item>) {
  proved require if failure is :spend(item) | :drop(item) { pack.has(item) }
  claim nothing_undone(old scene, scene)
  claim scene.items.last() == some(Item { thing: scene.spell, elder })
  claim scene.folk.is_angry == (old scene.folk.is_angry or failure == :offend)
  claim scene.is_broken == (old scene.is_broken or failure == :smash)

  match failure {
    :offend => scene.folk.is_angry = true
    :smash => {
      scene.is_broken = true
      if scene.inside.take() is some(spilled) { scene.items.push(plain(spilled)) }
    }
    :spend(item) => {
      remove_one(edit pack, item)
      if scene.grant_wish(item) is some(gift) { scene.items.push(plain(gift)) }
    }
    :drop(item) => {
      remove_one(edit pack, item)
      scene.items.push(item)
    }
  }

  scene.items.push(Item { thing: scene.spell, elder })
}
