// One stop on the road: who is there, what lies about, and what stands in the way.
import ./things { Item, Thing }

// Nobody gets through a place unless the thing that it needs is there, on the ground or in hand.
pub table Place | title: Str   | needs: Thing? {
  meadow        | "Meadow"     | none
  orchard       | "Orchard"    | none
  farm          | "Farm"       | none
  wood          | "Wood"       | none
  cottage       | "Cottage"    | none
  crossroads    | "Crossroads" | none
  river         | "River"      | some(:stone)
  cave          | "Cave"       | some(:candle)
  briars        | "Briars"     | some(:goat)
  gate          | "Gate"       | some(:key)
  cliff         | "Cliff"      | some(:beanstalk)
}

pub type Who = bear | crone | crow | fox | giant | heron | owl | troll | witch | wolf

// A guard bars the way until paid, and for good once angry. A sleeper bars it until angered. A
// coaxer invites travelers off the road, but is too cross to once angry.
pub type Role = bystander | guard | sleeper | coaxer

// Folk hand over their gift when they get their wish.
pub data Folk {
  who: Who,
  role: Role = :bystander,
  wish: Thing? = none,
  gift: Thing? = none,
  is_angry: Bool = false,
}

// The angry ask for nothing, and accept nothing.
pub fn Folk.asks_for(self, thing: Thing) -> Bool { not @is_angry and @wish == some(thing) }

pub fn Folk.is_coaxing(self) -> Bool { @role == :coaxer and not @is_angry }

pub fn Folk.is_asleep(self) -> Bool { @role == :sleeper and not @is_angry }

pub fn Folk.bars_the_way(self) -> Bool {
  // A guard stands aside when paid and not angry, and a sleeper once woken. No others bar the way.
  claim if @role == :guard { result == not (@wish is none and not @is_angry) }
  claim if @role == :sleeper { result == not @is_angry }
  claim if @role is not (:guard | :sleeper) { not result }

  match @role {
    :guard => @is_angry or @wish is not none
    :sleeper => @is_asleep()
    :bystander | :coaxer => false
  }
}

pub type Fixture = bed | bridge | coop | crock | signpost

pub data Scene {
  place: Place,
  // An elder who fails here is turned into this.
  spell: Thing,
  folk: Folk,
  fixture: Fixture? = none,
  // What falls out of the fixture when it's broken.
  inside: Thing? = none,
  is_broken: Bool = false,
  // The oldest comes first.
  items: List<Item> = [],
  // What has been eaten or handed over here.
  used_up: List<Item> = [],
}

pub fn Scene.has_whole(self, fixture: Fixture) -> Bool {
  @fixture == some(fixture) and not @is_broken
}

// Whether the land itself lets a traveler through. Folk are another matter.
pub fn Scene.is_passable(self, carried: [Item]) -> Bool {
  claim result
    == (@place.needs is none
      or (@fixture == some(:bridge) and not @is_broken)
      or (any item in @items + carried { @place.needs == some(item.thing) }))

  needed = @place.needs else return true
  @has_whole(:bridge)
    or @items.any(item => item.thing == needed)
    or carried.any(item => item.thing == needed)
}

// The folk here get their wish. Returns what they give for it.
pub fn Scene.grant_wish(edit self, item: Item) -> Thing? {
  @used_up.push(item)
  @folk.wish = none
  @folk.gift.take()
}

// It's still the same stop, whatever has happened there.
pub spec fn is_same_stop(before: Scene, after: Scene) -> Bool {
  after.place == before.place
    and after.fixture == before.fixture
    and after.spell == before.spell
    and after.folk.who == before.folk.who
    and after.folk.role == before.folk.role
}

// Nothing that was done to a scene has come undone: no grudge is forgotten, nothing is mended,
// nothing that was handed over, spilled or used up has come back, and what nobody can lift still
// lies there.
pub spec fn nothing_undone(before: Scene, after: Scene) -> Bool {
  is_same_stop(before, after)
    and (not before.folk.is_angry or after.folk.is_angry)
    and (not before.is_broken or after.is_broken)
    and (after.folk.wish is none or after.folk.wish == before.folk.wish)
    and (after.folk.gift is none or after.folk.gift == before.folk.gift)
    and (after.inside is none or after.inside == before.inside)
    and before.used_up.size <= after.used_up.size
    and after.used_up[..before.used_up.size] == before.used_up
    and (every item in before.items { not item.thing.is_heavy or after.items.has(item) })
}

// How many of an item there are at a stop, wherever they're kept, counting what's carried there.
pub spec fn copies(item: Item, scene: Scene, carried: [Item]) -> Int {
  scene.items.count_of(item)
    + scene.used_up.count_of(item)
    + carried.count_of(item)
    + as_items(scene.folk.gift).count_of(item)
    + as_items(scene.inside).count_of(item)
}

// A gift, or what's shut in a fixture, as a list of one item or none.
pub spec fn as_items(kept: Thing?) -> [Item] {
  if kept is some(thing) { [Item { thing }] } else { [] }
}
