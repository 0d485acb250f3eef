// The things that can lie on the road or be carried along it.
import json { Json }

pub table Thing | noun: Str          | is_food: Bool | is_heavy: Bool {
  loaf          | "loaf"             | true          | false
  cheese        | "cheese"           | true          | false
  honey         | "honeypot"         | true          | false
  apple         | "poisoned apple"   | true          | false
  gingerbread   | "gingerbread doll" | true          | false
  coin          | "coin"             | false         | false
  key           | "key"              | false         | false
  candle        | "candle"           | false         | false
  ball          | "golden ball"      | false         | false
  goose         | "goose"            | false         | false
  goat          | "goat"             | false         | false
  frog          | "frog"             | false         | false
  stone         | "stone"            | false         | true
  beanstalk     | "beanstalk"        | false         | true
}

// The page's rules name these two as all that can't be pocketed.
claim every thing: Thing { thing.is_heavy == (thing is :stone | :beanstalk) }

pub table Elder | title: Str {
  agnes         | "Agnes"
  bruno         | "Bruno"
}

// An enchanted elder is an item like any other, and can be carried, given away or eaten.
pub data Item { thing: Thing, elder: Elder? = none }
pub Item is Json

pub fn plain(thing: Thing) -> Item { Item { thing } }

pub fn Item.can_be_lifted(self) -> Bool { not @thing.is_heavy }

// Takes out one such item, and leaves any others that are just like it.
pub fn remove_one(edit items: List<Item>, item: Item) {
  proved require items.has(item)
  claim is_permutation(items + [item], old items)

  _ = items.remove(items.find(item) else panic("the item was required to be there"))
}

test "only one of two equal items is removed" {
  var items: List<Item> = [plain(:coin), plain(:key), plain(:coin)]
  remove_one(edit items, plain(:coin))
  expect items == [plain(:key), plain(:coin)]
}
