// What the storyteller calls things.
import ../rules/scene { Fixture, Who }
import ../rules/things { Item, Thing }

pub table folk_name(who: Who) -> Str {
  :bear  => "the bear"
  :crone => "the old woman"
  :crow  => "the crow"
  :fox   => "the fox"
  :giant => "the giant"
  :heron => "the heron"
  :owl   => "the owl"
  :troll => "the troll"
  :witch => "the witch"
  :wolf  => "the wolf"
}

pub table fixture_name(fixture: Fixture) -> Str {
  :bed      => "the bed"
  :bridge   => "the bridge"
  :coop     => "the coop"
  :crock    => "the crock"
  :signpost => "the signpost"
}

pub fn a(thing: Thing) -> Text { "a {thing.noun}" }

pub fn an_item(item: Item) -> Text {
  if item.elder is none { a(item.thing) } else { the_item(item) }
}

pub fn the_item(item: Item) -> Text {
  if item.elder is some(elder) {
    "{elder.title} the {item.thing.noun}"
  } else {
    "the {item.thing.noun}"
  }
}

// Gives "a", "a and b" or "a, b and c".
pub fn listed(names: [Text]) -> Text {
  if names.size <= 1 { return names.join("") }
  "{names[..names.size - 1].join(", ")} and {names[names.size - 1]}"
}

// Every sentence here begins with a plain letter.
pub fn capital(words: Str) -> Text { "{words[..1].upper_ascii()}{words[1..]}" }

expect listed([]) == "" and listed(["a"]) == "a" and listed(["a", "b", "c"]) == "a, b and c"
expect an_item(Item { thing: :goose, elder: :agnes }) == "Agnes the goose"
expect capital(folk_name(:crone)) == "The old woman"
