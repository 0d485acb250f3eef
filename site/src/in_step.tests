// That the page shows what the rules worked out, at every step of each tale's answer.
import test_tabs { BrowserTab, css, open_tab }
import ./rules/elders { Telling }
import ./rules/scene { Scene }
import ./rules/tales { tales }
import ./rules/things { Item }
import ./testing/pressing { press, presses_for }
import ./testing/reading { card, held_by, narration }
import ./testing/ways { telling_after, walk_after }
import ./words/facts { facts }
import ./words/story

with test_tabs

fn expect_cards(tab: BrowserTab, road: [Scene]) {
  expect tab.count(css(".stop")) == road.size
  for at, scene in road { expect card(tab, at + 1) == facts(scene) }
}

fn expect_choices(tab: BrowserTab, telling: Telling) {
  offered = tab.texts(css(".errands button")) + tab.texts(css(".failure span"))
  allowed = telling.moves().map(move => story.command(move, telling.road[telling.at]))
  expect offered.sorted() == allowed.sorted()
}

fn expect_basket(tab: BrowserTab, basket: [Item]) {
  names = basket.map(item => Text(item.elder?.title else item.thing.noun))
  expect held_by(tab, 3) == if names.is_empty() { ["has an empty basket"] } else { names }
}

test "the buttons, the cards and the basket keep step with a tale from first to last" {
  set_time_limit(120s)
  tale = tales[each(0..7)]
  tab = open_tab("/")
  press(tab, ["Tales", tale.title, "Send Agnes out"])

  for made, labels in presses_for(tale, tale.answer) {
    expect_choices(tab, telling_after(tale, tale.answer[..made]))
    for label in labels {
      tab.click(label)
      expect_cards(tab, telling_after(tale, tale.answer[..made + 1]).road)
    }
  }

  tab.click("Pause")
  var road: List<Scene> = copy telling_after(tale, tale.answer).road
  for beat in walk_after(tale, tale.answer).beats {
    road[beat.at] = beat.scene
    expect narration(tab) == story.tell_beat(beat)
    expect_cards(tab, road)
    expect_basket(tab, beat.basket)
    expect tab.texts(css(".habits [aria-current]"))
      == if beat.event is :acts(act) { [Text(act.habit.words)] } else { [] }
    expect tab.count(css(".failure")) == 0 and not tab.is_visible("Undo")
    tab.click("Next")
  }

  expect tab.is_visible("Happily ever after")
}
