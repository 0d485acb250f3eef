import test_tabs { BrowserTab, css, open_tab, wait }
import ../testing/pressing { press, watch_pip }
import ../testing/reading { drawn, narration }
import ../testing/tellings { prepare_the_wolf }

with test_tabs

fn turn(tab: BrowserTab) -> Text { tab.attribute(css(".tree"), "style") else "" }

test "the tree turns a third of the way round for each stop" {
  tab = open_tab("/")
  tab.click("Send Agnes out")
  wait(2s)
  expect tab.count(css(".side")) == 1 and tab.count(css(".side.look-meadow")) == 1
  tab.click("Walk on")
  wait(500ms)
  expect tab.count(css(".side.look-meadow")) == 1 and tab.count(css(".side.look-wood")) == 1
  wait(1s)
  expect tab.count(css(".side")) == 1 and turn(tab).contains("rotateY(-120")
}

test "as the tree turns, the side that faces the audience is painted in front" {
  tab = open_tab("/")
  tab.click("Send Agnes out")
  wait(2s)
  tab.click("Walk on")
  for look in ["meadow", "wood"] {
    wait(350ms)
    expect drawn(tab, ".side") == 2 and drawn(tab, ".nearer") == 1
    expect drawn(tab, ".nearer.look-{look}") == 1
  }
}

test "looking ahead moves nobody, and the next move turns the tree back" {
  tab = open_tab("/")
  press(tab, ["Send Agnes out", "Look at the River"])
  wait(2s)
  expect tab.count(css(".side.look-river")) == 1 and tab.is_visible("Agnes at the meadow")
  tab.click("Drop the cheese")
  wait(2s)
  expect tab.count(css(".side.look-meadow")) == 1
}

test "the tree turns from home to the prize, and no further" {
  tab = open_tab("/")
  expect tab.is_disabled("Turn the tree back")
  for _ in 0..4 { tab.click("Turn the tree on") }
  wait(3s)
  expect tab.is_disabled("Turn the tree on") and tab.count(css(".side.look-prize")) == 1
}

test "the stage shows what each failure leaves behind" {
  tab = open_tab("/")
  tab.click("Send Agnes out")
  wait(2s)
  expect drawn(tab, "[data-traveler=Agnes]") == 1 and drawn(tab, "[data-item]") == 0
  expect drawn(tab, "[data-fixture='whole crock']") == 1
    and drawn(tab, "[data-folk='calm crow']") == 1
  press(tab, ["Knock over the crock", "Send Bruno out", "Mock the crow’s singing"])
  expect drawn(tab, "[data-fixture='broken crock']") == 1
    and drawn(tab, "[data-folk='angry crow']") == 1
  expect drawn(tab, "[data-item=loaf]") == 1 and drawn(tab, "[data-item=goose]") == 2
  expect tab.texts(css(".enchanted text")) == ["Agnes", "Bruno"]
}

test "home empties as the three set out, and they all meet at the prize" {
  tab = open_tab("/")
  expect drawn(tab, "[data-sibling]") == 3
  prepare_the_wolf(tab)
  for _ in 0..3 { tab.click("Turn the tree back") }
  wait(3s)
  expect drawn(tab, "[data-sibling]") == 1 and drawn(tab, "[data-sibling=Pip]") == 1
  watch_pip(tab)
  wait(3s)
  expect drawn(tab, ".look-prize [data-sibling]") == 3 and drawn(tab, "[data-traveler]") == 0
  expect drawn(tab, ".confetti") == 1
  tab.click("Tell it again")
  expect drawn(tab, ".confetti") == 0
}

test "the coin is seen going from the road to Pip, and then to the troll" {
  tab = open_tab("/")
  prepare_the_wolf(tab)
  press(tab, ["Send Pip out", "Pause", "Next", "Next", "Next", "Next", "Next", "Next"])
  expect narration(tab) == "Pip picked up a coin and Bruno the goat."
  expect drawn(tab, ".off-the-ground svg") == 2
  tab.click("Next")
  expect drawn(tab, ".to-folk svg") == 1 and drawn(tab, ".from-folk svg") == 0
}

test "a bubble shows the wish on the left, and the gift on the right" {
  tab = open_tab("/")
  press(tab, ["Tales", "The Stepping Stone", "Look at the River"])
  wait(3s)
  expect drawn(tab, "[data-folk] [transform^='translate(-32'] [data-thing=loaf]") == 1
  expect drawn(tab, "[data-folk] [transform^='translate(32'] [data-thing=coin]") == 1
}

test "the cave is lit only for the elder who brings a candle into it" {
  tab = open_tab("/")
  press(tab, ["Tales", "A Fair Exchange", "Send Agnes out", "Look at the Cave"])
  wait(3s)
  expect drawn(tab, "[data-obstacle=shut]") == 1
  press(tab, ["Walk on", "Walk on"])
  wait(3s)
  expect drawn(tab, "[data-obstacle=open]") == 1
  press(tab, ["Call the bear a moth-eaten rug", "Send Bruno out", "Walk on", "Walk on"])
  wait(3s)
  expect drawn(tab, "[data-obstacle=shut]") == 1
  expect tab.is_visible("Bruno can’t go on without a candle.") and not tab.is_visible("Walk on")
}
