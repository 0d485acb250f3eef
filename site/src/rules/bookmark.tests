import ../testing/performances { after, onward_from, retrying, two_insults }
import ./tales { tales }

const stone_dropped =
  `{"moves":["walk_on",{"blunder":{"drop":{"thing":"key"}}}],"phase":"choosing"}`

test "a bookmark holds the moves and the phase" {
  performance = after(tales[1], tales[1].answer[..2])
  expect to_text(performance) == stone_dropped
  expect from_text(tales[1], stone_dropped) == some(performance)
}

test "every point in every way to play comes back from its text" {
  tale = tales[each(0, 3)]
  expect onward_from(Performance(tale)).all(it => from_text(tale, to_text(it)) == some(it))
}

test "a remembered turn comes back too, at every point" {
  retried = retrying(tales[0], two_insults)
  expect to_text(retried)
    == `{"moves":[],"phase":"choosing","remembered":[{"blunder":"offend"},{"blunder":"offend"}]}`
  expect onward_from(retried).all(it => from_text(tales[0], to_text(it)) == some(it))
}

test "a text that's damaged, or breaks a rule, is dropped whole" {
  text = each(
    "",
    "null",
    `{}`,
    `{"moves":["walk_on"]}`,
    `{"phase":"choosing"}`,
    stone_dropped.first_bytes(40),
    stone_dropped.replace("key", "spoon"),
    stone_dropped.replace("key", "cheese"),
    stone_dropped.replace(`"key"`, `"key","elder":"bruno"`),
    stone_dropped.replace(`"walk_on"`, `"walk_on","walk_on"`),
    stone_dropped.replace("choosing", "prologue"),
    stone_dropped.replace("choosing", "curtain"),
    stone_dropped.replace(`"choosing"`, `{"watching":0}`),
    stone_dropped.replace(`"phase"`, `"remembered":7,"phase"`),
    stone_dropped.replace(`"phase"`, `"remembered":[{"blunder":"offend"}],"phase"`),
    "[".repeat(100_000),
  )

  expect from_text(tales[1], text) is none
}

test "one tale's bookmark is held to another's rules" {
  expect from_text(tales[0], stone_dropped) is none
}
