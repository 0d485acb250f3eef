const book: [u8] = embed "book.txt"

test "the judge tells the seven apart" {
  // The Stepping Stone has only 41 pairs, if it makes no difference what's dropped or spent.
  unfit = tales.filter(tale => not (judge(tale, :short) is some(moves) and tale.is_won_by(moves)))
  expect unfit.map(tale => tale.title) == ["The Stepping Stone"]

  // Only these have just one winning pair, and need pocketing.
  expect tales.filter(tale => judge(tale, :long) is not none).map(tale => tale.title)
    == ["My Sister, the Candle", "One Goose Too Many", "The Water of Life"]
}

test "a tale that one failure can win is no puzzle" {
  expect judge(Tale { ..tales[0], habits: [:gathers, :gives, :naps] }, :short) is none
}

// slow/write_book.stet finds all of them.
test "the search finds the book's first tale of each length" {
  lines = book.utf8_lossy().lines().map(line => Text(line))
  expect search(1) == [lines[0], lines[300], lines[600]]
}
