// Prints site/src/fireside/book.txt, by running the whole search again.
import /site/src/fireside/search { search }
import /site/src/rules/numbers { per_length }

fn main() {
  for line in search(per_length) { Console.print(line) }
}
