// Guesses whether two projects are the same building. Each contractor has their own name for a job,
// so the words are compared, and not the whole names.
import text_search
import ../share/spelling

// Words that many different projects have in their names.
const common_words: List<Text> = [
  "the", "and", "for", "new", "building", "center", "phase", "project", "addition", "expansion",
  "renovation",
]

fn words(text: Str) -> List<Text> {
  var plain = text_search.fold(spelling.key(text)).replace("'", "").replace("’", "")
  for mark in [".", ",", "-", "/", "(", ")", "#", "&"] { plain = plain.replace(mark, " ") }
  plain.split(' ').list().filter(word => not word.is_empty()).map(word => Text(word))
}

fn telling_words(name: Str) -> List<Text> {
  words(name).filter(word => word.size >= 3 and not common_words.has(word))
}

// The number and the first word, so that "40 Mill Rd" matches "40 Mill Road, Dayton".
fn street_address(location: Str) -> Text? {
  [number, street, ..] = words(location) else return none
  if number.to_int() is none { none } else { "{number} {street}" }
}

pub data Site { name: Text, location: Text }

// It's 0 if they have nothing in common. A shared word counts 1, and a shared address 2. Having
// just the same name counts 1 more, even if none of its words is telling.
pub fn score(a: Site, b: Site) -> Int {
  theirs = telling_words(b.name)
  shared = telling_words(a.name).count(word => theirs.has(word))
  has_same_address =
    street_address(a.location) is some(address) and street_address(b.location) == address
  has_same_name = not a.name.is_blank() and words(a.name) == words(b.name)
  shared + 2 * Int(has_same_address) + Int(has_same_name)
}
