// A seed is a few words, so that it's easy to tell to a friend.
import unicode
import ./names { beginnings }

const longest_seed = 60

// Tidies a seed, so that "Amber  Otter " and "amber otter" are the same map. It has to keep the
// punctuation, since links, saves and backups have maps with seeds such as "amber-otter".
pub fn seed_from(typed: Str) -> Text? {
  words = unicode.lower(unicode.trim(typed)).words().list().join(" ")
  seed = unicode.trim(words.first_bytes(longest_seed))
  if seed.is_empty() { none } else { Text(seed) }
}

// The seed that opens when this is typed into Maps, where "Amber-Otter!" is "amber otter" too.
pub fn forgiving_seed_from(typed: Str) -> Text? { seed_from(forgiven(typed)) }

fn forgiven(typed: Str) -> Text {
  var plain = ""
  for char in typed.chars { plain.push_char(counts_as(char)) }
  plain
}

fn counts_as(char: Char) -> Char {
  match char {
    '-' | '–' | '—' | '_' | '.' | ',' | '!' | '?' | '"' | '“' | '”' => ' '
    '‘' | '’' => '\''
    else => char
  }
}

// A seed such as "amber otter 42". Each `roll` up to some hundreds of thousands gives another.
pub fn seed_for(roll: Size) -> Text {
  words = beginnings.filter(word => not word.has('\''))
  first = words[roll % words.size]
  second = words[roll / words.size % words.size]
  "{first} {second} {roll / words.size / words.size % 100}".lower_ascii()
}

test seed_from {
  "  Amber   OTTER 7 " => "amber otter 7"
  "Étang"              => "étang"
  " \t"                => none
}

// A map is saved under its tidied seed, so any other limit would lose the maps that have long ones.
expect seed_from("abcdefghij".repeat(7)) == "abcdefghij".repeat(6)

test "a seed that has been tidied stays as it is, so a link to it opens the same map" (
  typed: Text,
  roll: u32,
) {
  expect seed_from(seed_for(roll)) == seed_for(roll)
  if seed_from(typed.repeat(9)) is some(seed) { expect seed_from(seed) == seed }
}
