// A seed is a few words, so that it's easy to tell to a friend.
import unicode
import ./names { beginnings }

const longest_seed = 60

// Tidies what someone typed, so that "Amber  Otter " and "amber otter" are the same map.
pub fn seed_from(typed: Str) -> Text? {
  words = unicode.lower(unicode.trim(typed)).words().list().join(" ")
  seed = unicode.trim(words.first_bytes(longest_seed))
  if seed.is_empty() { none } else { Text(seed) }
}

// A seed such as "amber otter 42". Each `roll` up to some hundreds of thousands gives another.
pub fn seed_for(roll: Size) -> Text {
  words = beginnings.filter(word => not word.has('\''))
  first = words[roll % words.size]
  second = words[roll / words.size % words.size]
  "{first} {second} {roll / words.size / words.size % 100}".lower_ascii()
}

test seed_from {
  "  Amber   OTTER 7 " => "amber otter 7"
  "Étang"              => "étang"
  " \t"                => none
}

// A map is saved under its tidied seed, so any other limit would lose the maps that have long ones.
expect seed_from("abcdefghij".repeat(7)) == "abcdefghij".repeat(6)

test "a seed that has been tidied stays as it is, so a link to it opens the same map" (
  typed: Text,
  roll: u32,
) {
  expect seed_from(seed_for(roll)) == seed_for(roll)
  if seed_from(typed.repeat(9)) is some(seed) { expect seed_from(seed) == seed }
}
