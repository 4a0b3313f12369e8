// A seed is a few words, so that it's easy to tell to a friend.
import unicode
import ./names { beginnings }

const longest_seed = 60

// Tidies a seed, so that "Amber  Otter " and "amber otter" are the same map. It has to keep the
// punctuation, since links, saves and backups have maps with seeds such as "amber-otter".
pub fn seed_from(typed: Str) -> Text? {
  words = unicode.lower(unicode.trim(typed)).words().list().join(" ")
  seed = unicode.trim(words.first_bytes(longest_seed))
  if seed.is_empty() { none } else { Text(seed) }
}

// The seed that opens when this is typed into Maps, where "Amber-Otter!" is "amber otter" too.
pub fn forgiving_seed_from(typed: Str) -> Text? { seed_from(forgiven(typed)) }

// Whether typing a map's seed into Maps opens that map. One from a link or an old save may not.
pub fn opens_when_typed(seed: Str) -> Bool { forgiving_seed_from(seed) == seed }

fn forgiven(typed: Str) -> Text {
  claim utf8_chars(result) == utf8_chars(typed).map(plain_code)

  var plain = ""
  for char in typed.chars {
    invariant utf8_chars(plain) + utf8_chars(_rest).map(plain_code)
      == utf8_chars(typed).map(plain_code)

    plain.push_char(counts_as(char))
  }

  plain
}

fn counts_as(char: Char) -> Char {
  match char {
    '-' | '–' | '—' | '_' | '.' | ',' | '!' | '?' | '"' | '“' | '”' => ' '
    '‘' | '’' => '\''
    _ if char.is_space() => ' '
    else => char
  }
}

// What each character should count as, by its code point.
spec fn plain_code(code: Int) -> Int {
  // These are all of Unicode's White_Space.
  if 0x9 <= code <= 0xd
      or 0x2000 <= code <= 0x200a
      or [0x20, 0x85, 0xa0, 0x1680, 0x2028, 0x2029, 0x202f, 0x205f, 0x3000].has(code) {
    return 0x20
  }

  if [0x2d, 0x2013, 0x2014, 0x5f, 0x2e, 0x2c, 0x21, 0x3f, 0x22, 0x201c, 0x201d].has(code) {
    return 0x20
  }

  if code == 0x2018 or code == 0x2019 { 0x27 } else { code }
}

// Swapping a sign for another that counts the same never changes the seed.
pub proof fn signs_are_alike(one: Str, other: Str) {
  require utf8_chars(one).map(plain_code) == utf8_chars(other).map(plain_code)

  claim forgiving_seed_from(one) == forgiving_seed_from(other)

  unicode.utf8_round_trips_text(forgiven(one))
  unicode.utf8_round_trips_text(forgiven(other))
}

// A seed such as "amber otter 42". Each `roll` up to some hundreds of thousands gives another.
pub fn seed_for(roll: Size) -> Text {
  words = beginnings.filter(word => not word.has('\''))
  first = words[roll % words.size]
  second = words[roll / words.size % words.size]
  "{first} {second} {roll / words.size / words.size % 100}".lower_ascii()
}

test seed_from {
  "  Amber   OTTER 7 " => "amber otter 7"
  "Étang"              => "étang"
  " \t"                => none
}

// A map is saved under its tidied seed, so any other limit would lose the maps that have long ones.
expect seed_from("abcdefghij".repeat(7)) == "abcdefghij".repeat(6)

test "a seed that has been tidied stays as it is, so a link to it opens the same map" (
  typed: Text,
  roll: u32,
) {
  expect seed_from(seed_for(roll)) == seed_for(roll)
  if seed_from(typed.repeat(9)) is some(seed) { expect seed_from(seed) == seed }
}
