const white_space = "\t\n\u{b}\u{c}\r\u{85}\u{a0}\u{1680}\u{2000}\u{2001}\u{2002}\u{2003}\u{2004}"
  + "\u{2005}\u{2006}\u{2007}\u{2008}\u{2009}\u{200a}\u{2028}\u{2029}\u{202f}\u{205f}\u{3000}"

const spacers = `-–—_.,!?"“”` + white_space

test forgiving_seed_from {
  "Amber-Otter-42"     => "amber otter 42"
  "“Amber_otter, 42!”" => "amber otter 42"
  "Fox’s den."         => "fox's den"
  "‘Tis fox's"         => "'tis fox's"
  "foxs den"           => "foxs den"
  "Étang & co/3"       => "étang & co/3"
  "3.14"               => "3 14"
  "a–b"                => "a b"
  "?!..."              => none
  "- _ —"              => none
  ""                   => none
  "?!...7"             => "7"
  "’"                  => "'"
  "a…b‐c−d„e«f»;:¿¡´"  => "a…b‐c−d„e«f»;:¿¡´"
}

test "what only looks like white space counts as itself, and a link keeps even the real thing" {
  for unseen in ["a\u{200b}b", "a\u{180e}b", "a\u{2060}b", "a\u{feff}b"] {
    expect forgiving_seed_from(unseen) == unseen
  }

  expect seed_from("amber\u{a0}otter\u{3000}42") == "amber\u{a0}otter\u{3000}42"
}

test "the limit on length applies once the punctuation is forgiven" {
  expect forgiving_seed_from("heron{"-".repeat(70)}pond") == "heron pond"
  expect forgiving_seed_from("a".repeat(59) + "-bc") == "a".repeat(59)
  expect forgiving_seed_from("a".repeat(58) + "’s") == "a".repeat(58) + "'s"
}

// Random text seldom has the signs that matter, so it's made from these.
type Piece = text(Text) | spacer(u8) | odd(u8)

// The apostrophes, spaces that are only trimmed at the ends, and letters with awkward lower cases.
const oddities = "‘’' \t\u{a0}\u{feff}ΣİẞÉA"

fn pick(choices: Str, roll: u8) -> Text {
  chars = choices.chars.list()
  "{chars[Int(roll) % chars.size]}"
}

fn text_of(pieces: [Piece]) -> Text {
  pieces
    .map(piece => match piece {
      :text(text) => Text(text)
      :spacer(roll) => pick(spacers, roll)
      :odd(roll) => pick(oddities, roll)
    })
    .join("")
}

test "forgiving matches a slow model, which replaces one sign at a time" (pieces: List<Piece>) {
  var plain = text_of(pieces).replace("‘", "'").replace("’", "'")
  for sign in spacers.chars { plain = plain.replace("{sign}", " ") }
  expect forgiving_seed_from(text_of(pieces)) == seed_from(plain)
}

test "a forgiven seed is the same when it's read from the address, or typed again" (
  pieces: List<Piece>,
) {
  // The padding moves the cut at 60 bytes through the pieces.
  for padding in 0..=60 {
    seed = forgiving_seed_from("a".repeat(padding) + text_of(pieces)) else continue
    expect seed_from(seed) == seed and forgiving_seed_from(seed) == seed
  }
}

test "no character gives a seed that the address would read as another" {
  set_time_limit(180s)

  // No character past these two planes has a case, or is a space.
  for code in 0..0x2_0000 {
    char = Char.of(code) else continue
    seed = forgiving_seed_from("{char}A{char} {char}") else panic("it has a letter")
    expect seed_from(seed) == seed
  }
}

test "adding signs that count as a space, between or round the words, gives the same seed" (
  words: List<(List<Piece>, List<u8>)>,
  opening: List<u8>,
) {
  var plain = "", punctuated = opening.map(roll => pick(spacers + " ", roll)).join("")
  for (word, rolls) in words {
    signs = rolls.map(roll => pick(spacers + " ", roll)).join("")
    plain.add("{text_of(word)} ")
    punctuated.add(text_of(word) + if signs.is_empty() { " " } else { signs })
  }

  expect forgiving_seed_from(punctuated) == forgiving_seed_from(plain.trim())
}

test "a seed from Surprise me can be typed as it is" (roll: u32) {
  expect forgiving_seed_from(seed_for(roll)) == seed_for(roll)
}
