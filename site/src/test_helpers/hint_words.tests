// Reads a hint's words back, as someone would who has nothing else to go on.
import ../rules/sheet { Mark, Spot }

fn number_in(word: Str) -> Int { word.first_bytes(1).to_int() else panic("it's a number") }

// Each cell that's named, in order, with the mark that the last verb would leave there.
pub fn changes_heard(sentence: Str) -> List<(Spot, Mark)> {
  words = sentence.words().list()
  var heard = List<(Spot, Mark)>(), mark: Mark? = none
  for i, word in words {
    match word {
      "shade" => mark = :shaded
      "dot" => mark = :clear
      "rub" => mark = :blank
      "row" => heard.push((spot_named(words[i..]), mark else panic("a verb comes first")))
      else => {}
    }
  }

  heard
}

// Where the clue of this color is said to be.
pub fn clue_heard(sentence: Str, color: Str) -> Spot? {
  words = sentence.words().list()
  from = try words.find(color)
  spot_named(words[from + try words[from..].find("row")..])
}

fn spot_named(words: [Str]) -> Spot {
  ["row", row, "column", column, ..] = words else panic("a row is followed by its column")
  number_in(row) * 10 + number_in(column)
}
