// The landscape's colors, which blend with the height and the season.
import ../rules/land { Cell, Land }
import ../rules/scenery { altitude, season }

pub data Color { red: Int, green: Int, blue: Int }

pub fn hex(rgb: Int) -> Color {
  Color { red: rgb >> 16, green: (rgb >> 8) & 0xff, blue: rgb & 0xff }
}

pub fn Color.css(self) -> Text { "rgb({@red} {@green} {@blue})" }

pub fn Color.toward(self, other: Color, percent: Int) -> Color {
  share = percent.clamp(0, 100)
  Color {
    red: @red + (other.red - @red) * share / 100,
    green: @green + (other.green - @green) * share / 100,
    blue: @blue + (other.blue - @blue) * share / 100,
  }
}

pub fn Color.lit(self, percent: Int) -> Text { @toward(hex(0xfffbe0), percent).css() }
pub fn Color.shadowed(self, percent: Int) -> Text { @toward(hex(0x1d2f45), percent).css() }

// The color at `value`, along a ramp whose stops are in order.
fn ramp(stops: [(Int, Int)], value: Int) -> Color {
  var color = hex(stops[0].1)
  for i in 1..stops.size {
    (from, to) = (stops[i - 1].0, stops[i].0)
    color = color.toward(hex(stops[i].1), (value - from) * 100 / (to - from))
  }

  color
}

pub fn ground(land: Land, cell: Cell) -> Color {
  height = altitude(land, cell)
  green =
    ramp([(15, 0xc2dd8e), (48, 0xa6cd79), (62, 0xb4c283), (72, 0xcbc6a3), (88, 0xeceeea)], height)
  if height > 72 { return green }
  green.toward(hex(0xe0ca7d), min(season(land, cell) - 52, (72 - height) * 3))
}

// `shift` moves one tree a little ahead of the season, or behind it.
pub fn foliage(land: Land, cell: Cell, shift: Int) -> Color {
  stops = [
    (20, 0xf0b3c4), (23, 0x7db356), (45, 0x4a934f), (60, 0x6c9c43), (68, 0xe0a838), (85, 0xcf6236),
  ]
  ramp(stops, season(land, cell) + shift)
}

pub fn crop(land: Land, cell: Cell) -> Color {
  ramp([(30, 0xa58fd0), (31, 0xe9c75a), (66, 0xe3b048), (67, 0xd9785a)], season(land, cell))
}

pub fn rock(land: Land, cell: Cell) -> Color {
  ramp([(30, 0x9aa3b8), (55, 0xa8a39f), (80, 0xc4957a)], season(land, cell))
}
