// What each cell turns into, once its district is finished. Shaded cells become the large features,
// so the answer can still be seen in the landscape.
import ./land { Cell, Land, lowland_limit, woodland_limit }

pub type Feature = water | crops | trees | peak
pub type Ornament = grass | flowers | sheep | cottage | windmill | stones | tent

// The height, roughened so that one kind of country doesn't meet the next along a straight line.
pub fn altitude(land: Land, cell: Cell) -> Int {
  land.height(cell) + (land.smooth(:grain, cell, 4) - 50) / 7
}

// From 0, for spring, to 100, for autumn. It changes over a few districts.
pub fn season(land: Land, cell: Cell) -> Int { land.smooth(:season, cell, 19) }

pub fn is_wet(land: Land, cell: Cell) -> Bool { land.smooth(:rain, cell, 11) >= 36 }

// What stands in this cell, if it's shaded.
pub fn feature(land: Land, cell: Cell) -> Feature? {
  claim (result is not none) == land.is_shaded(cell)

  if not land.is_shaded(cell) { return none }
  height = altitude(land, cell)
  if height >= woodland_limit { return :peak }
  if height >= lowland_limit { return :trees }
  if is_wet(land, cell) { :water } else { :crops }
}

// What stands in this cell, if it's clear.
pub fn ornament(land: Land, cell: Cell) -> Ornament {
  // The journey begins at a camp, in the first clear cell along the middle of the clearing.
  if cell.y == 4 and 2 <= cell.x < 8 and every x in 2..cell.x { land.is_shaded(Cell { x, y: 4 }) } {
    return :tent
  }

  ornament_for(altitude(land, cell), land.chance(:detail, cell.x, cell.y) % 100)
}

table ornament_for(height: Int, roll: Int) -> Ornament {
  ..=41 | 0       => :windmill
  ..=65 | 1..=4   => :cottage
  ..=72 | 5..=10  => :sheep
  ..=61 | 11..=35 => :flowers
  62..  | 11..=40 => :stones
  _     | _       => :grass
}

// One of many numbers from 0 to 1 that belong to a cell, for varying how it's drawn.
pub fn whim(land: Land, cell: Cell, which: Int) -> F64 {
  F64(land.chance(:detail, cell.x, cell.y * 64 + which + 1) % 1000) / 1000.0
}
