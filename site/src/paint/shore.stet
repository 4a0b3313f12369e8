// Finds the outline of a group of cells, for drawing as a shore.
import ../rules/land { Cell }
import ../rules/place { Side }

// One cell's length of an outline. The group is on its right, so this is the `side` of `cell`,
// going clockwise.
data Edge { cell: Cell, side: Side }

fn turned(side: Side, quarters: Int) -> Side { Side.all[(Int(side) + quarters) % 4] }

fn past(cell: Cell, side: Side) -> Cell { Cell { x: cell.x + side.dx, y: cell.y + side.dy } }

// A corner is named by the cell that's below it and to its right.
fn Edge.end(self) -> Cell {
  match @side {
    :north => past(@cell, :east)
    :east => past(past(@cell, :east), :south)
    :south => past(@cell, :south)
    :west => @cell
  }
}

// Cells that only touch at a corner are joined, which makes straits and islands.
fn Edge.next(self, cells: Set<Cell>) -> Edge {
  ahead = past(@cell, turned(@side, 1))
  across = past(ahead, @side)
  if cells.has(across) { return Edge { cell: across, side: turned(@side, 3) } }
  if cells.has(ahead) {
    Edge { cell: ahead, side: @side }
  } else {
    Edge { cell: @cell, side: turned(@side, 1) }
  }
}

// Each closed outline, as the corners that it passes. Those round holes go counterclockwise.
pub fn outlines(cells: Set<Cell>) -> List<List<Cell>> {
  var loops = List<List<Cell>>(), walked = Set<Edge>()
  for cell in cells {
    for side in Side.all.filter(side => not cells.has(past(cell, side))) {
      var edge = Edge { cell, side }, corners = List<Cell>()
      while not walked.has(edge) {
        walked.add(edge)
        corners.push(edge.end())
        edge = edge.next(cells)
      }

      if not corners.is_empty() { loops.push(corners) }
    }
  }

  loops
}

fn lengths(cells: [(Int, Int)]) -> List<Int> {
  outlines(Set.of(cells.map(((x, y)) => Cell { x, y }))).map(corners => corners.size).sorted()
}

expect lengths([]) == []
expect lengths([(0, 0), (1, 0), (5, 5)]) == [4, 6]
expect lengths([(0, 0), (1, 1)]) == [8]
expect lengths([(1, 0), (0, 1), (2, 1), (1, 2)]) == [4, 12]
