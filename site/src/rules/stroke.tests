import ../test_helpers/pictures { marks_of }

fn after_drag(tool: Tool, picture: Str, from: Spot, to: Spot) -> Marks {
  place = Place { x: -2, y: 3 }
  var stroke = Stroke(tool, marks_of(picture), place, from)
  stroke.extend_to(cell_at(place, to))
  stroke.applied_to(marks_of(picture))
}

test "a drag leaves other marks alone, and stops at the border" {
  expect after_drag(:shade, "..... ..o..", 14, 10) == marks_of("..... .#o##")
  expect after_drag(:dot, "..... ..#..", 11, 14) == marks_of("..... .o#oo")
  expect after_drag(:shade, "..... oo#o.", 13, 10) == marks_of("..... o.#..")
}

test "a slanting drag leaves no gaps" {
  expect after_drag(:shade, "", 11, 33) == marks_of(".... .#.. ..#. ...#")
}

test "a drag can go between any two spots" (from: Spot, to: Spot) {
  expect (after_drag(:shade, "", from, to)[to] == :shaded) == is_own(to)
}
