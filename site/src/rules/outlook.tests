type Offset = Int where 0 <= it < 1000
type Width = Int where 189 <= it <= 4000

// The map's buttons lie in the 56 pixels at its top and at its bottom.
test "any map of up to 1,000 districts each way is all in view, and clear of the buttons" (
  corner: (i16, i16),
  offsets: List<(Offset, Offset)>,
  width: Width,
  height: Width,
) {
  frame = Frame { width: F64(width), height: F64(height) }
  places = offsets.map(((x, y)) => Place { x: x + corner.0, y: y + corner.1 })
  outlook = Outlook.over(land_to_show(places, Place { x: 0, y: 0 }), frame)
  for place in places {
    first = Cell { x: place.x * 8, y: place.y * 8 }
    (left, top) = outlook.corner_of(frame, first)
    (right, bottom) = outlook.corner_of(frame, Cell { x: first.x + 8, y: first.y + 8 })
    expect left >= 0.0 and right <= frame.width and top >= 56.0 and bottom <= frame.height - 56.0
  }
}
