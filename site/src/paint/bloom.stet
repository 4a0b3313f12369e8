// The moment when a district is finished. Color spreads over the pencil from the last mark, as
// paint does on wet paper.
import browser
import math { tau }
import ../rules/district { District }
import ../rules/scenery { whim }
import ../rules/sheet { Marks, Spot, cell_at, own_spots }
import ./pen { Pen }
import ./pencil { corner_of }

// `progress` goes from 0 to 1.
pub data Bloom { district: District, marks: Marks, origin: Spot, progress: F64 = 0.0 }

// Far enough, in cells, to soak the opposite corner.
const full_reach = 14.0

// Draws the pencil, and then limits the pen to the part that's wet.
pub fn Bloom.draw_and_clip(self, pen: Pen) {
  pencil.draw_marks(pen, @district.clues, @marks)
  pencil.draw_clues(pen, @district.clues, @marks)
  (origin_x, origin_y) = corner_of(@origin)
  pen.begin_path()
  for spot in own_spots {
    (x, y) = corner_of(spot)
    delay = (x - origin_x).hypot(y - origin_y)
      + 1.5 * whim(@district.land, cell_at(@district.place, spot), 40)
    radius = ((@progress * full_reach - delay) * 0.5).clamp(0.0, 1.0)
    pen.move_to(x + 0.5 + radius, y + 0.5)
    pen.arc(x + 0.5, y + 0.5, radius, 0, tau)
  }

  pen.clip()
}
