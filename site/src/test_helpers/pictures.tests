// Lets tests write a sheet as a picture. Its rows begin at the sheet's top left corner, which is in
// the margin, and it can stop short. # is shaded, o is clear and . is blank.
import ../rules/sheet { Marks, Shading, no_marks, sheet_size, sheet_width }

pub fn marks_of(picture: Str) -> Marks {
  var marks = no_marks
  for row, line in picture.words().list() {
    for column, letter in line.bytes {
      marks[row * sheet_width + column] = match letter {
        '#' => :shaded
        'o' => :clear
        else => :blank
      }
    }
  }

  marks
}

pub fn shading_of(picture: Str) -> Shading {
  var shading = [false; sheet_size]
  for spot, mark in marks_of(picture) { shading[spot] = mark == :shaded }
  shading
}
