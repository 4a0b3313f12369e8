import test_tabs { BrowserTab, TestColor, css, wait }
import time
import ./rules/sheet { Mark, Spot, mark_for, no_marks, own_spots }
import ./rules/solver { next_step, solve }
import ./test_helpers/canvas { click_cell, click_neighbor, color_in, mark_at, marks_at, point_at }
import ./test_helpers/game_tab { open_game }
import ./test_helpers/hint_words { changes_heard, clue_heard }
import ./test_helpers/journeys { district_at, filed, journey_through, played }

with test_tabs

test "a hint finds a wrong mark, and rubs out only that one" {
  tab = open_game()
  click_cell(tab, 11)
  click_cell(tab, 12)
  tab.click("Hint")
  expect tab.texts(css(".note")) == ["The mark that's ringed in red is wrong."]
  tab.click("Rub out")
  expect marks_at(tab, [11, 12]) == [:blank, :shaded]
  tab.click("Undo")
  expect mark_at(tab, 11) == :shaded and tab.is_visible("Hint")
}

test "a hint marks nothing until it's taken, and goes when the player makes a mark" {
  tab = open_game()
  tab.click("Hint")
  expect tab.is_visible("0 of 64 marked") and tab.has_text(css(".note"), "The orange")
  click_cell(tab, 12)
  expect tab.is_visible("1 of 64 marked") and not tab.has_text(css(".note"), "The orange")
}

test "a clue that can't be met turns red" {
  tab = open_game()
  zero =
    district_at(0, 0).clues.first_where(clue => clue.count == 0) else panic("the clearing has a 0")
  click_cell(tab, zero.at)
  expect tab.has_text(css(".note"), "A red clue")
  color = color_in(tab, zero.at, 0.345, 0.5)
  expect color.r > 200 and color.g < 100
}

test "a new district says how to begin for as long as it has no marks" {
  tab = open_game(played([(0, 0)]))
  tab.click(css(".choices button", showing: "Raven Farm"))
  wait(1s)
  words = "Begin with the clues that reach across a finished border. "
    + "A question mark counts too, but it could be shaded or clear."
  expect tab.texts(css(".note")) == [words]
  click_cell(tab, 11)
  expect tab.is_visible("1 of 64 marked") and not tab.has_text(css(".panel"), "Begin with")
  tab.click("Undo")
  expect tab.texts(css(".note")) == [words]
}

// Several clues count the same cells of an unfinished neighbor. On this sheet each of them could be
// met by itself, though not all at once.
test "a full sheet that's wrong, though no clue is red, says so, and a hint finds the mistakes" {
  set_time_limit(120s)

  district = district_at(0, -1)
  var journey = journey_through([(0, 0)]), marks = no_marks
  for spot in own_spots {
    marks[spot] = mark_for(district.answer[spot] != [21, 32].has(spot))
  }

  journey.write(district, marks, time.date(Clock.now()))
  tab = open_game(filed(journey))
  expect tab.is_visible("64 of 64 marked")
  expect tab.texts(css(".note"))
    == ["Every cell is marked, but something is wrong. A hint will find it."]
  tab.click("Hint")
  expect tab.texts(css(".note")) == ["The 2 marks that are ringed in red are wrong."]
  tab.click("Rub out")
  expect marks_at(tab, [21, 32]) == [:blank, :blank] and tab.is_visible("62 of 64 marked")
  expect not tab.has_text(css(".note"), "something is wrong")
  for spot in [21, 32] {
    if district.answer[spot] { click_cell(tab, spot) }
  }

  expect tab.is_visible("Finished on Mar 1, 2027.")
}

test "hints alone finish a difficult district, and some of them compare two clues" {
  set_time_limit(120s)

  tab = open_game(played([(0, 0)]))
  click_neighbor(tab, 0.0, -1.0)
  var comparisons = 0
  while tab.count(css(".advice")) == 1 {
    tab.click("Hint")
    if tab.has_text(css(".note"), "purple") { comparisons += 1 }
    tab.click("Fill in")
  }

  expect tab.texts(css(".note")) == ["Finished on Mar 1, 2027."] and comparisons >= 5
}

test "the clue that a comparison calls orange is drawn in orange, and the other in purple" {
  set_time_limit(120s)

  district = district_at(0, -1)
  var journey = journey_through([(0, 0)])
  marks = solve(district.clues, journey.marks_on(district), 0).marks
  journey.write(district, marks, time.date(Clock.now()))
  step = next_step(district.clues, marks) else panic("there's a step")
  :compared(first, second) = step.reason else panic("it has to compare")
  tab = open_game(filed(journey))
  tab.click("Hint")
  expect tab.has_text(
    css(".note"),
    "The orange {district.clue_at(first)?.count else -1} at row {first / 10}, column {first % 10} needs",
  )
  expect color_in(tab, first, 0.345, 0.5) == TestColor { r: 0xd9, g: 0x6f, b: 0x0a, a: 255 }
  expect color_in(tab, second, 0.345, 0.5) == TestColor { r: 0x8a, g: 0x4f, b: 0xc7, a: 255 }
}

test "a hint outlines the clue that it names, and a clue fades once its cells are marked" {
  set_time_limit(120s)

  tab = open_game()
  zero =
    district_at(0, 0).clues.first_where(clue => clue.count == 0) else panic("the clearing has a 0")
  while not tab.has_text(css(".note"), "is a 0") {
    if tab.is_visible("Fill in") { tab.click("Fill in") }
    tab.click("Hint")
  }

  expect color_in(tab, zero.at, 0.345, 0.5) == TestColor { r: 0xd9, g: 0x6f, b: 0x0a, a: 255 }
  tab.click("Fill in")
  faded = color_in(tab, zero.at, 0.345, 0.5)
  expect faded.g > faded.b and marks_at(tab, zero.cells).all(mark => mark == :clear)
}

// What only a screen reader is told. It's announced, since it's in the same status as the words.
fn told_aloud(tab: BrowserTab) -> List<Text> { tab.texts(css(".advice [role=status] .sr-only")) }

test "a hint says where its clue is, and tells a screen reader which cells it would shade" {
  tab = open_game()
  tab.click("Hint")
  expect tab.texts(css(".note"))
    == ["The orange 4 at row 5, column 2 has just 4 cells that could be shaded."]
  expect told_aloud(tab) == [
    "Taking this hint would shade row 5 column 2, row 5 column 3, row 6 column 2 and row 6 column 3.",
  ]
  tab.click("Fill in")
  expect marks_at(tab, [52, 53, 62, 63]).all(mark => mark == :shaded) and told_aloud(tab) == []
}

test "a screen reader is told which wrong marks a hint would rub out" {
  tab = open_game()
  for spot in [11, 12, 13] { click_cell(tab, spot) }
  tab.click("Hint")
  expect tab.texts(css(".note")) == ["The 2 marks that are ringed in red are wrong."]
  expect told_aloud(tab) == ["Taking this hint would rub out row 1 column 1 and row 1 column 3."]
}

test "a comparison says where both clues are, and on a phone its words cover nothing" {
  set_time_limit(120s)

  tab = open_game(played([(0, 0)]))
  click_neighbor(tab, 1.0, 0.0)
  tab.resize(390, 800)
  wait(1s)
  board = tab.bounding_box(css("#board"))
  for label in ["Hint", "Fill in", "Hint", "Fill in", "Hint"] { tab.click(label) }
  expect tab.has_text(css(".note"), "The orange 8 at row 5, column 2 needs")
  expect tab.has_text(css(".note"), "the purple 5 at row 5, column 1 needs")
  expect told_aloud(tab) == [
    "Taking this hint would shade row 4 column 3, row 5 column 3, row 6 column 1, row 6 column 2 and row 6 column 3.",
  ]
  expect tab.bounding_box(css("#board")) == board
  for box in tab.bounding_boxes(css(".note, .advice button")) {
    expect box.y >= board.y + board.height and box.y + box.height <= 800.0
    expect box.x >= 0.0 and box.x + box.width <= 390.0
  }

  tab.click("Fill in")
  expect marks_at(tab, [43, 53, 61, 62, 63]).all(mark => mark == :shaded)
}

// The clue here has this much red in its color, and the cursor gives it the same row and column.
fn expect_clue(tab: BrowserTab, at: Spot, red: Int) {
  point_at(tab, at)
  expect color_in(tab, at, 0.345, 0.5).r == red
  expect tab.has_text(css(".reading"), "Row {at / 10}, column {at % 10}:")
}

test "all through a district, hints name the clues that they color and the cells that they change" {
  set_time_limit(240s)

  tab = open_game(played([(0, 0)]))
  click_neighbor(tab, 0.0, -1.0)
  district = district_at(0, -1)
  var marks = no_marks, comparisons = 0, made = Set<Mark>()
  for spot in [18, 45, 46, 81, 88] {
    click_cell(tab, spot)
    marks[spot] = :shaded
  }

  loop {
    tab.click("Hint")
    note = tab.texts(css(".note"))[0]
    (orange, purple) = (clue_heard(note, "orange"), clue_heard(note, "purple"))
    if orange is some(at) {
      // The purple clue's shape tints whatever is inside it.
      is_tinted = purple is some(other) and district.clue_at(other)?.cells.has(at) == true
      expect_clue(tab, at, red: if is_tinted { 0xd0 } else { 0xd9 })
    }

    if purple is some(at) {
      comparisons += 1
      expect_clue(tab, at, red: 0x8a)
    }

    heard = changes_heard(told_aloud(tab).join(" "))
    expect not heard.is_empty()
    for (spot, mark) in heard {
      marks[spot] = mark
      made.add(mark)
    }

    tab.click(css(".advice button"))
    if not tab.is_visible("Hint") { break }
    expect heard.all(((spot, mark)) => mark_at(tab, spot) == mark)
    expect tab.is_visible("{marks.count(mark => mark != :blank)} of 64 marked")
  }

  expect comparisons >= 5 and made.size == 3
  expect own_spots.all(spot => (marks[spot] == :shaded) == district.answer[spot])
}
