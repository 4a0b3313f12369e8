// Compares taking in a backup with a slow model, on maps that often overlap.
import ../../test_helpers/journeys { atlas_of }
import ../../test_helpers/saves {
  backup_of, damaged_texts, dated, desk_heron, desk_maps, map_text, marked_sheet, save_text,
}
import ../atlas { Atlas }
import ../backup { Backup, backup_text }
import ../sheet { Mark }

// The clearing's neighbors, which can be played in any order.
const neighbors: List<(Int, Int)> = [(0, -1), (1, 0), (0, 1)]

type Day = Int where 1 <= it <= 3
type Neighbor = Int where 0 <= it <= 2

// Two of a district's own cells, and one in its margin.
data Sheet { first: Mark, last: Mark, margin: Mark }

// Joining the two saves can leave a sheet on a district that's finished.
data Plot { finished: Day?, sheet: Sheet? }
data Drawn { began: Day, plots: [Plot; 3], latest: Neighbor }

fn Sheet.text(self) -> Text {
  marks = [(11, @first), (88, @last), (1, @margin)]
  marked_sheet(
    marks.filter(it => it.1 == :shaded).map(it => it.0),
    dotted: marks.filter(it => it.1 == :clear).map(it => it.0),
  )
}

fn Drawn.text(self) -> Text {
  var finished: List<(Int, Int)> = [(0, 0)], days: List<Int> = [@began]
  var sheets = List<((Int, Int), Text)>()
  for i, plot in @plots {
    if plot.finished is some(day) {
      finished.push(neighbors[i])
      days.push(day)
    }

    if plot.sheet is some(sheet) { sheets.push((neighbors[i], sheet.text())) }
  }

  dated(map_text("heron", finished, sheets, latest: neighbors[@latest]), days)
}

// What a player sees of a district.
type Seen = finished(Int) | marked(List<(Int, Mark)>)

fn Plot.seen(self) -> Seen {
  if @finished is some(day) { return :finished(day) }
  sheet = @sheet else return :marked([])
  :marked([(11, sheet.first), (88, sheet.last)].filter(it => it.1 != :blank))
}

fn place_of(neighbor: Int) -> Place { Place { x: neighbors[neighbor].0, y: neighbors[neighbor].1 } }

fn seen_on(journey: Journey, neighbor: Int) -> Seen {
  if journey.finished.get(place_of(neighbor)) is some(date) { return :finished(date.day) }
  sheet = journey.sheet_at(place_of(neighbor))
  :marked([(11, sheet[11]), (88, sheet[88])].filter(it => it.1 != :blank))
}

// What README.md, under Backups, says of one district. It gives none if the sheets clash.
fn kept(mine: Seen, theirs: Seen) -> Seen? {
  match (mine, theirs) {
    (:finished(_), _) => mine
    (_, :finished(_)) => theirs
    (:marked(ours), :marked(others)) if others.all(mark => ours.has(mark)) => mine
    (:marked(ours), :marked(others)) if ours.all(mark => others.has(mark)) => theirs
    else => none
  }
}

test "a map is taken in as the model says, as was foretold, and only once" (
  here: Drawn,
  there: Drawn,
  yields: [Bool; 3],
) {
  set_time_limit(120s)

  stoat = map_text("stoat", sheets: [((0, 0), marked_sheet([11]))])
  var atlas = atlas_of([("heron", here.text()), ("stoat", stoat)])
  before = atlas.journey("heron")
  backup = Backup.read(backup_of([("heron", there.text())]))
  clashes = before.news_in(backup.journeys["heron"], []).clashes
  yielded = clashes.filter(clash => (any i in 0..3 { yields[i] and place_of(i) == clash.place }))
  news = before.news_in(backup.journeys["heron"], yielded)
  changed = atlas.take_in(backup, yielded)
  after = atlas.journey("heron")

  var districts = List<Place>(), sheets = List<Place>(), clashing = List<Place>()
  for i in 0..3 {
    (mine, theirs) = (here.plots[i].seen(), there.plots[i].seen())
    if kept(mine, theirs) is none { clashing.push(place_of(i)) }
    expected = kept(mine, theirs) else if yields[i] { theirs } else { mine }
    expect seen_on(after, i) == expected
    if expected == mine { continue }
    if expected is :finished(_) { districts.push(place_of(i)) } else { sheets.push(place_of(i)) }
  }

  expect (news.districts, news.sheets) == (districts, sheets)
  expect news.clashes.map(clash => clash.place) == clashing
  expect after.finished[Place { x: 0, y: 0 }].day == here.began
  expect json.encode(atlas.journey("stoat")) == stoat
  if districts.is_empty() and sheets.is_empty() {
    expect changed == [] and json.encode(after) == here.text()
  } else {
    expect changed == ["heron"] and after.latest == place_of(there.latest)
  }

  saved = json.encode(atlas)
  expect atlas.take_in(backup, yielded) == [] and atlas.take_in(backup, []) == []
  expect json.encode(atlas) == saved

  // The result can be carried on in its turn.
  var empty = Atlas()
  _ = empty.take_in(Backup.read(backup_text(atlas.journeys)), [])
  expect json.encode(empty) == saved
}

test "a map that isn't here is taken whole, even if its marks were all rubbed out" {
  maps = desk_maps + [("stoat", map_text("stoat", sheets: [((0, 0), marked_sheet([]))]))]
  var atlas = Atlas()
  expect atlas.take_in(Backup.read(backup_of(maps)), []) == ["heron", "otter", "stoat"]
  expect json.encode(atlas) == save_text(maps)
}

fn clearing_with(seed: Text, shaded: [Int]) -> (Text, Text) {
  (seed, map_text(seed, sheets: [((0, 0), marked_sheet(shaded))]))
}

test "choosing the backup's sheet gives up just the sheet that was shown, on just that map" {
  backup = Backup.read(backup_of([clearing_with("heron", [11]), clearing_with("otter", [11])]))
  shown = atlas_of([clearing_with("heron", [12])]).journey("heron")
  yielded = shown.news_in(backup.journeys["heron"], []).clashes
  (shaded, is_given_up): (List<Int>, Bool) = each(([12], true), ([12, 13], false))
  var atlas = atlas_of([clearing_with("heron", shaded), clearing_with("otter", [12])])
  expect atlas.take_in(backup, yielded).join(" ") == if is_given_up { "heron" } else { "" }
}

test "taking in a damaged map ends its warning and no other's, even if there's nothing new" {
  var maps: List<(Text, Text)> = [("heron", "7"), ("otter", "8")]
  if each(false, true) { maps.push(("heron", desk_heron)) }
  var atlas = atlas_of(maps)
  _ = atlas.take_in(Backup.read(backup_of([("heron", desk_heron), ("otter", "null")])), [])
  expect not atlas.warns_of("heron") and atlas.warns_of("otter")
  expect damaged_texts(json.encode(atlas)) == ["7", "8"]
}
