// Districts and maps that are made by the rules themselves. saves.tests has those written by hand.
import json
import time { Date }
import ../rules/atlas { Atlas }
import ../rules/district { District }
import ../rules/journey { Journey }
import ../rules/land { Land }
import ../rules/place { Place }
import ../rules/sheet { no_marks, own_spots }
import ./saves { save_text }

pub fn district_at(x: Int, y: Int) -> District { District(Land("heron"), Place { x, y }) }

// A journey in which these districts were finished, in this order, some days before the test.
pub fn journey_through(places: [(Int, Int)]) -> Journey {
  var journey = Journey("heron"), marks = no_marks
  for (x, y) in places {
    district = district_at(x, y)
    for spot in own_spots {
      marks[spot] = if district.answer[spot] { :shaded } else { :blank }
    }

    journey.write(district, marks, Date.parse("2027-02-20") else panic("it's a date"))
  }

  expect journey.finished.size == places.size
  journey
}

// The maps of a browser that has just this one.
pub fn filed(journey: Journey) -> List<(Text, Text)> { [(journey.seed, json.encode(journey))] }

// The maps of a browser in which just these districts of heron were finished.
pub fn played(places: [(Int, Int)]) -> List<(Text, Text)> { filed(journey_through(places)) }

pub fn atlas_in(save: Str) -> Atlas { Atlas.read(save) else panic("it can be split into maps") }

pub fn atlas_of(maps: [(Text, Text)]) -> Atlas { atlas_in(save_text(maps)) }
