// The game in progress: whose map this is, what has been done on it, and which district is in hand.
import json { Json }
import locale
import router
import storage
import time { Date }
import ./rules/district { District }
import ./rules/journey { Journey }
import ./rules/land { Land }
import ./rules/place { Place }
import ./rules/sheet { Marks }

// Everything that's saved in the browser.
data Atlas { journeys: Map<Text, Journey> = Map() }
Atlas is Json

live atlas = storage.slot("atlas", Atlas {}, on.outside_change: @outside_changes += 1)

// How many times another tab has saved, so that this one can drop what it has built on old marks.
pub var outside_changes = 0

pub live seed = router.query("seed") else "heron"
pub live land = Land(@seed)
pub live journey = @atlas.value.journeys.get(@seed) else Journey(@seed)

// The district that the player is working on, or looking at.
pub var focus = @journey.latest

pub var today = local_day()

// A tab may be left open overnight.
task keep_the_date {
  loop {
    await sleep(1m)
    @today = local_day()
  }
}

pub fn turn_to(place: Place) { @focus = place }

fn local_day() -> Date { locale.local_date(Clock.now()) else time.date(Clock.now()) }

pub fn save_marks(district: District, marks: Marks) {
  @today = local_day()
  (name, day) = (@seed, @today)
  @atlas.change(it => it.journeys.get_or_insert(name, Journey(name)).write(district, marks, day))
}
