// The game in progress: whose map this is, what has been done on it, and which district is in hand.
import locale
import router
import storage
import time { Date }
import ./rules/district { District }
import ./rules/land { Land }
import ./rules/place { Place }
import ./rules/seed { seed_for, seed_from }
import ./rules/sheet { Marks }
import ./shelf

// The map that was last played, which is the one to show if the address doesn't name another.
// No work is lost with it, so failing to save it needs no notice.
live last_seed = storage.slot("seed", Text(""), shows_notice: false)

// This is read just once, so that playing in another tab doesn't swap this tab's map.
var home_seed = seed_from(@last_seed.value) else random_seed()

task remember_first_seed {
  if @last_seed.value.is_empty() { remember_seed(@seed) }
}

pub live seed = seed_from(router.query("seed") else "") else @home_seed
pub live land = Land(@seed)
pub live journey = shelf.atlas.journey(@seed)

// The seed of each other map that has been written on, and how many districts it has.
pub live other_maps = shelf.atlas.journeys.values()
  .filter(it => it.seed != @seed)
  .map(it => (it.seed, it.finished.size))

pub fn random_seed() -> Text { seed_for(Random.below(1_000_000)) }

pub fn address_of(name: Str) -> Href { "?seed={name}" }

fn remember_seed(name: Str) { @last_seed.set(name) }

pub fn open_map(name: Str) {
  remember_seed(name)
  router.push(address_of(name))
}

// The district that the player is working on, or looking at.
pub var focus = @journey.latest

pub var today = local_day()

// A tab may be left open overnight.
task keep_the_date {
  loop {
    await sleep(1m)
    @today = local_day()
  }
}

pub fn turn_to(place: Place) { @focus = place }

pub fn local_day() -> Date { locale.local_date(Clock.now()) else time.date(Clock.now()) }

pub fn save_marks(district: District, marks: Marks) {
  @today = local_day()
  remember_seed(@seed)
  shelf.write(@seed, district, marks, @today)
}
