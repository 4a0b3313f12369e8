// The maps that are saved in the browser. No other file can reach these slots.
import json { Json }
import storage
import time { Date }
import ./rules/atlas { Atlas }
import ./rules/backup { Backup }
import ./rules/district { District }
import ./rules/journey { Clash }
import ./rules/sheet { Marks }

// This is the one area that outlasts a crash.
live slot =
  storage.slot("atlas", Atlas(), from_text: Atlas.read, area: :unsent, shows_notice: false)

// The first release saved here, and a tab that's still running it may save more. It's only read.
live first_slot = storage.slot("atlas", Atlas(), from_text: Atlas.read)

pub live atlas = @slot.value.joined_with(@first_slot.value)
pub live is_unreadable = @slot.is_unreadable or (@slot.found is none and @first_slot.is_unreadable)

// It's true from a mark that the browser wouldn't save until the next save that succeeds. The slot
// goes on showing such marks, and tries to save them with each later change. Its own `has_failed`
// won't do, since a backup that there's no room for sets that too, and no work is lost with one.
pub var has_unsaved_work = false

// How many times a backup has changed each map. It's saved so that every tab can tell that from a
// mark, and go to where the backup left the map.
data Arrivals is Json { counts: Map<Text, Int> = Map() }

live arrivals = storage.slot("arrivals", Arrivals {}, shows_notice: false)

pub fn times_taken_in(seed: Str) -> Int { @arrivals.value.counts.get(seed) else 0 }

// The claim in app.stet lets the next two functions save, and can't see into them, so keep them
// short.
pub fn write(seed: Text, district: District, marks: Marks, today: Date) {
  first = copy @first_slot.value
  @slot.change(it => {
    it = it.joined_with(first)
    it.write(seed, district, marks, today)
  })

  @has_unsaved_work = @slot.has_failed
}

// Returns false, with nothing taken in, if the result can't be saved.
pub fn take_in(backup: Backup, yielded: [Clash]) -> Bool {
  first = copy @first_slot.value
  (before, changed) = @slot.change(it => {
    was = copy it
    it = it.joined_with(first)
    (was, it.take_in(backup, yielded))
  })

  // A slot holds on to a change that it couldn't save, and then no later mark would fit either.
  is_refused = @slot.has_failed
  if is_refused { @slot.change(it => it = copy before) }

  // Whichever of those two changes was saved, any unsaved marks were saved with it.
  if not @slot.has_failed { @has_unsaved_work = false }
  if is_refused { return false }
  @arrivals.change(it => for seed in changed { it.counts.get_or_insert(seed, 0) += 1 })
  true
}
