// The maps that are saved in the browser. No other file can reach these slots.
import storage
import time { Date }
import ./rules/atlas { Atlas }
import ./rules/district { District }
import ./rules/sheet { Marks }

// This is the one area that outlasts a crash.
live slot = storage.slot("atlas", Atlas(), from_text: Atlas.read, area: :unsent)

// The first release saved here, and a tab that's still running it may save more. It's only read.
live first_slot = storage.slot("atlas", Atlas(), from_text: Atlas.read)

pub live atlas = @slot.value.joined_with(@first_slot.value)
pub live is_unreadable = @slot.is_unreadable or (@slot.found is none and @first_slot.is_unreadable)

// The claim in app.stet lets this function save, and can't see into it, so keep it this short.
pub fn write(seed: Text, district: District, marks: Marks, today: Date) {
  first = copy @first_slot.value
  @slot.change(it => {
    it = it.joined_with(first)
    it.write(seed, district, marks, today)
  })
}
