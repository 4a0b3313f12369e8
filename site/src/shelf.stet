// The maps that are saved in the browser. No other file can reach this slot.
import storage
import time { Date }
import ./rules/atlas { Atlas }
import ./rules/district { District }
import ./rules/sheet { Marks }

live slot = storage.slot("atlas", Atlas())

pub live atlas = @slot.value
pub live is_unreadable = @slot.is_unreadable

// The claim in app.stet lets this function save, and can't see into it, so keep it to one call.
pub fn write(seed: Text, district: District, marks: Marks, today: Date) {
  @slot.change(it => it.write(seed, district, marks, today))
}
