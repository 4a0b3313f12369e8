// The backup file, whose format README.md gives.
import json { Json }
import time { Date }
import ./journey { Journey }

const format_name = "endless-pencil-puzzle-backup"
const present_version = 1

data Contents { format: Text, version: Int, journeys: Map<Text, Journey> }
Contents is Json { is_saved = true }

pub fn backup_text(journeys: Map<Text, Journey>) -> Text {
  json.encode(Contents { format: format_name, version: present_version, journeys })
}

// When a backup was saved, and how many finished districts each of its maps had.
pub type Receipt { pub readonly day: Date, counts: Map<Text, Int> }
pub Receipt is Json

pub fn Receipt.new(day: Date, journeys: Map<Text, Journey>) -> Receipt {
  Receipt { day, counts: Map.of(journeys.keys(), seed => (seed, journeys[seed].finished.size)) }
}

// A map that has been lost to damage since then mustn't hide what the others have gained.
pub fn Receipt.districts_since(self, journeys: Map<Text, Journey>) -> Int {
  journeys.keys().sum(seed => max(0, journeys[seed].finished.size - (@counts.get(seed) else 0)))
}
