// Takes a save's text apart, so that each of its maps can be judged by itself.
import json { Json, RawJson }
import ./journey { Journey }

// What's stored for one map, and the seed that it's filed under.
pub data FiledMap { seed: Text, text: Text }

// Gives none if the map is damaged.
pub fn FiledMap.journey(self) -> Journey? {
  journey = try json.try_decode<Journey>(@text)
  if journey.is_sound_for(@seed) { journey } else { none }
}

// A map that was made by playing is never called damaged. A new map is earned, and stays so when
// it's written in, or joins or takes in another that is.
pub proof fn played_map_is_sound(journey: Journey) {
  require journey.is_earned() and journey.finished.size <= 1_000_000

  claim journey.is_sound_for(journey.seed)
  claim FiledMap { seed: journey.seed, text: json.encode(journey) }.journey() == journey
}

// A map that was left out. It `is_replaced` once its seed has been marked, or taken in from a
// backup.
pub data DamagedMap { seed: Text, text: Text, is_replaced: Bool = false }
pub DamagedMap is Json

pub fn FiledMap.as_damaged(self) -> DamagedMap { DamagedMap { seed: @seed, text: @text } }

// An Atlas's fields, unread.
data Parts is Json { journeys: RawJson, damaged: RawJson? }

// Gives a save's maps, and those that it had already set aside.
pub fn split(text: Str) -> (List<FiledMap>, List<DamagedMap>)? {
  parts = try json.try_decode<Parts>(text)
  maps = maps_in(parts.journeys) catch json.Error(_) { return none }
  set_aside = parts.damaged?.text() else "[]"

  // Damage to that list mustn't cost a map either, so it's then kept whole, under no seed.
  (
    maps,
    json.try_decode<List<DamagedMap>>(set_aside) else [DamagedMap { seed: "", text: set_aside }],
  )
}

// This doesn't look inside a map, and lets a seed be repeated.
pub fn maps_in(journeys: RawJson) -> List<FiledMap> {
  options = json.Options { max_depth: 1, keep_deeper_raw: true, allow_duplicates: true }
  document = json.parse_with(journeys.text(), options)
  var maps = List<FiledMap>()
  for member in document.root().entries() {
    maps.push(FiledMap { seed: member.name, text: member.value.raw().text() })
  }

  maps
}
