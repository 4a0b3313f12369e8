// What districts are called.
import ./land { Grade, Land, cell_in }
import ./place { Place, clearing }
import ./scenery

pub const beginnings = (
  "Alder Amber Ash Badger Barley Bell Birch Bramble Candle Clover Copper Crow Curlew Dawn Elder "
    + "Ember Fallow Fern Finch Fox Gorse Hare Hazel Heather Heron Holly Honey Ivy Juniper Kestrel "
    + "Lantern Lark Linnet Mallow Marten Miller's Moss Nettle Otter Owl Pedlar's Plover Quill Raven "
    + "Rowan Rush Sedge Shepherd's Silver Sorrel Sparrow Tansy Teal Thistle Thorn Tinker's Willow "
    + "Wren Yarrow"
).words().list()

table endings(grade: Grade, is_wet: Bool) -> Str {
  :gentle    | true  => "Mere Pools Water Fen Ford Marsh Shallows Reach"
  :gentle    | false => "Fields Acres Lea Meadow Farm Green Furrows Common"
  :moderate  | _     => "Wood Copse Grove Hollow Thicket Glade Chase Spinney"
  :difficult | _     => "Crags Fell Tor Ridge Pike Heights Scar Pass"
}

pub fn name_of(land: Land, place: Place) -> Text {
  if place == clearing { return "The Clearing" }

  // Stepping through the list keeps districts that are near each other from sharing a name.
  first = (land.chance(:name, 0, 0) + place.x * 7 + place.y * 23).floor_mod(beginnings.size)
  choices = endings(land.grade(place), scenery.is_wet(land, cell_in(place, 4, 4))).words().list()
  "{beginnings[first]} {choices[land.chance(:name, place.x, place.y) % choices.size]}"
}

test "no district shares its name with one that's close by" (seed: Text, x: i16, y: i16) {
  names = Place { x, y }.surroundings(2).map(place => name_of(Land(seed), place))
  expect Set.of(names).size == 25
}
