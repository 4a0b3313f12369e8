// Where districts are. The clearing is at (0, 0), x grows to the east and y grows to the south.
import json { Json }

pub data Place { x: Int, y: Int }
pub Place is Json

pub const clearing = Place { x: 0, y: 0 }

pub table Side | dx: Int | dy: Int {
  north        | 0       | -1
  east         | 1       | 0
  south        | 0       | 1
  west         | -1      | 0
}

pub fn Place.beside(self, side: Side) -> Place { Place { x: @x + side.dx, y: @y + side.dy } }

// How many borders have to be crossed to get from one district to the other.
pub fn Place.steps_to(self, other: Place) -> Int { (@x - other.x).abs() + (@y - other.y).abs() }

// To play this far out takes a million finished districts, which is more than a browser can save.
pub const farthest = 1_000_000

pub fn Place.is_in_range(self) -> Bool {
  -farthest <= @x <= farthest and -farthest <= @y <= farthest
}

// Whether crossing this side leads toward the clearing.
pub fn Place.is_homeward(self, side: Side) -> Bool {
  claim result == (@beside(side).steps_to(clearing) < @steps_to(clearing))

  match side {
    :north => @y > 0
    :east => @x < 0
    :south => @y < 0
    :west => @x > 0
  }
}

// This district, and all that are up to `reach` away from it across or down.
pub fn Place.surroundings(self, reach: Int) -> List<Place> {
  var places = List<Place>()
  for y in @y - reach..=@y + reach {
    for x in @x - reach..=@x + reach { places.push(Place { x, y }) }
  }

  places
}

// A rectangle of districts, from its northwest corner to its southeast one.
pub data Bounds { first: Place, last: Place }

// The smallest that holds all of these places. If there are none, it's just the clearing.
pub fn Bounds.of(places: [Place]) -> Bounds {
  (xs, ys) = (places.map(place => place.x), places.map(place => place.y))
  Bounds {
    first: Place { x: xs.min() else 0, y: ys.min() else 0 },
    last: Place { x: xs.max() else 0, y: ys.max() else 0 },
  }
}

pub fn Bounds.columns(self) -> Int { @last.x - @first.x + 1 }
pub fn Bounds.rows(self) -> Int { @last.y - @first.y + 1 }

// The way here from the clearing, such as "2 north, 1 west".
pub fn Place.directions(self) -> Text {
  var legs = List<Text>()
  if @y != 0 {
    legs.push("{@y.abs()} {if @y < 0 { "north" } else { "south" }}")
  }

  if @x != 0 {
    legs.push("{@x.abs()} {if @x < 0 { "west" } else { "east" }}")
  }

  legs.join(", ")
}

expect Place { x: -1, y: -2 }.directions() == "2 north, 1 west"
expect Place { x: 3, y: 0 }.directions() == "3 east"
expect clearing.surroundings(1).size == 9

expect Bounds.of([Place { x: 2, y: -1 }, Place { x: -3, y: 4 }])
  == Bounds { first: Place { x: -3, y: -1 }, last: Place { x: 2, y: 4 } }
