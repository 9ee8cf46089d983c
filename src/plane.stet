// What it means for two shapes on a flat chart to touch. Only claims use this, and none of it is
// built into the program. A shape is a ring of corners, and a point is a ring of one.
part proofs/segments, proofs/rings

pub spec data Spot { x: Int, y: Int }

// Any place on the chart, even one between whole units: it's at `spot` divided by `zoom`.
pub spec data Place { zoom: Int, spot: Spot }

pub spec fn share_a_place(first: [Spot], second: [Spot]) -> Bool {
  opaque
  any place: Place { both_cover(first, second, place) }
}

spec fn both_cover(first: [Spot], second: [Spot], place: Place) -> Bool {
  place.zoom >= 1
    and covers(magnified(first, place.zoom), place.spot)
    and covers(magnified(second, place.zoom), place.spot)
}

spec fn magnified(ring: [Spot], zoom: Int) -> [Spot] {
  opaque

  claim result.size == ring.size

  ring.map(spot => spot.times(zoom))
}

spec fn Spot.times(self, zoom: Int) -> Spot { Spot { x: @x * zoom, y: @y * zoom } }

// A ring covers what it winds round, and its boundary.
spec fn covers(ring: [Spot], spot: Spot) -> Bool {
  winding(ring, spot) != 0
    or any at in 0..ring.size { is_on(corner(ring, at), corner(ring, at + 1), spot) }
}

// After the last corner comes the first.
pub spec fn corner(ring: [Spot], at: Int) -> Spot {
  if 0 <= at < ring.size { ring[at] } else { ring.first() else Spot { x: 0, y: 0 } }
}

// How many times the ring goes counterclockwise round the spot.
pub spec fn winding(ring: [Spot], spot: Spot) -> Int {
  opaque
  range_list(0, ring.size).sum(at => passing(corner(ring, at), corner(ring, at + 1), spot))
}

// 1 if the segment a-b passes east of p going north, -1 if it does so going south, and otherwise 0.
pub spec fn passing(a: Spot, b: Spot, p: Spot) -> Int {
  if a.y <= p.y < b.y and side(a, b, p) > 0 {
    1
  } else if b.y <= p.y < a.y and side(a, b, p) < 0 {
    -1
  } else {
    0
  }
}

// Whether p is on the segment a-b.
spec fn is_on(a: Spot, b: Spot, p: Spot) -> Bool {
  side(a, b, p) == 0 and is_between(a.x, b.x, p.x) and is_between(a.y, b.y, p.y)
}

spec fn is_between(a: Int, b: Int, n: Int) -> Bool { a <= n <= b or b <= n <= a }

// Positive if p is to the left of the line from a to b, negative to its right, and 0 on it.
pub spec fn side(a: Spot, b: Spot, p: Spot) -> Int {
  opaque
  (b.x - a.x) * (p.y - a.y) - (b.y - a.y) * (p.x - a.x)
}
