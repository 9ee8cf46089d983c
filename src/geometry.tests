import random

fn position(east: Int, north: Int) -> Position {
  Position { north: north * degree, east: east * degree }
}

fn point(east: Int, north: Int) -> Area { :point(position(east, north)) }

fn polygon(corners: [(Int, Int)]) -> Area {
  :polygon(corners.map(((east, north)) => position(east, north)))
}

fn box(west: Int, south: Int, east: Int, north: Int) -> Area {
  polygon([(west, south), (east, south), (east, north), (west, north)])
}

test "a point touches a polygon inside it, on an edge and at a corner" {
  triangle = polygon([(0, 0), (4, 0), (0, 4)])
  expect triangle.touches(each(point(1, 1), point(2, 2), point(4, 0), point(0, 3)))
  expect not triangle.touches(each(point(3, 2), point(5, 0), point(-1, 0), point(-1, 4)))
  expect not triangle.touches(:point(Position { north: 2 * degree, east: 2 * degree + 1 }))
}

test "polygons touch if they cross, nest, or share only an edge or a corner" {
  other = each(box(2, -1, 3, 7), box(2, 2, 3, 3), box(6, 1, 8, 2), box(6, 6, 8, 8))
  expect box(0, 0, 6, 6).touches(other) and other.touches(box(0, 0, 6, 6))
}

test "the water inside a bay isn't part of the polygon around it" {
  shore = polygon([(0, 0), (9, 0), (9, 9), (7, 9), (7, 2), (2, 2), (2, 9), (0, 9)])
  expect not shore.touches(each(point(4, 4), point(4, 9), box(3, 3, 6, 10)))
}

test "the middle of a star is inside it" {
  expect polygon([(0, 10), (6, -8), (-9, 3), (9, 3), (-6, -8)]).touches(point(0, 0))
}

test "a polygon across the 180th meridian takes the short way round" {
  pacific = box(170, 0, -170, 5)
  inside = each(point(175, 1), point(-175, 1), point(-180, 1), box(-172, 1, -160, 2))
  expect pacific.touches(inside) and inside.touches(pacific)
  expect not pacific.touches(each(point(104, 1), point(-169, 1)))
}

test "a polygon that has too few corners, or circles the world, is refused" {
  expect Corners.of([position(0, 0), position(1, 1)]) is none
  expect Corners.of([position(-10, 0), position(100, 0), position(-170, 5)]) is none
}

test "corners that are out of order make a polygon cross itself" {
  expect polygon([(0, 0), (4, 0), (0, 4), (4, 4)]).crosses_itself()
  expect not polygon([(0, 0), (2, 0), (4, 0), (4, 4), (0, 4), (0, 0)]).crosses_itself()
}

// A model that shares no method with the code. It solves for where two edges meet, and finds what's
// inside by adding up angles. On a grid this small, floats tell all the cases apart.
type GridLine = Int where -2 <= it <= 3
type GridSpot = (GridLine, GridLine)
type Ring = List<GridSpot> where 1 <= it.size <= 6 and it.size != 2

fn ring_sides(ring: [GridSpot]) -> List<(GridSpot, GridSpot)> {
  List.filled_by(ring.size, at => (ring[at], ring[(at + 1) % ring.size]))
}

fn distance(a: GridSpot, b: GridSpot) -> F64 { F64((a.0 - b.0).pow(2) + (a.1 - b.1).pow(2)).sqrt() }

fn lies_between(spot: GridSpot, a: GridSpot, b: GridSpot) -> Bool {
  distance(a, spot) + distance(spot, b) - distance(a, b) < 1e-9
}

fn model_crosses(a: GridSpot, b: GridSpot, c: GridSpot, d: GridSpot) -> Bool {
  determinant = (b.0 - a.0) * (d.1 - c.1) - (b.1 - a.1) * (d.0 - c.0)
  if determinant == 0 { return false }
  along_first = F64((c.0 - a.0) * (d.1 - c.1) - (c.1 - a.1) * (d.0 - c.0)) / F64(determinant)
  along_second = F64((c.0 - a.0) * (b.1 - a.1) - (c.1 - a.1) * (b.0 - a.0)) / F64(determinant)
  0.0 < along_first < 1.0 and 0.0 < along_second < 1.0
}

fn model_covers(ring: [GridSpot], spot: GridSpot) -> Bool {
  var swept = 0.0
  for (a, b) in ring_sides(ring) {
    if lies_between(spot, a, b) { return true }
    (ax, ay, bx, by) = (a.0 - spot.0, a.1 - spot.1, b.0 - spot.0, b.1 - spot.1)
    swept += F64(ax * by - ay * bx).atan2(F64(ax * bx + ay * by))
  }

  swept.abs() > 1.0
}

fn model_touches(first: [GridSpot], second: [GridSpot]) -> Bool {
  first.any(spot => model_covers(second, spot))
    or second.any(spot => model_covers(first, spot))
    or ring_sides(first).any(((a, b)) => {
      ring_sides(second).any(((c, d)) => model_crosses(a, b, c, d))
    })
}

// Lays the grid on the globe with its middle at this longitude.
fn ring_area(ring: [GridSpot], middle: Int) -> Area {
  corners = ring.map(((x, y)) => position((middle + x + 180) % 360 - 180, y))
  if corners.size == 1 { :point(corners[0]) } else { :polygon(corners) }
}

test "touching agrees with a model, anywhere on the globe" (first: Ring, second: Ring) {
  for middle in [0, 104, 180] {
    expect ring_area(first, middle).touches(ring_area(second, middle))
      == model_touches(first, second)
  }
}

test "touching agrees with the model for many small shapes" {
  var rng = random.new(1)
  for _ in 0..5000 {
    [first, second] = List.filled_by(2, _ => {
      size = [1, 3, 3, 4, 5][rng.below(5)]
      List.filled_by(size, _ => (GridLine(rng.below(6) - 2), GridLine(rng.below(6) - 2)))
    }) else panic("there are two")

    expect ring_area(first, 104).touches(ring_area(second, 104)) == model_touches(first, second)
  }
}
