// Points and polygons, and whether two of them touch. Edges are straight in latitude and longitude,
// and the arithmetic is exact, so a point on a boundary is never rounded to one side of it.
import json { Json }
import ./positions { Latitude, Position, degree }

const half_turn = 180 * degree
const full_turn = 360 * degree

pub type Corners = List<Position>
  where it.size >= 3, "must have at least 3 corners",
    not (spans_180th_meridian(it) and spans_prime_meridian(it)),
    "can't reach across both the prime meridian and the 180th"

pub type Area = point(Position) | polygon(Corners)
pub Area is Json

// Whether the two areas have any point in common, including their boundaries.
pub fn Area.touches(self, other: Area) -> Bool {
  outline = @outline(0)
  outlines_touch(outline, other.outline(0))
    or outlines_touch(outline, other.outline(1))
    or outlines_touch(outline, other.outline(-1))
}

// Whether two edges pass through each other, as they do if corners are listed out of order.
pub fn Area.crosses_itself(self) -> Bool {
  boundary = edges(@outline(0))
  boundary.any(edge => boundary.any(other => edge.straddles(other) and other.straddles(edge)))
}

// A place on a flat chart that repeats the world to the east and to the west.
data Point { x: ChartX, y: Latitude }
type ChartX = Int where -2 * full_turn <= it <= 2 * full_turn
type Turns = Int where -1 <= it <= 1

// The area's corners on the chart, moved east by whole turns of the world. A polygon with an edge
// across the 180th meridian carries on past it, so that it stays in one piece.
fn Area.outline(self, turns: Turns) -> List<Point> {
  match self {
    :point(position) => [Point { x: position.east + turns * full_turn, y: position.north }]
    :polygon(corners) => {
      is_split = spans_180th_meridian(corners)
      corners.map(corner => {
        east = if is_split and corner.east < 0 { corner.east + full_turn } else { corner.east }
        Point { x: east + turns * full_turn, y: corner.north }
      })
    }
  }
}

fn spans_180th_meridian(corners: [Position]) -> Bool {
  any_side(corners, (from, to) => (from.east - to.east).abs() > half_turn)
}

fn spans_prime_meridian(corners: [Position]) -> Bool {
  any_side(corners, (from, to) => {
    (from.east < 0) != (to.east < 0) and (from.east - to.east).abs() <= half_turn
  })
}

fn any_side(corners: [Position], matches: fn(Position, Position) -> Bool) -> Bool {
  for at, corner in corners {
    if matches(corner, corners[(at + 1) % corners.size]) { return true }
  }

  false
}

data Edge { from: Point, to: Point }

// A lone point has one edge, of no length, so it needs no case of its own below.
fn edges(outline: [Point]) -> List<Edge> {
  List.filled_by(outline.size, at => Edge {
    from: outline[at],
    to: outline[(at + 1) % outline.size],
  })
}

fn outlines_touch(first: [Point], second: [Point]) -> Bool {
  first_bounds = bounds(first)
  second_bounds = bounds(second)
  if not first_bounds.overlaps(second_bounds) { return false }

  first_edges = edges(first)
  second_edges = edges(second)

  // If the boundaries don't meet, one area is wholly inside the other, or they're apart.
  surrounds(first_edges, second[0])
    or surrounds(second_edges, first[0])
    or first_edges.any(edge => {
      edge.bounds().overlaps(second_bounds) and second_edges.any(other => edge.meets(other))
    })
}

data Bounds { west: Int, east: Int, south: Int, north: Int }

fn bounds(outline: [Point]) -> Bounds {
  var box = Edge { from: outline[0], to: outline[0] }.bounds()
  for point in outline {
    box.west = min(box.west, point.x)
    box.east = max(box.east, point.x)
    box.south = min(box.south, point.y)
    box.north = max(box.north, point.y)
  }

  box
}

fn Edge.bounds(self) -> Bounds {
  Bounds {
    west: min(@from.x, @to.x),
    east: max(@from.x, @to.x),
    south: min(@from.y, @to.y),
    north: max(@from.y, @to.y),
  }
}

fn Bounds.overlaps(self, other: Bounds) -> Bool {
  @west <= other.east and other.west <= @east and @south <= other.north and other.south <= @north
}

// 1 if the point is to the left of the edge's line, -1 if it's to the right, and 0 if it's on it.
fn Edge.side(self, point: Point) -> Int {
  ((@to.x - @from.x) * (point.y - @from.y) - (@to.y - @from.y) * (point.x - @from.x)).sign()
}

fn Edge.straddles(self, other: Edge) -> Bool { other.side(@from) * other.side(@to) < 0 }

// The test of the bounds decides for edges that lie on one line.
fn Edge.meets(self, other: Edge) -> Bool {
  @bounds().overlaps(other.bounds())
    and @side(other.from) * @side(other.to) <= 0
    and other.side(@from) * other.side(@to) <= 0
}

// Whether the boundary winds around a point that isn't on it. Water that it circles twice counts as
// inside, where counting crossings would leave a hole.
fn surrounds(boundary: [Edge], point: Point) -> Bool {
  upward = boundary.count(edge => edge.from.y <= point.y < edge.to.y and edge.side(point) > 0)
  downward = boundary.count(edge => edge.to.y <= point.y < edge.from.y and edge.side(point) < 0)
  upward != downward
}
