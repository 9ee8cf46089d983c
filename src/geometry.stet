// Points and polygons, and whether two of them touch. Edges are straight in latitude and longitude,
// and the arithmetic is exact, so a point on a boundary is never rounded to one side of it.
part boundaries, crossings, proofs/outlines

import json { Json }
import ./plane { Spot, share_a_place }
import ./positions { Latitude, Position, degree }

const half_turn = 180 * degree
const full_turn = 360 * degree

pub type Corners = List<Position>
  where it.size >= 3, "must have at least 3 corners",
    not (spans_180th_meridian(it) and spans_prime_meridian(it)),
    "can't reach across both the prime meridian and the 180th"

pub type Area = point(Position) | polygon(Corners)
pub Area is Json

// Whether the two areas have any point in common, including their boundaries.
pub fn Area.touches(self, other: Area) -> Bool {
  // The other area may be drawn any number of turns of the world to the east or the west.
  claim result == any turns: Int {
    share_a_place(ring(@outline(0)), moved(ring(other.outline(0)), turns))
  }

  claim never panics

  outline = @outline(0)
  proof {
    prove every turns in -1..=1 {
      ring(other.outline(turns)) == moved(ring(other.outline(0)), turns)
    }

    prove every turns: Int {
      -1 <= turns <= 1 or not share_a_place(ring(outline), moved(ring(other.outline(0)), turns))
    } by {
      plane.apart_if_boxes_are(
        ring(outline),
        moved(ring(other.outline(0)), turns),
        chart_box(0),
        chart_box(turns),
      )
    }
  }

  outlines_touch(outline, other.outline(0))
    or outlines_touch(outline, other.outline(1))
    or outlines_touch(outline, other.outline(-1))
}

// A place on a flat chart that repeats the world to the east and to the west.
data Point { x: ChartX, y: Latitude }
type ChartX = Int where -2 * full_turn <= it <= 2 * full_turn
type Turns = Int where -1 <= it <= 1

spec fn Point.spot(self) -> Spot { Spot { x: @x, y: @y } }

spec fn ring(outline: [Point]) -> [Spot] { outline.map(point => point.spot()) }

spec fn moved(spots: [Spot], turns: Int) -> [Spot] {
  spots.map(spot => Spot { ..spot, x: spot.x + turns * full_turn })
}

spec fn Area.corners(self) -> [Position] {
  match self {
    :point(position) => [position]
    :polygon(corners) => corners
  }
}

// The area's corners on the chart, moved east by whole turns of the world. A polygon with an edge
// across the 180th meridian carries on past it, so that it stays in one piece.
fn Area.outline(self, turns: Turns) -> List<Point> {
  // Each corner is at its own latitude and longitude, and each edge takes the short way round.
  claim result.size == @corners().size
  claim every at, point in result {
    point.y == @corners()[at].north and (point.x - @corners()[at].east) % full_turn == 0
  }

  claim every at, point in result {
    (point.x - result[(at + 1) % result.size].x).abs() <= half_turn
  }

  claim every point in result { chart_box(turns).has(point.spot()) }

  match self {
    :point(position) => [Point { x: position.east + turns * full_turn, y: position.north }]
    :polygon(corners) => {
      is_split = spans_180th_meridian(corners)
      corners.map(corner => {
        east = if is_split and corner.east < 0 { corner.east + full_turn } else { corner.east }
        Point { x: east + turns * full_turn, y: corner.north }
      })
    }
  }
}

fn spans_180th_meridian(corners: [Position]) -> Bool {
  any_edge(corners, (from, to) => (from.east - to.east).abs() > half_turn)
}

fn spans_prime_meridian(corners: [Position]) -> Bool {
  any_edge(corners, (from, to) => {
    (from.east < 0) != (to.east < 0) and (from.east - to.east).abs() <= half_turn
  })
}

fn any_edge(corners: [Position], matches: fn(Position, Position) -> Bool) -> Bool {
  for at, corner in corners {
    if matches(corner, corners[(at + 1) % corners.size]) { return true }
  }

  false
}

data Edge { from: Point, to: Point }

// A lone point has one edge, of no length, so it needs no case of its own below.
fn edges(outline: [Point]) -> List<Edge> {
  claim are_edges_of(result, ring(outline))

  List.filled_by(outline.size, at => Edge {
    from: outline[at],
    to: outline[(at + 1) % outline.size],
  })
}

fn outlines_touch(first: [Point], second: [Point]) -> Bool {
  claim result == share_a_place(ring(first), ring(second))

  first_bounds = bounds(first)
  second_bounds = bounds(second)
  proof plane.apart_if_boxes_are(ring(first), ring(second), first_bounds.box(), second_bounds.box())
  if not first_bounds.overlaps(second_bounds) { return false }

  first_edges = edges(first)
  second_edges = edges(second)
  proof {
    plane.apart_or_sharing(ring(first), ring(second))
    winds_as(first_edges, ring(first), second[0])
    winds_as(second_edges, ring(second), first[0])
    prove every i, edge in first_edges {
      every j, other in second_edges {
        plane.edges_meet(ring(first), ring(second), i, j)
          == (edge.bounds().overlaps(second_bounds) and edge.meets(other))
      }
    }
  }

  // If the boundaries don't meet, one area is wholly inside the other, or they're apart.
  surrounds(first_edges, second[0])
    or surrounds(second_edges, first[0])
    or first_edges.any(edge => {
      edge.bounds().overlaps(second_bounds) and second_edges.any(other => edge.meets(other))
    })
}

data Bounds { west: Int, east: Int, south: Int, north: Int }

fn bounds(outline: [Point]) -> Bounds {
  claim outline.size > 0 and every point in outline { result.box().has(point.spot()) }

  var box = Edge { from: outline[0], to: outline[0] }.bounds()
  for point in outline {
    box.west = min(box.west, point.x)
    box.east = max(box.east, point.x)
    box.south = min(box.south, point.y)
    box.north = max(box.north, point.y)
  }

  box
}

fn Edge.bounds(self) -> Bounds {
  Bounds {
    west: min(@from.x, @to.x),
    east: max(@from.x, @to.x),
    south: min(@from.y, @to.y),
    north: max(@from.y, @to.y),
  }
}

fn Bounds.overlaps(self, other: Bounds) -> Bool {
  @west <= other.east and other.west <= @east and @south <= other.north and other.south <= @north
}

// 1 if the point is to the left of the edge's line, -1 if it's to the right, and 0 if it's on it.
fn Edge.side(self, point: Point) -> Int {
  claim result == plane.side(@from.spot(), @to.spot(), point.spot()).sign()

  ((@to.x - @from.x) * (point.y - @from.y) - (@to.y - @from.y) * (point.x - @from.x)).sign()
}

// The test of the bounds decides for edges that lie on one line.
fn Edge.meets(self, other: Edge) -> Bool {
  claim result == plane.meets(@from.spot(), @to.spot(), other.from.spot(), other.to.spot())

  @bounds().overlaps(other.bounds())
    and @side(other.from) * @side(other.to) <= 0
    and other.side(@from) * other.side(@to) <= 0
}

// Whether the boundary winds around a point that isn't on it. Water that it circles twice counts as
// inside, where counting crossings would leave a hole.
fn surrounds(boundary: [Edge], point: Point) -> Bool {
  claim result == (boundary.sum(edge => edge.passing(point)) != 0)

  upward = boundary.count(edge => edge.from.y <= point.y < edge.to.y and edge.side(point) > 0)
  downward = boundary.count(edge => edge.to.y <= point.y < edge.from.y and edge.side(point) < 0)
  proof counts_passing(boundary, point)
  upward != downward
}
