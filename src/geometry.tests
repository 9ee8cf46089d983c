import random
import ./samples { position }

fn point(east: Int, north: Int) -> Area { :point(position(east, north)) }

fn polygon(corners: [(Int, Int)]) -> Area {
  :polygon(corners.map(((east, north)) => position(east, north)))
}

fn box(west: Int, south: Int, east: Int, north: Int) -> Area {
  polygon([(west, south), (east, south), (east, north), (west, north)])
}

test "a point touches a polygon inside it, on an edge and at a corner" {
  triangle = polygon([(0, 0), (4, 0), (0, 4)])
  expect triangle.touches(each(point(1, 1), point(2, 2), point(4, 0), point(0, 3)))
  expect not triangle.touches(each(point(3, 2), point(5, 0), point(-1, 0), point(-1, 4)))
  expect not triangle.touches(:point(Position { north: 2 * degree, east: 2 * degree + 1 }))
}

test "polygons touch if they cross, nest, or share only an edge or a corner" {
  other = each(box(2, -1, 3, 7), box(2, 2, 3, 3), box(6, 1, 8, 2), box(6, 6, 8, 8))
  expect box(0, 0, 6, 6).touches(other) and other.touches(box(0, 0, 6, 6))
}

test "the water inside a bay isn't part of the polygon around it" {
  shore = polygon([(0, 0), (9, 0), (9, 9), (7, 9), (7, 2), (2, 2), (2, 9), (0, 9)])
  expect not shore.touches(each(point(4, 4), point(4, 9), box(3, 3, 6, 10)))
}

test "the middle of a star is inside it" {
  expect polygon([(0, 10), (6, -8), (-9, 3), (9, 3), (-6, -8)]).touches(point(0, 0))
}

test "a polygon across the 180th meridian takes the short way round" {
  pacific = box(170, 0, -170, 5)
  inside = each(point(175, 1), point(-175, 1), point(-180, 1), box(-172, 1, -160, 2))
  expect pacific.touches(inside) and inside.touches(pacific)
  expect not pacific.touches(each(point(104, 1), point(-169, 1)))
}

test "a polygon that has too few corners, or circles the world, is refused" {
  expect Corners.of([position(0, 0), position(1, 1)]) is none
  expect Corners.of([position(-10, 0), position(100, 0), position(-170, 5)]) is none
}

test "corners that are out of order make a polygon cross itself" {
  expect polygon([(0, 0), (4, 0), (0, 4), (4, 4)]).crosses_itself()
  expect not polygon([(0, 0), (2, 0), (4, 0), (4, 4), (0, 4), (0, 0)]).crosses_itself()
}

// Tries the polygon from each of its corners, in both directions.
fn any_drawing(take corners: List<(Int, Int)>) -> Area {
  if each(true, false) { corners.reverse() }
  start = each(0..corners.size)
  polygon(corners[start..] + corners[..start])
}

test "a polygon that crosses itself exactly at a corner is found" {
  corners: List<(Int, Int)> = match each(0..4) {
    0 => [(0, 0), (4, 4), (4, 0), (2, 2), (0, 4)]
    1 => [(0, 0), (4, 4), (4, 0), (2, 2), (2, 2), (0, 4)]
    2 => [(0, 0), (2, 2), (4, 4), (4, 0), (2, 2), (0, 4)]
    else => [(0, 0), (2, 2), (5, 2), (4, 0), (2, 2), (0, 1)]
  }

  expect any_drawing(corners).crosses_itself()
}

test "a polygon that joins its own path from one side, and leaves on the other, is found" {
  corners: List<(Int, Int)> = match each(0..4) {
    // It follows one edge, backward and then forward.
    0 => [(3, 2), (3, 1), (0, 1), (0, 0), (1, 1), (2, 1)]
    1 => [(0, 1), (5, 1), (5, 0), (1, 0), (1, 1), (2, 1), (2, 2), (0, 2)]
    // It follows several edges.
    2 => [(0, 0), (4, 0), (4, 4), (8, 4), (8, 6), (6, 4), (4, 4), (4, 0), (2, 0), (0, -2)]
    // It goes back and forth on the way.
    else => [(9, 2), (9, 1), (0, 1), (0, 0), (1, 1), (5, 1), (3, 1), (7, 1)]
  }

  expect any_drawing(corners).crosses_itself()
}

test "a cable that's traced out and back doesn't cross itself, and nor does a second lap" {
  corners: List<(Int, Int)> = match each(0..3) {
    0 => [(0, 0), (2, 2), (4, 0), (6, 2), (4, 0), (2, 2)]
    1 => [(0, 0), (2, 0), (2, 2), (2, 0), (6, 0), (4, 0), (4, -2), (4, 0)]
    else => [(0, 0), (4, 0), (0, 4), (0, 0), (4, 0), (0, 4)]
  }

  expect not any_drawing(corners).crosses_itself()
}

test "a polygon may touch itself, as one that goes round an island does" {
  corners: List<(Int, Int)> = match each(0..3) {
    0 => [(0, 0), (4, 0), (4, 4), (2, 0), (0, 4)]
    1 => [(0, 0), (2, 2), (4, 0), (4, 4), (2, 2), (0, 4)]
    else => [(0, 0), (9, 0), (9, 9), (0, 9), (0, 0), (3, 3), (3, 6), (6, 3), (3, 3)]
  }

  expect not any_drawing(corners).crosses_itself()
}

// A model that works apart from both the code and plane.stet. It solves for where two edges meet,
// and finds what's inside by adding up angles. Its coordinates are in the finest unit of a
// position.
type Offset = (Int, Int)

fn ring_sides(shape: [Offset]) -> List<(Offset, Offset)> {
  List.filled_by(shape.size, at => (shape[at], shape[(at + 1) % shape.size]))
}

fn model_crosses(a: Offset, b: Offset, c: Offset, d: Offset) -> Bool {
  whole = (b.0 - a.0) * (d.1 - c.1) - (b.1 - a.1) * (d.0 - c.0)
  along_first = (c.0 - a.0) * (d.1 - c.1) - (c.1 - a.1) * (d.0 - c.0)
  along_second = (c.0 - a.0) * (b.1 - a.1) - (c.1 - a.1) * (b.0 - a.0)
  [along_first, along_second].all(part => 0 < part < whole or whole < part < 0)
}

fn model_covers(shape: [Offset], spot: Offset) -> Bool {
  var swept = 0.0
  for (a, b) in ring_sides(shape) {
    (ax, ay, bx, by) = (a.0 - spot.0, a.1 - spot.1, b.0 - spot.0, b.1 - spot.1)
    (sine, cosine) = (ax * by - ay * bx, ax * bx + ay * by)
    if sine == 0 and cosine <= 0 { return true }
    swept += F64(sine).atan2(F64(cosine))
  }

  swept.abs() > 1.0
}

fn model_touches(first: [Offset], second: [Offset]) -> Bool {
  first.any(spot => model_covers(second, spot))
    or second.any(spot => model_covers(first, spot))
    or ring_sides(first).any(((a, b)) => {
      ring_sides(second).any(((c, d)) => model_crosses(a, b, c, d))
    })
}

// Lays a shape on the globe, with its origin on the equator at this longitude.
fn area_at(shape: [Offset], middle: Int) -> Area {
  corners = shape.map(((x, y)) => Position {
    north: y,
    east: (middle * degree + x + half_turn).floor_mod(full_turn) - half_turn,
  })

  if corners.size == 1 { :point(corners[0]) } else { :polygon(corners) }
}

// Returns whether they touch.
fn compare_with_model(first: [Offset], second: [Offset]) -> Bool {
  expected = model_touches(first, second)
  for middle in [0, 104, 180] {
    expect area_at(first, middle).touches(area_at(second, middle)) == expected
  }

  expected
}

type GridLine = Int where -2 <= it <= 3
type GridShape = List<(GridLine, GridLine)> where 1 <= it.size <= 6 and it.size != 2

test "touching agrees with a model, anywhere on the globe" (first: GridShape, second: GridShape) {
  _ = compare_with_model(
    first.map(((x, y)) => (x * degree, y * degree)),
    second.map(((x, y)) => (x * degree, y * degree)),
  )
}

// Corners on a grid often line up. Each may then be nudged by a unit, to make a near miss.
fn random_shape(edit rng: random.Rng, step: Offset, nudge: Int) -> List<Offset> {
  List.filled_by([1, 3, 3, 4, 5, 9][rng.below(6)], _ => {
    x = (rng.below(6) - 2) * step.0 + (rng.below(3) - 1) * nudge
    (x, (rng.below(6) - 2) * step.1 + (rng.below(3) - 1) * nudge)
  })
}

test "touching agrees with the model for shapes from a meter across to an ocean" {
  step = each((1, 1), (7, 3), (12_347, 9_973), (degree, degree), (35 * degree + 1, 29 * degree - 1))
  nudge = each(0, 1)
  var rng = random.new(1), touching = 0
  for _ in 0..5000 {
    first = random_shape(edit rng, step, nudge)
    if compare_with_model(first, random_shape(edit rng, step, nudge)) { touching += 1 }
  }

  expect 1000 < touching < 4000
}

// The edge is 170 degrees long, and passes these points by less than a millionth of a unit.
test "the nearest possible miss is told from a touch" {
  length = 170 * degree
  middle = each(-85, 100)
  sector = area_at([(0, 0), (length, 1), (0, degree)], middle)
  expect not sector.touches(area_at([(1, 0)], middle))
  expect sector.touches(area_at([(length - 1, 1)], middle))
}

// A model of crossing. A pen traces the boundary, and where that runs along itself, it may draw in
// any lane beside its earlier lines. The boundary crosses itself if every choice of lanes makes the
// pen cut its own line. The pen goes round twice, so that it doesn't matter where it starts.
fn model_crosses_itself(shape: [Offset]) -> Bool {
  legs = legs_of(shape)
  legs.any(((a, b)) => legs.any(((c, d)) => model_crosses(a, b, c, d)))
    or not can_trace(legs + legs, [])
}

type Leg = (Offset, Offset)

// The boundary, cut wherever it passes a whole spot, so that legs that overlap have the same ends.
fn legs_of(shape: [Offset]) -> List<Leg> {
  ring_sides(shape).flat_map(((a, b)) => {
    count = (b.0 - a.0).gcd(b.1 - a.1)
    stops = List.filled_by(count + 1, at => {
      (a.0 + (b.0 - a.0) * at / max(count, 1), a.1 + (b.1 - a.1) * at / max(count, 1))
    })

    List.filled_by(count, at => (stops[at], stops[at + 1]))
  })
}

// Whether the rest of the path can be drawn, when its first legs are in these lanes.
fn can_trace(path: [Leg], lanes: [Int]) -> Bool {
  if lanes.size == path.size { return true }
  next = path[lanes.size]
  beside = List.filled_by(lanes.size, at => path[at] == next or path[at] == (next.1, next.0))
  for lane in 0..=beside.count(is_beside => is_beside) {
    var widened = List.filled_by(lanes.size, at => {
      if beside[at] and lanes[at] >= lane { lanes[at] + 1 } else { lanes[at] }
    })

    widened.push(lane)
    if not last_turn_cuts(path, widened) and can_trace(path, widened) { return true }
  }

  false
}

// Two turns at one spot cut each other if their lines alternate around it.
fn last_turn_cuts(path: [Leg], lanes: [Int]) -> Bool {
  last = lanes.size - 1
  for earlier in 1..last {
    if path[earlier].0 != path[last].0 { continue }
    (one, other) = (turn_lines(path, lanes, earlier), turn_lines(path, lanes, last))
    if one.count(line => (line < other[0]) != (line < other[1])) == 1 { return true }
  }

  false
}

// The two lines that meet where this leg starts, each by its bearing from there and then its lane.
fn turn_lines(path: [Leg], lanes: [Int], at: Int) -> List<(F64, Int)> {
  spot = path[at].0
  [(path[at - 1].0, lanes[at - 1]), (path[at].1, lanes[at])].map(((far, lane)) => {
    (F64(far.1 - spot.1).atan2(F64(far.0 - spot.0)), if spot < far { lane } else { -lane })
  })
}

// Returns whether it crosses itself.
fn compare_crossing_with_model(shape: [Offset]) -> Bool {
  expected = model_crosses_itself(shape)
  for (middle, step) in [(0, 1), (104, 29 * degree + 1), (180, degree)] {
    area = area_at(shape.map(((x, y)) => (x * step, y * step)), middle)
    expect area.crosses_itself() == expected
  }

  expected
}

// Most edges follow a few lines of a small grid, so that they often run along each other.
fn random_course(edit rng: random.Rng, corners: Int, may_turn_back: Bool) -> List<Offset> {
  var shape: List<Offset> = [(0, 0)], course = (0, 0)
  while shape.size < corners {
    (east, north) = [(1, 0), (0, 1), (-1, 0), (0, -1), (1, 1), (-1, -1)][rng.below(6)]
    (from, length) = (shape[shape.size - 1], rng.below(3))
    to = (from.0 + east * length, from.1 + north * length)
    if max(to.0.abs(), to.1.abs()) > 1 or (course == (-east, -north) and not may_turn_back) {
      continue
    }

    if length > 0 { course = (east, north) }
    shape.push(to)
  }

  shape
}

test "crossing agrees with a model, for boundaries that run along themselves" {
  (corners, may_turn_back, mirror) = (each(8, 12, 16), each(true, false), each(1, -1))
  var rng = random.new(mirror), crossing = 0
  for _ in 0..1000 {
    shape = random_course(edit rng, corners, may_turn_back).map(((x, y)) => (x * mirror, y))
    if compare_crossing_with_model(shape) { crossing += 1 }
  }

  expect 5 < crossing < 900
}

test "crossing agrees with a model, for any shape on a grid" (shape: GridShape) {
  _ = compare_crossing_with_model(shape.map(((x, y)) => (x, y)))
}
