// Whether a boundary crosses itself, as it does if its corners are listed out of order.
//
// Where two parts of a boundary come together, they may meet at one point, or run along each other
// for many edges, and either may turn back on the way. Call all of that one *contact*. It's a
// crossing if one part comes in from one side of the other, and leaves on the other side.
//
// To tell, nudge one part a hair, so that edges either cut cleanly or miss. Then count its cuts to
// the left through the whole contact, less its cuts to the right. That's 0 if it leaves on the side
// that it came from, whichever way it was nudged.
part of geometry

pub fn Area.crosses_itself(self) -> Bool {
  boundary = @boundary()

  // In this order, an edge is only compared with those that share some of its longitudes.
  var from_west = List.filled_by(boundary.size, at => (at, boundary[at].bounds()))
  from_west.sort_by_int(((_, box)) => box.west)

  var counted = PairSet {}
  for at, (first, box) in from_west {
    for (second, other_box) in from_west[at + 1..] {
      if other_box.west > box.east { break }
      if box.overlaps(other_box)
          and not are_consecutive(first, second, boundary.size)
          and boundary[first].meets(boundary[second])
          and net_cuts(boundary, (first, second), edit counted) != 0 {
        return true
      }
    }
  }

  false
}

// Such edges always meet, but only as one part of the boundary, which can't be a crossing.
fn are_consecutive(first: Int, second: Int, edge_count: Int) -> Bool {
  (first - second).abs() == 1 or (first - second).abs() == edge_count - 1
}

// Two edges that meet, by their places in the boundary. The second is the one that's nudged.
type Pair = (Int, Int)

// The count for the contact that has this pair, or 0 if it has been counted already. A contact
// carries on to an edge's neighbor if the corner between them is on the other edge.
fn net_cuts(boundary: [Edge], start: Pair, edit counted: PairSet) -> Int {
  if not counted.add(start) { return 0 }

  var total = 0, waiting = Deque.of([start])
  last = boundary.size - 1
  while waiting.pop_front() is some((first, second)) {
    (edge, nudged) = (boundary[first], boundary[second])
    total += edge.cut_by(nudged)
    for (carries_on, next) in [
      (nudged.has(edge.from), (edge_before(first, last), second)),
      (nudged.has(edge.to), (edge_after(first, last), second)),
      (edge.has(nudged.from), (first, edge_before(second, last))),
      (edge.has(nudged.to), (first, edge_after(second, last))),
    ] {
      if carries_on and counted.add(next) { waiting.push_back(next) }
    }
  }

  total
}

// An edge's neighbors, by their places in a boundary whose last edge is followed by its first.
fn edge_before(at: Int, last: Int) -> Int {
  if at == 0 { last } else { at - 1 }
}

fn edge_after(at: Int, last: Int) -> Int {
  if at == last { 0 } else { at + 1 }
}

fn Edge.has(self, point: Point) -> Bool {
  @side(point) == 0 and @bounds().overlaps(Edge { from: point, to: point }.bounds())
}

// 1 if the other edge, once it's nudged, cuts this one to the left, -1 if it does so to the right,
// and 0 if it misses.
fn Edge.cut_by(self, other: Edge) -> Int {
  ends_on = @side_if_nudged(other.to, 1)
  is_cut = @side_if_nudged(other.from, 1) != ends_on
    and other.side_if_nudged(@from, -1) != other.side_if_nudged(@to, -1)
  if is_cut { ends_on } else { 0 }
}

// Like `side`, but never 0. The point is moved a hair to the east and far less to the north, or the
// opposite way if `way` is -1.
fn Edge.side_if_nudged(self, point: Point, way: Int) -> Int {
  side = @side(point)
  if side != 0 { return side }
  way * (if @from.y != @to.y { @from.y - @to.y } else { @to.x - @from.x }).sign()
}

// It takes a bit for each pair, since every edge of a large polygon may meet every other.
type PairSet { words: Map<WordKey, u64> = Map() }

// One word holds the pairs of a first edge with a block of 64 second edges.
data WordKey { first: Int, block: Int }

// Returns whether it's new.
fn PairSet.add(edit self, pair: Pair) -> Bool {
  (first, second) = pair
  edit word = @words.get_or_insert(WordKey { first, block: second / 64 }, 0)
  bit = u64(1) << (second % 64)
  is_new = (word & bit) == 0
  word |= bit
  is_new
}
