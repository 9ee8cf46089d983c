// Lemmas about straight segments.
part of plane

pub spec fn same_sign(m: Int, n: Int) -> Bool { (m > 0 and n > 0) or (m < 0 and n < 0) }

spec fn ranges_overlap(a: Int, b: Int, p: Int, q: Int) -> Bool {
  min(a, b) <= max(p, q) and min(p, q) <= max(a, b)
}

// The usual test of whether the segments a-b and p-q meet.
pub spec fn meets(a: Spot, b: Spot, p: Spot, q: Spot) -> Bool {
  ranges_overlap(a.x, b.x, p.x, q.x)
    and ranges_overlap(a.y, b.y, p.y, q.y)
    and not same_sign(side(a, b, p), side(a, b, q))
    and not same_sign(side(p, q, a), side(p, q, b))
}

proof fn sign_of_product(m: Int, n: Int) {
  claim (m * n > 0) == same_sign(m, n) and (m * n < 0) == same_sign(m, -n)
}

// A spot that's level with a segment, and beyond both its ends, is on the side that you'd expect.
proof fn beside(a: Spot, b: Spot, p: Spot) {
  claim if a.y != b.y and is_between(a.y, b.y, p.y) and same_sign(a.x - p.x, b.x - p.x) {
    same_sign(side(a, b, p), if a.y < b.y { a.x - p.x } else { p.x - a.x })
  }
}

// If a-b is wholly on one side of the line p-q, then p is on the other side of a-b.
proof fn opposite(a: Spot, b: Spot, p: Spot, q: Spot) {
  claim if a.y != b.y and is_between(a.y, b.y, p.y) and same_sign(side(p, q, a), side(p, q, b)) {
    same_sign(
      if p.y < q.y { side(a, b, p) } else { -side(a, b, p) },
      if a.y < b.y { -side(p, q, a) } else { side(p, q, a) },
    ) and p.y != q.y
  }

  prove side(a, b, p) * (p.y - q.y) == side(p, q, a) * (b.y - p.y) + side(p, q, b) * (p.y - a.y)
}

// Whether a is in the strip east of the segment p-q, signed by the segment's direction.
spec fn swept(p: Spot, q: Spot, a: Spot) -> Int {
  if p.y < a.y <= q.y and side(p, q, a) < 0 {
    1
  } else if q.y < a.y <= p.y and side(p, q, a) > 0 {
    -1
  } else {
    0
  }
}

// Between p and q, an edge that isn't met only starts or stops passing where it has an end.
proof fn passing_changes_at_ends(a: Spot, b: Spot, p: Spot, q: Spot) {
  require not meets(a, b, p, q)
  claim passing(a, b, p) - passing(a, b, q) == swept(p, q, b) - swept(p, q, a)

  if not ranges_overlap(a.x, b.x, p.x, q.x) {
    // One segment is wholly east of the other, which settles the side of each end.
    beside(a, b, p)
    beside(a, b, q)
    beside(p, q, a)  // The same goes for the other segment's first end,
    beside(p, q, b)  // and for its last.
  } else if same_sign(side(p, q, a), side(p, q, b)) {
    opposite(a, b, p, q)
    opposite(a, b, q, p)
  } else {
    opposite(p, q, a, b)
    opposite(p, q, b, a)
  }
}

// A segment stays on the side of a line that both its ends are on.
proof fn stays_on_side(a: Spot, b: Spot, m: Spot, p: Spot, q: Spot) {
  require is_on(a, b, m)
  claim if same_sign(side(p, q, a), side(p, q, b)) { same_sign(side(p, q, m), side(p, q, a)) }

  // The side of m is a weighted mean of the ends', whether it's measured along x or along y.
  prove side(p, q, m) * (b.x - a.x)
    == side(p, q, a) * (b.x - m.x) + side(p, q, b) * (m.x - a.x) + side(a, b, m) * (q.x - p.x)
  prove side(p, q, m) * (b.y - a.y)
    == side(p, q, a) * (b.y - m.y) + side(p, q, b) * (m.y - a.y) + side(a, b, m) * (q.y - p.y)
}

// `meets` misses nothing.
proof fn shared_spot_is_found(a: Spot, b: Spot, p: Spot, q: Spot, m: Spot) {
  require is_on(a, b, m), is_on(p, q, m)
  claim meets(a, b, p, q)

  stays_on_side(a, b, m, p, q)
  stays_on_side(p, q, m, a, b)
}

// The first part of a segment lies on the same line as the whole.
proof fn same_line(a: Spot, b: Spot, m: Spot, p: Spot) {
  require is_on(a, b, m), m != a
  claim side(a, m, p).sign() == side(a, b, p).sign()

  prove side(a, m, p) * (b.x - a.x) == side(a, b, p) * (m.x - a.x) - side(a, b, m) * (p.x - a.x)
}

proof fn part_meets_no_more(a: Spot, b: Spot, m: Spot, p: Spot, q: Spot) {
  require is_on(a, b, m), m != a, not meets(p, q, a, b)
  claim not meets(p, q, a, m)

  stays_on_side(a, b, m, p, q)
  same_line(a, b, m, p)
  same_line(a, b, m, q)  // Both ends of p-q keep their sides.
}

spec fn same_order(m: Int, n: Int, big_m: Int, big_n: Int) -> Bool {
  (m < n) == (big_m < big_n) and (m > n) == (big_m > big_n)
}

proof fn zoom_keeps_order(p: Spot, q: Spot, zoom: Int) {
  require zoom >= 1
  claim same_order(p.x, q.x, p.times(zoom).x, q.times(zoom).x)
  claim same_order(p.y, q.y, p.times(zoom).y, q.times(zoom).y)
}

proof fn zoom_keeps_side(a: Spot, b: Spot, p: Spot, zoom: Int) {
  require zoom >= 1
  claim same_order(side(a, b, p), 0, side(a.times(zoom), b.times(zoom), p.times(zoom)), 0)
  claim passing(a.times(zoom), b.times(zoom), p.times(zoom)) == passing(a, b, p)
}

proof fn zoom_keeps_meeting(a: Spot, b: Spot, p: Spot, q: Spot, zoom: Int) {
  require zoom >= 1
  claim meets(a.times(zoom), b.times(zoom), p.times(zoom), q.times(zoom)) == meets(a, b, p, q)

  zoom_keeps_side(a, b, p, zoom)
  zoom_keeps_side(a, b, q, zoom)
  zoom_keeps_side(p, q, a, zoom)
  zoom_keeps_side(p, q, b, zoom)
  zoom_keeps_order(a, p, zoom)
  zoom_keeps_order(b, p, zoom)
}

// The spot that divides a-b in the ratio `near` to `far`, magnified by their sum.
spec fn mix(a: Spot, b: Spot, near: Int, far: Int) -> Spot {
  Spot { x: a.x * far + b.x * near, y: a.y * far + b.y * near }
}

proof fn mix_is_on(a: Spot, b: Spot, near: Int, far: Int) {
  require near >= 0, far >= 0
  claim is_on(a.times(near + far), b.times(near + far), mix(a, b, near, far))
}

// A spot on a segment's line is on the segment if one of its coordinates is in range.
proof fn in_line_is_on(a: Spot, b: Spot, p: Spot) {
  require side(a, b, p) == 0
  claim if (a.x != b.x and is_between(a.x, b.x, p.x))
      or (a.y != b.y and is_between(a.y, b.y, p.y)) {
    is_on(a, b, p)
  }
}

proof fn ends_are_on(a: Spot, b: Spot) { claim is_on(a, b, a) and is_on(a, b, b) }

spec fn is_on_both(a: Spot, b: Spot, p: Spot, q: Spot, place: Place) -> Bool {
  place.zoom >= 1
    and is_on(a.times(place.zoom), b.times(place.zoom), place.spot)
    and is_on(p.times(place.zoom), q.times(place.zoom), place.spot)
}

// Where two segments meet. If they lie on one line, it's an end of one of them.
spec fn meeting_place(a: Spot, b: Spot, p: Spot, q: Spot) -> Place {
  opaque
  (near, far) = (side(a, b, p).abs(), side(a, b, q).abs())
  if near + far > 0 {
    return Place { zoom: near + far, spot: mix(p, q, near, far) }
  }

  Place { zoom: 1, spot: if is_on(a, b, p) { p } else if is_on(a, b, q) { q } else { a } }
}

// `meets` finds nothing that isn't there.
proof fn meeting_is_real(a: Spot, b: Spot, p: Spot, q: Spot) {
  require meets(a, b, p, q)
  claim is_on_both(a, b, p, q, meeting_place(a, b, p, q))

  (u, v, s, t) = (side(a, b, p), side(a, b, q), side(p, q, a), side(p, q, b))
  prove u - v == t - s
  if u == 0 and v == 0 {
    in_line_is_on(a, b, q)
  } else {
    // Dividing each segment by its ends' distances from the other gives the same spot.
    prove mix(p, q, u, -v) == mix(a, b, -s, t)
    if u > v { mix_is_on(a, b, -s, t) } else { mix_is_on(a, b, s, -t) }
  }
}

spec fn spans(a: Spot, b: Spot, y: Int) -> Bool { a.y <= y < b.y or b.y <= y < a.y }

spec fn height(a: Spot, b: Spot) -> Int { (b.y - a.y).abs() }

// Where a-b crosses the level y, magnified by its height.
spec fn crossing(a: Spot, b: Spot, y: Int) -> Spot { mix(a, b, (y - a.y).abs(), (b.y - y).abs()) }

// How p-q passes the spot where a-b passes m, times how a-b does.
spec fn passing_beyond(a: Spot, b: Spot, p: Spot, q: Spot, m: Spot) -> Int {
  opaque
  passing(a, b, m) * passing(p.times(height(a, b)), q.times(height(a, b)), crossing(a, b, m.y))
}

proof fn crossing_is_on(a: Spot, b: Spot, y: Int) {
  require spans(a, b, y)
  claim is_on(a.times(height(a, b)), b.times(height(a, b)), crossing(a, b, y))
  claim crossing(a, b, y).y == y * height(a, b)

  mix_is_on(a, b, (y - a.y).abs(), (b.y - y).abs())
}

// Which side of p-q a spot at level y is on, from where p-q crosses that level.
proof fn side_at_level(p: Spot, q: Spot, y: Int, zoom: Int, m: Spot) {
  require zoom >= 1, m.y == y * zoom
  claim spans(p.times(zoom), q.times(zoom), m.y) == spans(p, q, y)
  claim if spans(p, q, y) {
    passing(p.times(zoom), q.times(zoom), m)
      == if m.x * height(p, q) < crossing(p, q, y).x * zoom { (q.y - p.y).sign() } else { 0 }
  }

  claim if spans(p, q, y) and m.x * height(p, q) == crossing(p, q, y).x * zoom {
    is_on(p.times(zoom), q.times(zoom), m)
  }

  scaling_keeps_order(p.y, y, zoom)
  lead = crossing(p, q, y).x * zoom - m.x * height(p, q)
  sign_of_product(lead, zoom)
  if spans(p, q, y) and lead == 0 { in_line_is_on(p.times(zoom), q.times(zoom), m) }
}

// If x < m / m_zoom < n / n_zoom, then x < n / n_zoom.
proof fn order_carries(x: Int, m: Int, m_zoom: Int, n: Int, n_zoom: Int) {
  require m_zoom >= 1, n_zoom >= 1
  claim if x * m_zoom < m and m * n_zoom < n * m_zoom { x * n_zoom < n }
}

// Of two edges that both pass east of m and don't meet, just one passes east of the other.
proof fn one_is_farther(a: Spot, b: Spot, p: Spot, q: Spot, m: Spot) {
  require not meets(a, b, p, q)
  claim passing(a, b, m) * passing(p, q, m)
    == passing_beyond(a, b, p, q, m) + passing_beyond(p, q, a, b, m)

  (first, second) = (crossing(a, b, m.y), crossing(p, q, m.y))
  if spans(a, b, m.y) {
    crossing_is_on(a, b, m.y)
    side_at_level(p, q, m.y, height(a, b), first)
  }

  if spans(p, q, m.y) { side_at_level(a, b, m.y, height(p, q), second) }

  if spans(a, b, m.y) and spans(p, q, m.y) {
    zoom = height(a, b)
    if first.x * height(p, q) == second.x * zoom {
      shared_spot_is_found(a.times(zoom), b.times(zoom), p.times(zoom), q.times(zoom), first)
      zoom_keeps_meeting(a, b, p, q, zoom)
    }

    side_at_level(a, b, m.y, 1, m)
    side_at_level(p, q, m.y, 1, m)
    order_carries(m.x, first.x, zoom, second.x, height(p, q))
    order_carries(m.x, second.x, height(p, q), first.x, zoom)
  }
}
