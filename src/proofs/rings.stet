// Lemmas about rings, which lead up to `apart_or_sharing`.
part of plane

pub spec fn edges_meet(first: [Spot], second: [Spot], i: Int, j: Int) -> Bool {
  meets(corner(first, i), corner(first, i + 1), corner(second, j), corner(second, j + 1))
}

pub spec fn boundaries_meet(first: [Spot], second: [Spot]) -> Bool {
  any i in 0..first.size {
    any j in 0..second.size { edges_meet(first, second, i, j) }
  }
}

// The test that the code makes, without its shortcuts.
pub spec fn are_apart(first: [Spot], second: [Spot]) -> Bool {
  not boundaries_meet(first, second)
    and winding(first, corner(second, 0)) == 0
    and winding(second, corner(first, 0)) == 0
}

proof fn magnified_corner(ring: [Spot], zoom: Int, at: Int) {
  about corner(magnified(ring, zoom), at)
  claim corner(magnified(ring, zoom), at) == corner(ring, at).times(zoom)
}

proof fn telescopes(count: Int, term: fn(Int) -> Int, level: fn(Int) -> Int) {
  require count >= 0, every at in 0..count { term(at) == level(at + 1) - level(at) }
  claim range_list(0, count).sum(term) == level(count) - level(0)

  if count > 0 { telescopes(count - 1, term, level) }
}

spec fn is_clear(ring: [Spot], p: Spot, q: Spot) -> Bool {
  every at in 0..ring.size { not meets(corner(ring, at), corner(ring, at + 1), p, q) }
}

// The winding number can only change at the boundary.
proof fn winding_holds_along(ring: [Spot], p: Spot, q: Spot) {
  require is_clear(ring, p, q)
  claim winding(ring, p) == winding(ring, q)

  prove every at in 0..ring.size {
    passing(corner(ring, at), corner(ring, at + 1), p)
        - passing(corner(ring, at), corner(ring, at + 1), q)
      == swept(p, q, corner(ring, at + 1)) - swept(p, q, corner(ring, at))
  } by {
    passing_changes_at_ends(corner(ring, at), corner(ring, at + 1), p, q)
  }

  telescopes(
    ring.size,
    at => passing(corner(ring, at), corner(ring, at + 1), p)
      - passing(corner(ring, at), corner(ring, at + 1), q),
    at => swept(p, q, corner(ring, at)),
  )
}

// Walking round the second ring from its first corner never enters the first ring.
proof fn corner_is_outside(first: [Spot], second: [Spot], at: Int) {
  require are_apart(first, second), 0 <= at < second.size
  claim winding(first, corner(second, at)) == 0

  if at > 0 {
    corner_is_outside(first, second, at - 1)
    winding_holds_along(first, corner(second, at - 1), corner(second, at))
  }
}

proof fn boundary_is_outside(first: [Spot], second: [Spot], at: Int, spot: Spot) {
  require are_apart(first, second), 0 <= at < second.size
  require is_on(corner(second, at), corner(second, at + 1), spot)
  claim not covers(first, spot)

  (a, b) = (corner(second, at), corner(second, at + 1))
  corner_is_outside(first, second, at)
  prove every i in 0..first.size { not is_on(corner(first, i), corner(first, i + 1), spot) } by {
    shared_spot_is_found(corner(first, i), corner(first, i + 1), a, b, spot)
  }

  if spot != a {
    prove every i in 0..first.size {
      not meets(corner(first, i), corner(first, i + 1), a, spot)
    } by {
      part_meets_no_more(a, b, spot, corner(first, i), corner(first, i + 1))
    }

    winding_holds_along(first, a, spot)
  }
}

proof fn zoom_keeps_winding(ring: [Spot], spot: Spot, zoom: Int) {
  require zoom >= 1
  claim winding(magnified(ring, zoom), spot.times(zoom)) == winding(ring, spot)

  big = magnified(ring, zoom)
  prove every at in 0..ring.size {
    passing(corner(big, at), corner(big, at + 1), spot.times(zoom))
      == passing(corner(ring, at), corner(ring, at + 1), spot)
  } by {
    zoom_keeps_side(corner(ring, at), corner(ring, at + 1), spot, zoom)
  }
}

proof fn zoom_keeps_apart(first: [Spot], second: [Spot], zoom: Int) {
  require are_apart(first, second), zoom >= 1
  claim are_apart(magnified(first, zoom), magnified(second, zoom))

  zoom_keeps_winding(first, corner(second, 0), zoom)
  zoom_keeps_winding(second, corner(first, 0), zoom)
  prove every i in 0..first.size {
    every j in 0..second.size {
      not edges_meet(magnified(first, zoom), magnified(second, zoom), i, j)
    }
  } by {
    zoom_keeps_meeting(
      corner(first, i),
      corner(first, i + 1),
      corner(second, j),
      corner(second, j + 1),
      zoom,
    )
  }
}

spec fn beyond(first: [Spot], second: [Spot], i: Int, j: Int, spot: Spot) -> Int {
  passing_beyond(
    corner(first, i),
    corner(first, i + 1),
    corner(second, j),
    corner(second, j + 1),
    spot,
  )
}

// The edges of the second ring that pass east of a spot on the first ring cancel out.
proof fn nothing_beyond(first: [Spot], second: [Spot], i: Int, spot: Spot) {
  require are_apart(second, first), 0 <= i < first.size
  claim range_list(0, second.size).sum(j => beyond(first, second, i, j, spot)) == 0

  (a, b) = (corner(first, i), corner(first, i + 1))
  if passing(a, b, spot) != 0 {
    (zoom, there) = (height(a, b), crossing(a, b, spot.y))
    big = magnified(second, zoom)
    crossing_is_on(a, b, spot.y)
    zoom_keeps_apart(second, first, zoom)
    boundary_is_outside(big, magnified(first, zoom), i, there)
    sum_scaled(
      range_list(0, second.size),
      passing(a, b, spot),
      j => passing(corner(big, j), corner(big, j + 1), there),
      j => beyond(first, second, i, j, spot),
    )
  } else {
    prove every j in 0..second.size { beyond(first, second, i, j, spot) == 0 }
  }
}

proof fn row_total(first: [Spot], second: [Spot], i: Int, spot: Spot) {
  require are_apart(first, second), 0 <= i < first.size
  claim winding(second, spot) * passing(corner(first, i), corner(first, i + 1), spot)
    == range_list(0, second.size).sum(j => beyond(second, first, j, i, spot))

  (a, b) = (corner(first, i), corner(first, i + 1))
  nothing_beyond(first, second, i, spot)
  prove every j in 0..second.size {
    beyond(first, second, i, j, spot) + beyond(second, first, j, i, spot)
      == passing(a, b, spot) * passing(corner(second, j), corner(second, j + 1), spot)
  } by {
    one_is_farther(a, b, corner(second, j), corner(second, j + 1), spot)
  }

  sum_scaled(
    range_list(0, second.size),
    passing(a, b, spot),
    j => passing(corner(second, j), corner(second, j + 1), spot),
    j => beyond(first, second, i, j, spot) + beyond(second, first, j, i, spot),
  )
}

// The product of the two winding numbers is a sum over pairs of edges that pass east of the spot.
// In each pair one edge is beyond the other, and what's beyond any one edge cancels out.
proof fn insides_are_apart(first: [Spot], second: [Spot], spot: Spot) {
  require are_apart(first, second)
  claim winding(first, spot) == 0 or winding(second, spot) == 0

  (rows, columns) = (range_list(0, first.size), range_list(0, second.size))
  prove every i in rows {
    winding(second, spot) * passing(corner(first, i), corner(first, i + 1), spot)
      == columns.sum(j => beyond(second, first, j, i, spot))
  } by {
    row_total(first, second, i, spot)
  }

  prove every j in columns { rows.sum(i => beyond(second, first, j, i, spot)) == 0 } by {
    nothing_beyond(second, first, j, spot)
  }

  sum_by_rows_or_columns(
    rows,
    columns,
    (i, j) => beyond(second, first, j, i, spot),
    i => winding(second, spot) * passing(corner(first, i), corner(first, i + 1), spot),
    _ => 0,
  )
  sum_scaled(
    rows,
    winding(second, spot),
    i => passing(corner(first, i), corner(first, i + 1), spot),
    i => winding(second, spot) * passing(corner(first, i), corner(first, i + 1), spot),
  )

  // The rows add up to this product, and the columns to nothing.
  prove winding(second, spot) * winding(first, spot) == 0
}

proof fn nothing_is_shared(first: [Spot], second: [Spot], spot: Spot) {
  require are_apart(first, second)
  claim not (covers(first, spot) and covers(second, spot))

  insides_are_apart(first, second, spot)
  prove every at in 0..second.size {
    if is_on(corner(second, at), corner(second, at + 1), spot) { not covers(first, spot) }
  } by {
    boundary_is_outside(first, second, at, spot)
  }

  prove every at in 0..first.size {
    if is_on(corner(first, at), corner(first, at + 1), spot) { not covers(second, spot) }
  } by {
    boundary_is_outside(second, first, at, spot)
  }
}

proof fn corner_is_shared(first: [Spot], second: [Spot]) {
  require second.size > 0
  claim if winding(first, corner(second, 0)) != 0 {
    both_cover(first, second, Place { zoom: 1, spot: corner(second, 0).times(1) })
  }

  big = magnified(second, 1)
  zoom_keeps_winding(first, corner(second, 0), 1)
  ends_are_on(corner(big, 0), corner(big, 1))
}

proof fn meeting_is_shared(first: [Spot], second: [Spot], i: Int, j: Int) {
  require 0 <= i < first.size, 0 <= j < second.size, edges_meet(first, second, i, j)
  claim share_a_place(first, second)

  (a, b, p, q) = (corner(first, i), corner(first, i + 1), corner(second, j), corner(second, j + 1))
  meeting_is_real(a, b, p, q)
}

// Testing the edges and one corner of each ring decides whether they share any place at all.
pub proof fn apart_or_sharing(first: [Spot], second: [Spot]) {
  require first.size > 0, second.size > 0
  claim share_a_place(first, second) == not are_apart(first, second)

  if are_apart(first, second) {
    prove every place: Place {
      if place.zoom >= 1 { not both_cover(first, second, place) }
    } by {
      zoom_keeps_apart(first, second, place.zoom)
      nothing_is_shared(magnified(first, place.zoom), magnified(second, place.zoom), place.spot)
    }
  } else if boundaries_meet(first, second) {
    prove every i in 0..first.size {
      every j in 0..second.size {
        if edges_meet(first, second, i, j) { share_a_place(first, second) }
      }
    } by {
      meeting_is_shared(first, second, i, j)
    }
  } else if winding(first, corner(second, 0)) != 0 {
    corner_is_shared(first, second)
  } else {
    // The same, the other way round.
    corner_is_shared(second, first)
  }
}

pub spec data Box { west: Int, east: Int, south: Int, north: Int }

pub spec fn Box.has(self, spot: Spot) -> Bool {
  @west <= spot.x <= @east and @south <= spot.y <= @north
}

// A ring winds round nothing outside its bounding box.
proof fn winds_only_within(ring: [Spot], box: Box, spot: Spot) {
  require ring.size > 0, every at in 0..ring.size { box.has(ring[at]) }
  claim box.has(spot) or winding(ring, spot) == 0

  if spot.x < box.west {
    telescopes(
      ring.size,
      at => passing(corner(ring, at), corner(ring, at + 1), spot),
      at => if corner(ring, at).y > spot.y { 1 } else { 0 },
    )
  } else if not box.has(spot) {
    prove every at in 0..ring.size { passing(corner(ring, at), corner(ring, at + 1), spot) == 0 }
  }
}

// Rings in boxes that don't overlap share no place.
pub proof fn apart_if_boxes_are(first: [Spot], second: [Spot], one: Box, other: Box) {
  require first.size > 0, every spot in first { one.has(spot) }
  require second.size > 0, every spot in second { other.has(spot) }
  claim if one.east < other.west
      or other.east < one.west
      or one.north < other.south
      or other.north < one.south {
    not share_a_place(first, second)
  }

  apart_or_sharing(first, second)
  winds_only_within(first, one, corner(second, 0))
  winds_only_within(second, other, corner(first, 0))
}
