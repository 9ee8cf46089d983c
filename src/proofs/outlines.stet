// Ties the code's edges and bounds to the rings of plane.stet.
part of geometry

// The part of the chart that an outline can reach.
spec fn chart_box(turns: Int) -> plane.Box {
  west = turns * full_turn - half_turn
  plane.Box { west, east: west + half_turn + full_turn, south: -90 * degree, north: 90 * degree }
}

spec fn Bounds.box(self) -> plane.Box {
  plane.Box { west: @west, east: @east, south: @south, north: @north }
}

spec fn are_edges_of(boundary: [Edge], spots: [Spot]) -> Bool {
  boundary.size == spots.size and every at in 0..spots.size {
    boundary[at].from.spot() == plane.corner(spots, at)
      and boundary[at].to.spot() == plane.corner(spots, at + 1)
  }
}

spec fn Edge.passing(self, point: Point) -> Int {
  plane.passing(@from.spot(), @to.spot(), point.spot())
}

proof fn winds_as(boundary: [Edge], spots: [Spot], point: Point) {
  require are_edges_of(boundary, spots)
  claim boundary.sum(edge => edge.passing(point)) == plane.winding(spots, point.spot())
}

proof fn counts_passing(boundary: [Edge], point: Point) {
  claim boundary.sum(edge => edge.passing(point))
    == boundary.count(edge => edge.passing(point) == 1)
      - boundary.count(edge => edge.passing(point) == -1)

  if not boundary.is_empty() { counts_passing(boundary[..boundary.size - 1], point) }
}
