// The faults that a polygon's boundary is refused for, other than the one in crossings.stet.
part of geometry

// Whether the boundary turns straight back along the edge that it came by, at any corner.
pub fn Area.doubles_back(self) -> Bool {
  boundary = @boundary()
  for at, edge in boundary {
    if edge.turns_back_to(boundary[(at + 1) % boundary.size].to) { return true }
  }

  false
}

// Whether the next corner lies in the very same direction from this edge's end as its start does.
fn Edge.turns_back_to(self, next: Point) -> Bool {
  @side(next) == 0
    and (@from.x - @to.x) * (next.x - @to.x) + (@from.y - @to.y) * (next.y - @to.y) > 0
}

pub fn Area.is_one_place(self) -> Bool { @boundary().is_empty() }

// The edges that have some length, so a corner that's repeated in a row counts once.
fn Area.boundary(self) -> List<Edge> { edges(@outline(0)).filter(edge => edge.from != edge.to) }

// Whether an edge joins 180W to 180E. It may be meant to go round the world, but it takes the short
// way, and so has no width.
pub fn Area.joins_180w_to_180e(self) -> Bool {
  self is :polygon(corners)
    and any_edge(corners, (from, to) => (from.east - to.east).abs() == full_turn)
}
