// Traces the outer outline of a solid, which needn't be convex.
import math { tau }
import vectors { vec2 }
import extra/space
import ../rules/pose { Vec2 }
import ./facets { Facet }

// Lengths and angles that are smaller than this are rounding errors.
const tiny = 1e-6

data Edge { from: Vec2, to: Vec2 }

fn Edge.touches(self, point: Vec2) -> Bool {
  along = @to - @from
  share = ((point - @from).dot(along) / along.length_squared()).clamp(0.0, 1.0)
  (@from.mix(@to, share) - point).length() < tiny
}

// Walks counterclockwise from the leftmost corner, keeping the open water on its right.
pub fn outline_of(all: [Facet]) -> List<Vec2> {
  edges = all.filter(facet => facet.faces_viewer()).flat_map(facet => edges_of(facet.points))
  start = edges.map(edge => edge.from).min_by(point => point.x) else panic("a solid has faces")
  var outline = List<Vec2>(), here = start, behind = vec2(-1.0, 0.0)
  loop {
    outline.push(here)
    next = next_junction(edges, here, rightmost_end(edges, here, behind))
    if (next - start).length() < tiny { return outline }
    behind = here - next
    here = next
  }
}

fn edges_of(points: [Vec2]) -> List<Edge> {
  List.filled_by(points.size, i => Edge { from: points[i], to: points[(i + 1) % points.size] })
}

// Of the edges that lead on from here, this is the end of the one that turns most to the right.
fn rightmost_end(edges: [Edge], here: Vec2, behind: Vec2) -> Vec2 {
  ends = edges.filter(edge => edge.touches(here)).flat_map(edge => [edge.from, edge.to])
  ends
      .filter(end => (end - here).length() > tiny)
      .min_by(end => (space.signed_angle_between(behind, end - here) - tiny).floor_mod(tau))
    else panic("the walk stays on an edge")
}

// The first place on the way to `goal` where another edge is met.
fn next_junction(edges: [Edge], here: Vec2, goal: Vec2) -> Vec2 {
  heading = (goal - here).normalize_or_zero()
  var nearest = (goal - here).length()
  for edge in edges {
    along = edge.to - edge.from
    if heading.cross(along).abs() < tiny { continue }
    distance = (edge.from - here).cross(along) / heading.cross(along)
    if tiny < distance < nearest and edge.touches(here + heading * distance) { nearest = distance }
  }

  here + heading * nearest
}
