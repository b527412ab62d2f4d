// The pieces that several fences leave of a field, and where a point is in one. This is all for
// convex plots, of which a line leaves at most one piece on each side, and that's convex too.
import ./land { part_beside, sign_of_side }
import ./point { Point, spread }
import ./tablet { Stroke }

// A line that's been pressed, with the places of its two marks.
pub data Line { stroke: Stroke, a: Point, b: Point }

// No corner is on the left of any bank, and each bank has one on its right.
pub fn is_convex(plot: [Point]) -> Bool {
  for at, from in plot {
    sides = plot.map(corner => sign_of_side(from, plot[(at + 1) % plot.size], corner))
    if sides.any(side => side < 0) or sides.all(side => side == 0) { return false }
  }

  not plot.is_empty()
}

// A line that runs along a bank, or only touches a corner, has no land on one of its sides.
pub fn Line.cuts(self, plot: [Point]) -> Bool {
  claim result == is_cut(plot, self)

  plot.any(corner => sign_of_side(@a, @b, corner) > 0)
    and plot.any(corner => sign_of_side(@a, @b, corner) < 0)
}

pub spec fn is_cut(plot: [Point], line: Line) -> Bool {
  (any corner in plot { spread(line.a, line.b, corner) > 0 })
    and any corner in plot { spread(line.a, line.b, corner) < 0 }
}

pub fn shares_left(field: [Point], fences: [Line]) -> List<List<Point>> {
  claim if fences.is_empty() { result.size == 1 }
  claim every share in result {
    every fence in fences { not is_cut(share, fence) }
  }

  var shares: List<List<Point>> = [field]
  for fence in fences { shares = split(shares, fence) }
  shares
}

fn split(plots: [List<Point>], fence: Line) -> List<List<Point>> {
  var pieces = List<List<Point>>()
  for plot in plots {
    if fence.cuts(plot) {
      pieces.push(part_beside(plot, fence.a, fence.b))
      pieces.push(part_beside(plot, fence.b, fence.a))
    } else {
      pieces.push(plot)
    }
  }

  pieces
}

// A corner counts as being on the edge.
pub type Whereabouts = inside | on_edge | outside

// The corners go round with the land on their right, as a convex field's do and so its shares'.
pub fn whereabouts(spot: Point, plot: [Point]) -> Whereabouts {
  claim (result == :inside) == is_inside(spot, plot)
  claim (result == :on_edge) == is_on_edge(spot, plot)

  var found = Whereabouts.inside
  for at, corner in plot {
    side = sign_of_side(corner, plot[(at + 1) % plot.size], spot)
    if side < 0 { return :outside }
    if side == 0 { found = :on_edge }
  }

  found
}

pub spec fn is_inside(spot: Point, plot: [Point]) -> Bool {
  every edge in 0..plot.size { inward(spot, plot, edge) > 0 }
}

pub spec fn is_on_edge(spot: Point, plot: [Point]) -> Bool {
  not is_inside(spot, plot) and every edge in 0..plot.size { inward(spot, plot, edge) >= 0 }
}

spec fn inward(spot: Point, plot: [Point], edge: Int) -> Int {
  require 0 <= edge < plot.size

  spread(plot[edge], plot[if edge == plot.size - 1 { 0 } else { edge + 1 }], spot)
}
