// The pieces that several fences leave of a field, and where a point is in one. This is all for
// convex plots, of which a line leaves at most one piece on each side, and that's convex too.
import ./area { swept, total_swept, way_round }
import ./land { is_beside, part_beside, sign_of_side, stays_within }
import ./point { Point, coincide, spread }
import ./ratio { are_equal, sum }
import ./tablet { Stroke }

// One of the lines that are handed in to divide a field, with the places of its two marks.
pub data Fence { stroke: Stroke, a: Point, b: Point }

// No corner is on the left of any bank, and each bank has one on its right.
pub fn is_convex(plot: [Point]) -> Bool {
  for at, from in plot {
    sides = plot.map(corner => sign_of_side(from, plot[(at + 1) % plot.size], corner))
    if sides.any(side => side < 0) or sides.all(side => side == 0) { return false }
  }

  not plot.is_empty()
}

// A line that runs along a bank, or only touches a corner, has no land on one of its sides.
pub fn Fence.cuts(self, plot: [Point]) -> Bool {
  claim result == is_cut(plot, self)

  plot.any(corner => sign_of_side(@a, @b, corner) > 0)
    and plot.any(corner => sign_of_side(@a, @b, corner) < 0)
}

pub spec fn is_cut(plot: [Point], line: Fence) -> Bool {
  (any corner in plot { spread(line.a, line.b, corner) > 0 })
    and any corner in plot { spread(line.a, line.b, corner) < 0 }
}

pub fn shares_left(field: [Point], fences: [Fence]) -> List<List<Point>> {
  claim if fences.is_empty() { result.size == 1 }
  claim every share in result { stays_within(share, field) }

  // No fence runs through a share, and between them the shares have just the field's land.
  claim every share in result {
    every fence in fences { not is_cut(share, fence) }
  }

  claim every peg: Point {
    are_equal(total_swept(peg, result), swept(peg, way_round(field)))
  }

  var shares: List<List<Point>> = [field]
  for fence in fences {
    shares = split(shares, fence)
    prove every peg: Point {
      are_equal(total_swept(peg, shares), swept(peg, way_round(field)))
    }
  }

  shares
}

fn split(plots: [List<Point>], fence: Fence) -> List<List<Point>> {
  claim every piece in result {
    any plot in plots { stays_within(piece, plot) }
  }

  claim every piece in result { not is_cut(piece, fence) }
  claim every line: Fence {
    if every plot in plots { not is_cut(plot, line) } {
      every piece in result { not is_cut(piece, line) }
    }
  }

  claim every peg: Point { are_equal(total_swept(peg, result), total_swept(peg, plots)) }

  var pieces = List<List<Point>>()
  for at, plot in plots {
    made = pieces_of(plot, fence)
    prove every peg: Point {
      are_equal(total_swept(peg, pieces + made), total_swept(peg, plots[..at + 1]))
    } by {
      land.totals_on(peg, pieces, made, total_swept(peg, plots[..at]), swept(peg, way_round(plot)))
    }

    pieces.append(made)
  }

  pieces
}

fn pieces_of(plot: [Point], fence: Fence) -> List<List<Point>> {
  claim every piece in result { stays_within(piece, plot) }
  claim every piece in result { not is_cut(piece, fence) }
  claim every line: Fence {
    if not is_cut(plot, line) {
      every piece in result { not is_cut(piece, line) }
    }
  }

  claim every peg: Point {
    are_equal(total_swept(peg, result), swept(peg, way_round(plot)))
  }

  if not fence.cuts(plot) { return [plot] }
  (right, left) = (part_beside(plot, fence.a, fence.b), part_beside(plot, fence.b, fence.a))
  prove every corner in plot {
    not coincide(fence.a, fence.b) or spread(fence.a, fence.b, corner) == 0
  } by {
    point.one_point_has_no_sides(fence.a, fence.b, corner)
  }

  prove every line: Fence {
    is_cut(plot, line) or not (is_cut(right, line) or is_cut(left, line))
  } by {
    uncut_is_beside(right, line)
    uncut_is_beside(left, line)
  }

  prove every peg: Point {
    are_equal(total_swept(peg, [right, left]), swept(peg, way_round(plot)))
  } by {
    land.two_sides_make_all(peg, plot, right, left, fence.a, fence.b)
  }

  [right, left]
}

proof fn uncut_is_beside(plot: [Point], line: Fence) {
  claim is_cut(plot, line) != (is_beside(plot, line.a, line.b) or is_beside(plot, line.b, line.a))
}

// A corner counts as being on the edge.
pub type Whereabouts = inside | on_edge | outside

// The corners go round with the land on their right, as a convex field's do and so its shares'.
pub fn whereabouts(spot: Point, plot: [Point]) -> Whereabouts {
  claim (result == :inside) == is_inside(spot, plot)
  claim (result == :on_edge) == is_on_edge(spot, plot)

  var found = Whereabouts.inside
  for at, corner in plot {
    invariant found != :outside and every edge in 0..at { inward(spot, plot, edge) >= 0 }
    invariant (found == :inside) == every edge in 0..at { inward(spot, plot, edge) > 0 }

    side = sign_of_side(corner, plot[(at + 1) % plot.size], spot)
    if side < 0 { return :outside }
    if side == 0 { found = :on_edge }
  }

  found
}

pub spec fn is_inside(spot: Point, plot: [Point]) -> Bool {
  every edge in 0..plot.size { inward(spot, plot, edge) > 0 }
}

pub spec fn is_on_edge(spot: Point, plot: [Point]) -> Bool {
  not is_inside(spot, plot) and every edge in 0..plot.size { inward(spot, plot, edge) >= 0 }
}

spec fn inward(spot: Point, plot: [Point], edge: Int) -> Int {
  require 0 <= edge < plot.size

  spread(plot[edge], plot[if edge == plot.size - 1 { 0 } else { edge + 1 }], spot)
}
