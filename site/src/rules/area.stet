// What claims mean by an area. The code cuts a plot and measures the piece, but these never cut
// one or work out a crossing, so a slip in the code can't be in them too. Every area here is
// doubled, and its sign depends on which way round the corners go.
import ./point { Point, spread }
import ./ratio { Ratio, are_equal, product, sum, whole }

pub spec fn triangle(a: Point, b: Point, c: Point) -> Ratio {
  Ratio { top: spread(a, b, c), bottom: a.w.value() * b.w.value() * c.w.value() }
}

// The land that a string sweeps over, with one end at the peg, as the other goes along the path.
pub spec fn swept(peg: Point, path: [Point]) -> Ratio {
  if path.size < 2 { return whole(0) }
  last = path.size - 1
  sum(swept(peg, path[..last]), triangle(peg, path[last - 1], path[last]))
}

// The same for a peg at a, counting just the land on the right of the line from a to b.
pub spec fn swept_beside(a: Point, b: Point, path: [Point]) -> Ratio {
  if path.size < 2 { return whole(0) }
  last = path.size - 1
  sum(swept_beside(a, b, path[..last]), wedge(a, b, path[last - 1], path[last]))
}

// A line through a triangle's tip divides it just as it divides the bank that faces the tip.
pub spec fn wedge(a: Point, b: Point, from: Point, to: Point) -> Ratio {
  // These are in proportion to how far the bank's ends are to the right of the line.
  (near, far) = (spread(a, b, from) * to.w.value(), spread(a, b, to) * from.w.value())
  if near >= 0 and far >= 0 { return triangle(a, from, to) }
  if near <= 0 and far <= 0 { return whole(0) }
  product(triangle(a, from, to), Ratio {
    top: max(near, far),
    bottom: max(near, far) - min(near, far),
  })
}

// The path that goes round a plot and back to its first corner.
pub spec fn way_round(plot: [Point]) -> [Point] {
  if plot.size == 0 { plot } else { plot + [plot[0]] }
}

pub spec fn total_swept(peg: Point, plots: [List<Point>]) -> Ratio {
  plot = plots.last() else return whole(0)
  sum(total_swept(peg, plots[..plots.size - 1]), swept(peg, way_round(plot)))
}

// This much of the plot is on one side of the line, or else on the other.
pub spec fn cuts_off(share: Ratio, plot: [Point], a: Point, b: Point) -> Bool {
  (all, right) = (swept(a, way_round(plot)), swept_beside(a, b, way_round(plot)))
  are_equal(product(share, all), right) or are_equal(sum(product(share, all), right), all)
}

// The piece has this much of the plot's land.
pub spec fn is_part(part: Ratio, piece: [Point], plot: [Point]) -> Bool {
  plot.size > 0
    and are_equal(product(part, swept(plot[0], way_round(plot))), swept(plot[0], way_round(piece)))
}
