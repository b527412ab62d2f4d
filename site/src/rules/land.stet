// How a line shares out a plot of land. A plot is a list of its corners, in order.
import ./fraction { Fraction }
import ./point { Point, crossing, side }

// The part of the plot that's on the right hand of someone who walks from a to b. If that's in
// several pieces, they're joined along the line by strips that have no area.
pub fn part_beside(plot: [Point], a: Point, b: Point) -> List<Point> {
  var part = List<Point>()
  for at, corner in plot {
    next = plot[(at + 1) % plot.size]
    (here, there) = (side(a, b, corner).sign(), side(a, b, next).sign())
    if here >= 0 { part.push(corner) }
    if here * there < 0 {
      part.push(crossing(a, b, corner, next) else panic("a bank that changes sides crosses"))
    }
  }

  part
}

// The fraction of the plot that's in the smaller part, once the line has cut it.
pub fn smaller_share(plot: [Point], a: Point, b: Point) -> Fraction {
  share = doubled_area(part_beside(plot, a, b)).over(doubled_area(plot))
  if share.is_over_half() { share.rest() } else { share }
}

// Its sign depends on which way round the corners go.
fn doubled_area(plot: [Point]) -> Fraction {
  var total = Fraction(0)
  for at in 2..plot.size {
    (a, b, c) = (plot[0], plot[at - 1], plot[at])
    total = total.plus(Fraction.ratio(side(a, b, c), a.w.mul(b.w).mul(c.w)))
  }

  total
}
