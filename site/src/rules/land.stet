// How a line shares out a plot of land. A plot is a list of its corners, in order.
import ./area { cuts_off, is_part, swept, swept_beside, total_swept, triangle, way_round, wedge }
import ./fraction { Fraction }
import ./point { Point, are_in_line, coincide, crossing, side, spread }
import ./ratio { Ratio, are_equal, product, sum, whole }

part proofs/land
part proofs/pieces

// None of the plot is on the left hand of someone who walks from a to b.
pub spec fn is_beside(plot: [Point], a: Point, b: Point) -> Bool {
  every corner in plot { spread(a, b, corner) >= 0 }
}

// The part of the plot that's on the right hand of someone who walks from a to b. If that's in
// several pieces, they're joined along the line by strips that have no area.
pub fn part_beside(plot: [Point], a: Point, b: Point) -> List<Point> {
  claim are_equal(swept(a, way_round(result)), swept_beside(a, b, way_round(plot)))
  claim every corner in result { spread(a, b, corner) >= 0 }
  claim stays_within(result, plot)

  spec path = way_round(plot)
  var part = List<Point>()
  for at, corner in plot {
    invariant if plot.size > 0 { follows(kept(part, path[at], a, b), path[..at + 1], a, b) }
    invariant stays_within(part, plot)

    next = plot[(at + 1) % plot.size]
    spec piece = kept(part, corner, a, b)
    (here, there) = (sign_of_side(a, b, corner), sign_of_side(a, b, next))
    prove (here * there < 0) == (spread(a, b, corner) * spread(a, b, next) < 0)
    if here >= 0 { part.push(corner) }
    if here * there < 0 {
      cut = crossing(a, b, corner, next) else panic("a bank that changes sides crosses")
      proof follows_cut_bank(piece, path[..at + 1], cut, next, a, b)
      proof cut_stays_within(part, plot, corner, next, cut, a, b)
      part.push(cut)
    } else {
      proof follows_uncut_bank(piece, path[..at + 1], next, a, b)
    }
  }

  proof if plot.size > 0 { closes_piece(part, plot, a, b) }
  part
}

pub fn sign_of_side(a: Point, b: Point, corner: Point) -> Int {
  claim (result < 0) == (spread(a, b, corner) < 0) and (result > 0) == (spread(a, b, corner) > 0)

  side(a, b, corner).sign()
}

// The fraction of the plot that's in the smaller part, once the line has cut it.
pub fn smaller_share(plot: [Point], a: Point, b: Point) -> Fraction {
  claim swept(a, way_round(plot)).top != 0
  claim cuts_off(result.value(), plot, a, b) and 2 * result.top.value() <= result.bottom.value()

  part = part_beside(plot, a, b)
  (right, all) = (doubled_area(part), doubled_area(plot))
  share = right.over(all)
  spec (true_right, true_all) = (swept_beside(a, b, way_round(plot)), swept(a, way_round(plot)))
  proof is_true_share(share.value(), right.value(), all.value(), true_right, true_all)
  if not share.is_over_half() { return share }
  rest = share.rest()
  proof rest_is_other_side(rest.value(), share.value(), true_right, true_all)
  rest
}

// The fraction of the plot's land that the piece has.
pub fn part_of(piece: [Point], plot: [Point]) -> Fraction {
  claim is_part(result.value(), piece, plot)
  claim every part: Ratio {
    is_part(part, piece, plot) == are_equal(part, result.value())
  }

  (own, all) = (doubled_area(piece), doubled_area(plot))
  share = own.over(all)

  // The plot has some land, so it has a first corner to be the peg.
  prove are_equal(all.value(), swept(Point(0, 0), way_round(plot)))
  spec (true_own, true_all) = (swept(plot[0], way_round(piece)), swept(plot[0], way_round(plot)))
  proof is_true_share(share.value(), own.value(), all.value(), true_own, true_all)
  prove every part: Ratio { is_part(part, piece, plot) == are_equal(part, share.value()) } by {
    only_one_part(part, share.value(), true_own, true_all)
  }

  share
}

// Its sign depends on which way round the corners go.
fn doubled_area(plot: [Point]) -> Fraction {
  claim every peg: Point { are_equal(result.value(), swept(peg, way_round(plot))) }

  var total = Fraction(0)
  for at in 2..plot.size {
    invariant if plot.size >= 2 { are_equal(total.value(), swept(plot[0], plot[..at])) }

    (a, b, c) = (plot[0], plot[at - 1], plot[at])
    added = Fraction.ratio(side(a, b, c), a.w.mul(b.w).mul(c.w))
    spec before = total.value()
    proof sweeps_on(a, plot[..at], c, before, added.value())
    total = total.plus(added)
  }

  prove every peg: Point { are_equal(total.value(), swept(peg, way_round(plot))) } by {
    if plot.size > 0 { fan_is_area(total.value(), plot, peg) }
  }

  total
}

// If either share is 1/count then the smaller one is, so that's all that the judge has to look at.
pub proof fn smaller_share_decides(share: Ratio, count: Int, plot: [Point], a: Point, b: Point) {
  require count >= 2 and share.bottom > 0 and 2 * share.top <= share.bottom
  require swept(a, way_round(plot)).top != 0 and cuts_off(share, plot, a, b)

  spec wanted = Ratio { top: 1, bottom: count }
  claim cuts_off(wanted, plot, a, b) == are_equal(share, wanted)

  (right, all) = (swept_beside(a, b, way_round(plot)), swept(a, way_round(plot)))
  only_two_shares(share, right, all)
  only_two_shares(wanted, right, all)
  one_is_smaller(share, count, Ratio {
    top: right.top * all.bottom,
    bottom: right.bottom * all.top,
  })
}
