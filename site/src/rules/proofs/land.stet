// Why cutting a plot and measuring the piece gives the area that area.stet describes.
part of land

// The corners so far, with the one that the walk has reached if it's going to be kept.
spec fn kept(part: [Point], corner: Point, a: Point, b: Point) -> [Point] {
  if spread(a, b, corner) >= 0 { part + [corner] } else { part }
}

// The piece has the land that's beside the line, as far as the path goes. Where the path starts or
// ends on the wrong side, the piece starts or ends on the line, so closing it there adds no land.
spec fn follows(piece: [Point], path: [Point], a: Point, b: Point) -> Bool {
  opaque

  path.size > 0
    and are_equal(swept(a, piece), swept_beside(a, b, path))
    and stands_for(piece.first(), path[0], a, b)
    and stands_for(piece.last(), path[path.size - 1], a, b)
}

spec fn stands_for(end: Point?, corner: Point, a: Point, b: Point) -> Bool {
  if spread(a, b, corner) >= 0 { return end == corner }
  if end is some(spot) { are_in_line(a, b, spot) } else { true }
}

proof fn follows_uncut_bank(piece: [Point], path: [Point], next: Point, a: Point, b: Point) {
  require follows(piece, path, a, b)
  require spread(a, b, path[path.size - 1]) * spread(a, b, next) >= 0
  claim follows(kept(piece, next, a, b), path + [next], a, b)

  corner = path[path.size - 1]
  (before, added) = (swept_beside(a, b, path), wedge(a, b, corner, next))
  if spread(a, b, corner) >= 0 and spread(a, b, next) >= 0 {
    sweeps_on(a, piece, next, before, added)
  } else {
    prove added == whole(0)
    if spread(a, b, next) == 0 { sweeps_along_line(piece, next, before, a, b, corner) }
  }
}

proof fn follows_cut_bank(
  piece: [Point],
  path: [Point],
  cut: Point,
  next: Point,
  a: Point,
  b: Point,
) {
  require follows(piece, path, a, b)
  require spread(a, b, path[path.size - 1]) * spread(a, b, next) < 0
  require are_in_line(a, b, cut) and are_in_line(path[path.size - 1], next, cut)
  claim follows(kept(piece + [cut], next, a, b), path + [next], a, b)

  corner = path[path.size - 1]
  (before, added) = (swept_beside(a, b, path), wedge(a, b, corner, next))
  prove swept_beside(a, b, path + [next]) == sum(before, added)
  cut_bank(a, b, corner, next, cut)
  if spread(a, b, corner) > 0 {
    sweeps_on(a, piece, cut, before, added)
  } else {
    prove spread(a, b, corner) < 0 and spread(a, b, next) > 0
    sweeps_along_line(piece, cut, before, a, b, corner)
    sweeps_on(a, piece + [cut], next, before, added)
  }
}

proof fn closes_piece(part: [Point], plot: [Point], a: Point, b: Point) {
  require plot.size > 0 and follows(kept(part, plot[0], a, b), way_round(plot), a, b)
  claim are_equal(swept(a, way_round(part)), swept_beside(a, b, way_round(plot)))

  if part.size > 0 and spread(a, b, plot[0]) < 0 {
    sweeps_along_line(part, part[0], swept_beside(a, b, way_round(plot)), a, b, plot[0])
  }
}

proof fn sweeps_on(peg: Point, path: [Point], next: Point, before: Ratio, added: Ratio) {
  require path.size > 0 and are_equal(swept(peg, path), before)
  require are_equal(triangle(peg, path[path.size - 1], next), added)
  claim are_equal(swept(peg, path + [next]), sum(before, added))

  ratio.equal_sums(swept(peg, path), triangle(peg, path[path.size - 1], next), before, added)
}

// `aside` is off the line, which shows that a and b are different points.
proof fn sweeps_along_line(
  path: [Point],
  next: Point,
  before: Ratio,
  a: Point,
  b: Point,
  aside: Point,
) {
  require spread(a, b, aside) < 0 and stands_for(path.last(), aside, a, b)
  require are_in_line(a, b, next) and are_equal(swept(a, path), before)
  claim are_equal(swept(a, path + [next]), before)

  if path.size > 0 {
    point.one_point_has_no_sides(a, b, aside)
    point.line_has_no_area(a, b, path[path.size - 1], next)
  }
}

// Triangles fanned out from the first corner hold the same land as a string sweeps from any peg.
proof fn fan_is_area(total: Ratio, plot: [Point], peg: Point) {
  require plot.size > 0 and are_equal(total, swept(plot[0], plot))
  claim are_equal(total, swept(peg, way_round(plot)))

  (first, last) = (plot[0], plot[plot.size - 1])
  moves_peg(first, peg, plot)
  closing = triangle(peg, last, first)
  ratio.equal_sums(
    swept(peg, plot),
    sum(triangle(peg, first, first), closing),
    swept(peg, plot),
    closing,
  )
  ratio.equal_in_turn(
    swept(first, plot),
    sum(swept(peg, plot), sum(triangle(peg, first, first), closing)),
    swept(peg, way_round(plot)),
  )
}

// Moving the peg only changes what's swept by a triangle at each end of the path.
proof fn moves_peg(from: Point, to: Point, path: [Point]) {
  require path.size > 0

  spec last = path.size - 1
  spec ends = sum(triangle(to, from, path[0]), triangle(to, path[last], from))
  claim are_equal(swept(from, path), sum(swept(to, path), ends))

  if last > 0 {
    (p, q) = (path[last - 1], path[last])
    moves_peg(from, to, path[..last])
    either_diagonal(to, p, q, from)
    regroup(
      swept(from, path[..last]),
      swept(to, path[..last]),
      triangle(to, from, path[0]),
      triangle(to, p, from),
      triangle(from, p, q),
      triangle(to, p, q),
      triangle(to, q, from),
    )
  }
}

// Four corners hold the same land, whichever diagonal cuts it into triangles.
proof fn either_diagonal(a: Point, b: Point, c: Point, d: Point) {
  claim are_equal(
    sum(triangle(a, b, d), triangle(d, b, c)),
    sum(triangle(a, b, c), triangle(a, c, d)),
  )

  (aw, bw, cw, dw) = (a.w.value(), b.w.value(), c.w.value(), d.w.value())
  over_common_bottom(
    spread(a, b, d),
    spread(d, b, c),
    spread(a, b, c),
    spread(a, c, d),
    aw,
    bw,
    cw,
    dw,
  )
}

proof fn over_common_bottom(
  abd: Int,
  dbc: Int,
  abc: Int,
  acd: Int,
  a: Int,
  b: Int,
  c: Int,
  d: Int,
) {
  require a > 0 and b > 0 and c > 0 and d > 0
  require abd * c + dbc * a == abc * d + acd * b

  spec one_way = sum(Ratio { top: abd, bottom: a * b * d }, Ratio { top: dbc, bottom: d * b * c })
  spec other_way = sum(Ratio { top: abc, bottom: a * b * c }, Ratio { top: acd, bottom: a * c * d })
  claim are_equal(one_way, other_way)

  prove are_equal(one_way, Ratio { top: abd * c + dbc * a, bottom: a * b * c * d })
  prove are_equal(other_way, Ratio { top: abc * d + acd * b, bottom: a * b * c * d })
  ratio.equal_in_turn(one_way, Ratio { top: abd * c + dbc * a, bottom: a * b * c * d }, other_way)
}

proof fn regroup(x: Ratio, y: Ratio, f: Ratio, a: Ratio, b: Ratio, c: Ratio, d: Ratio) {
  require are_equal(x, sum(y, sum(f, a))) and are_equal(sum(a, b), sum(c, d))
  claim are_equal(sum(x, b), sum(sum(y, c), sum(f, d)))

  ratio.equal_sums(x, b, sum(y, sum(f, a)), b)
  prove sum(sum(y, sum(f, a)), b) == sum(sum(y, f), sum(a, b))
  prove sum(sum(y, f), sum(c, d)) == sum(sum(y, c), sum(f, d))
  ratio.equal_in_turn(sum(x, b), sum(sum(y, f), sum(a, b)), sum(sum(y, f), sum(c, d)))
}

// Where a bank is cut, the triangle on the part that's kept is the bank's wedge.
proof fn cut_bank(a: Point, b: Point, from: Point, to: Point, cut: Point) {
  require spread(a, b, from) * spread(a, b, to) < 0
  require spread(a, b, cut) == 0 and spread(from, to, cut) == 0
  claim if spread(a, b, from) > 0 { are_equal(triangle(a, from, cut), wedge(a, b, from, to)) }
  claim if spread(a, b, to) > 0 { are_equal(triangle(a, cut, to), wedge(a, b, from, to)) }

  (first, second, both) = (spread(a, from, cut), spread(a, cut, to), spread(a, from, to))

  // The two triangles are in proportion to the distances of the bank's ends from the line.
  prove spread(a, b, from) * second + spread(a, b, to) * first == spread(a, b, cut) * both

  // Together they make the triangle on the whole bank.
  prove first * to.w.value() + second * from.w.value() + spread(from, to, cut) * a.w.value()
    == both * cut.w.value()
  in_proportion(
    first,
    second,
    both,
    spread(a, b, from),
    spread(a, b, to),
    a.w.value(),
    from.w.value(),
    to.w.value(),
    cut.w.value(),
  )
}

proof fn in_proportion(
  first: Int,
  second: Int,
  both: Int,
  near: Int,
  far: Int,
  a: Int,
  from: Int,
  to: Int,
  cut: Int,
) {
  require a > 0 and from > 0 and to > 0 and cut > 0 and near * far < 0
  require near * second + far * first == 0 and first * to + second * from == both * cut

  spec all = Ratio { top: both, bottom: a * from * to }
  claim if near > 0 {
    are_equal(Ratio { top: first, bottom: a * from * cut }, product(all, Ratio {
      top: near * to,
      bottom: near * to - far * from,
    }))
  }

  claim if far > 0 {
    are_equal(Ratio { top: second, bottom: a * cut * to }, product(all, Ratio {
      top: far * from,
      bottom: far * from - near * to,
    }))
  }
}

// The rest is arithmetic, with no points in it.

proof fn is_true_share(share: Ratio, right: Ratio, all: Ratio, true_right: Ratio, true_all: Ratio) {
  require all.top != 0 and are_equal(product(share, all), right)
  require are_equal(right, true_right) and are_equal(all, true_all)
  claim true_all.top != 0 and are_equal(product(share, true_all), true_right)

  ratio.equal_products(share, true_all, share, all)
}

proof fn rest_is_other_side(rest: Ratio, share: Ratio, right: Ratio, all: Ratio) {
  require are_equal(product(share, all), right) and are_equal(sum(rest, share), whole(1))
  claim are_equal(sum(product(rest, all), right), all)
  claim if share.bottom > 0 and rest.bottom > 0 and 2 * share.top > share.bottom {
    2 * rest.top <= rest.bottom
  }

  ratio.equal_sums(product(rest, all), right, product(rest, all), product(share, all))
  prove product(whole(1), all) == all
}

proof fn only_two_shares(share: Ratio, right: Ratio, all: Ratio) {
  require all.top != 0

  spec on_right = Ratio { top: right.top * all.bottom, bottom: right.bottom * all.top }
  claim are_equal(product(share, all), right) == are_equal(share, on_right)
  claim are_equal(sum(product(share, all), right), all)
    == are_equal(share, Ratio { top: on_right.bottom - on_right.top, bottom: on_right.bottom })
}

proof fn one_is_smaller(share: Ratio, count: Int, one: Ratio) {
  spec other = Ratio { top: one.bottom - one.top, bottom: one.bottom }

  require count >= 2 and share.bottom > 0 and 2 * share.top <= share.bottom
  require are_equal(share, one) or are_equal(share, other)

  spec wanted = Ratio { top: 1, bottom: count }
  claim (are_equal(wanted, one) or are_equal(wanted, other)) == are_equal(share, wanted)
}
