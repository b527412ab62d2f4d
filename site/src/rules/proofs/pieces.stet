// Why the two pieces of a cut plot stay within it, and have just its land between them.
part of land

// Any line that has the whole plot on one side has the piece there too.
pub spec fn stays_within(piece: [Point], plot: [Point]) -> Bool {
  every c: Point {
    every d: Point {
      if is_beside(plot, c, d) { is_beside(piece, c, d) }
    }
  }
}

proof fn cut_stays_within(
  piece: [Point],
  plot: [Point],
  from: Point,
  to: Point,
  cut: Point,
  a: Point,
  b: Point,
) {
  require stays_within(piece, plot) and plot.has(from) and plot.has(to)
  require spread(a, b, from) * spread(a, b, to) < 0
  require are_in_line(a, b, cut) and are_in_line(from, to, cut)
  claim stays_within(piece + [cut], plot)

  prove every c: Point {
    every d: Point {
      if is_beside(plot, c, d) { spread(c, d, cut) >= 0 }
    }
  } by {
    cut_is_between(from, to, cut, a, b, c, d)
  }
}

proof fn cut_is_between(
  from: Point,
  to: Point,
  cut: Point,
  a: Point,
  b: Point,
  c: Point,
  d: Point,
) {
  require spread(a, b, from) * spread(a, b, to) < 0
  require are_in_line(a, b, cut) and are_in_line(from, to, cut)
  require spread(c, d, from) >= 0 and spread(c, d, to) >= 0
  claim spread(c, d, cut) >= 0

  // The cut is a weighted mean of the bank's ends.
  (near, far) = (spread(a, b, from), spread(a, b, to))
  weight = near * to.w.value() - far * from.w.value()
  prove cut.x.value() * weight == cut.w.value() * (near * to.x.value() - far * from.x.value())
  prove cut.y.value() * weight == cut.w.value() * (near * to.y.value() - far * from.y.value())
  prove spread(c, d, cut) * weight
    == cut.w.value() * (near * spread(c, d, to) - far * spread(c, d, from))
  mean_keeps_sign(
    spread(c, d, cut),
    spread(c, d, from),
    spread(c, d, to),
    near,
    far,
    weight,
    cut.w.value(),
  )
}

proof fn mean_keeps_sign(mean: Int, from: Int, to: Int, near: Int, far: Int, weight: Int, w: Int) {
  require from >= 0 and to >= 0 and w > 0
  require (near > 0 and far < 0 and weight > 0) or (near < 0 and far > 0 and weight < 0)
  require mean * weight == w * (near * to - far * from)
  claim mean >= 0
}

pub proof fn two_sides_make_all(
  peg: Point,
  plot: [Point],
  right: [Point],
  left: [Point],
  a: Point,
  b: Point,
) {
  require are_equal(swept(a, way_round(right)), swept_beside(a, b, way_round(plot)))
  require are_equal(swept(b, way_round(left)), swept_beside(b, a, way_round(plot)))
  require plot.size > 0 and not coincide(a, b)

  spec both = sum(swept(peg, way_round(right)), swept(peg, way_round(left)))
  claim are_equal(both, swept(peg, way_round(plot)))

  path = way_round(plot)
  (on_right, on_left) = (swept_beside(a, b, path), swept_beside(b, a, path))
  any_peg(on_right, right, a, peg)
  any_peg(on_left, left, b, peg)
  ratio.equal_sums(swept(peg, way_round(right)), swept(peg, way_round(left)), on_right, on_left)
  sweeps_both_sides(a, b, path)
  cancels(sum(on_right, on_left), swept(a, path), gap(a, b, plot[0]))
  ratio.equal_in_turn(both, sum(on_right, on_left), swept(a, path))

  // That was for a peg at a, but the way round a plot sweeps the same land from anywhere.
  any_peg(both, plot, a, peg)
}

proof fn any_peg(total: Ratio, plot: [Point], first: Point, second: Point) {
  require are_equal(total, swept(first, way_round(plot)))
  claim are_equal(total, swept(second, way_round(plot)))

  if plot.size > 0 {
    fan = swept(plot[0], plot)
    fan_is_area(fan, plot, first)
    ratio.equal_in_turn(total, swept(first, way_round(plot)), fan)
  }
}

// On the left the peg is at b and not at a, which leaves this triangle between the two strings.
spec fn gap(a: Point, b: Point, corner: Point) -> Ratio {
  if spread(a, b, corner) < 0 { triangle(a, corner, b) } else { whole(0) }
}

spec fn minus(area: Ratio) -> Ratio { Ratio { top: -area.top, bottom: area.bottom } }

proof fn sweeps_both_sides(a: Point, b: Point, path: [Point]) {
  require path.size > 0 and not coincide(a, b)

  spec last = path.size - 1
  spec ends = sum(minus(gap(a, b, path[0])), gap(a, b, path[last]))
  claim are_equal(
    sum(swept_beside(a, b, path), swept_beside(b, a, path)),
    sum(swept(a, path), ends),
  )

  if last > 0 {
    (p, q) = (path[last - 1], path[last])
    (right, left) = (swept_beside(a, b, path[..last]), swept_beside(b, a, path[..last]))
    wedges = sum(wedge(a, b, p, q), wedge(b, a, p, q))
    sweeps_both_sides(a, b, path[..last])
    both_wedges(a, b, p, q)
    regroup(
      sum(right, left),
      swept(a, path[..last]),
      minus(gap(a, b, path[0])),
      gap(a, b, p),
      wedges,
      triangle(a, p, q),
      gap(a, b, q),
    )
    swaps_middle(right, wedge(a, b, p, q), left, wedge(b, a, p, q))
  }
}

proof fn both_wedges(a: Point, b: Point, p: Point, q: Point) {
  require not coincide(a, b)

  spec wedges = sum(wedge(a, b, p, q), wedge(b, a, p, q))
  claim are_equal(sum(gap(a, b, p), wedges), sum(triangle(a, p, q), gap(a, b, q)))

  (to_p, to_q) = (spread(a, b, p), spread(a, b, q))
  (aw, bw, pw, qw) = (a.w.value(), b.w.value(), p.w.value(), q.w.value())
  prove spread(b, a, p) == -to_p and spread(a, p, b) == -to_p
  prove spread(b, a, q) == -to_q and spread(a, q, b) == -to_q
  if to_p == 0 and to_q == 0 { point.line_has_no_area(a, b, p, q) }
  wedges_in_numbers(spread(a, p, q), spread(b, p, q), to_p, to_q, aw, bw, pw, qw)
}

pub proof fn totals_on(
  peg: Point,
  plots: [List<Point>],
  more: [List<Point>],
  before: Ratio,
  added: Ratio,
) {
  require are_equal(total_swept(peg, plots), before) and are_equal(total_swept(peg, more), added)
  claim are_equal(total_swept(peg, plots + more), sum(before, added))

  totals_join(peg, plots, more)
  ratio.equal_sums(total_swept(peg, plots), total_swept(peg, more), before, added)
}

proof fn totals_join(peg: Point, plots: [List<Point>], more: [List<Point>]) {
  claim total_swept(peg, plots + more) == sum(total_swept(peg, plots), total_swept(peg, more))

  if more.size > 0 { totals_join(peg, plots, more[..more.size - 1]) }
}

// The rest is arithmetic, with no points in it.

spec fn portion(all: Ratio, near: Int, far: Int) -> Ratio {
  if near >= 0 and far >= 0 { return all }
  if near <= 0 and far <= 0 { return whole(0) }
  product(all, Ratio { top: max(near, far), bottom: max(near, far) - min(near, far) })
}

proof fn wedges_in_numbers(
  from_a: Int,
  from_b: Int,
  to_p: Int,
  to_q: Int,
  a: Int,
  b: Int,
  p: Int,
  q: Int,
) {
  require a > 0 and b > 0 and p > 0 and q > 0 and from_b * a - from_a * b == to_p * q - to_q * p
  require if to_p == 0 and to_q == 0 { from_a == 0 }

  spec all = Ratio { top: from_a, bottom: a * p * q }
  spec right = portion(all, to_p * q, to_q * p)
  spec left = portion(Ratio { top: from_b, bottom: b * p * q }, -to_p * q, -to_q * p)
  spec first = if to_p < 0 { Ratio { top: -to_p, bottom: a * p * b } } else { whole(0) }
  spec second = if to_q < 0 { Ratio { top: -to_q, bottom: a * q * b } } else { whole(0) }
  claim are_equal(sum(first, sum(right, left)), sum(all, second))

  (near, far) = (to_p * q, to_q * p)
  bottom = a * b * p * q
  (from_gap, to_gap) = (max(-near, 0), max(-far, 0))
  wedges = Ratio { top: from_a * b + to_gap - from_gap, bottom }
  portions_add_up(from_a, from_b, near, far, a, b, p * q)
  ratio.equal_sums(first, sum(right, left), Ratio { top: from_gap, bottom }, wedges)
  ratio.equal_sums(all, second, Ratio { top: from_a * b, bottom }, Ratio { top: to_gap, bottom })
  ratio.equal_in_turn(
    sum(first, sum(right, left)),
    sum(Ratio { top: from_gap, bottom }, wedges),
    sum(all, second),
  )
}

proof fn portions_add_up(from_a: Int, from_b: Int, near: Int, far: Int, a: Int, b: Int, w: Int) {
  require a > 0 and b > 0 and w > 0 and from_b * a - from_a * b == near - far
  require if near == 0 and far == 0 { from_a == 0 }

  spec right = portion(Ratio { top: from_a, bottom: a * w }, near, far)
  spec left = portion(Ratio { top: from_b, bottom: b * w }, -near, -far)
  spec both = Ratio { top: from_a * b + max(-far, 0) - max(-near, 0), bottom: a * b * w }
  claim are_equal(sum(right, left), both)

  if near > 0 and far < 0 {
    weighted_mean(from_a, from_b, near, -far, near - far, both.top, a, b, w)
  } else if near < 0 and far > 0 {
    weighted_mean(from_a, from_b, far, -near, far - near, both.top, a, b, w)
  }
}

proof fn weighted_mean(
  x: Int,
  y: Int,
  of_x: Int,
  of_y: Int,
  all: Int,
  mean: Int,
  a: Int,
  b: Int,
  w: Int,
) {
  require a > 0 and b > 0 and w > 0 and all > 0 and x * b * of_x + y * a * of_y == mean * all

  spec first = Ratio { top: x * of_x, bottom: a * w * all }
  spec second = Ratio { top: y * of_y, bottom: b * w * all }
  claim are_equal(sum(first, second), Ratio { top: mean, bottom: a * b * w })

  prove sum(first, second).top == mean * all * w * all
}

proof fn swaps_middle(a: Ratio, b: Ratio, c: Ratio, d: Ratio) {
  claim sum(sum(a, b), sum(c, d)) == sum(sum(a, c), sum(b, d))
}

proof fn cancels(total: Ratio, all: Ratio, end: Ratio) {
  require are_equal(total, sum(all, sum(minus(end), end)))
  claim are_equal(total, all)
}

proof fn only_one_part(part: Ratio, found: Ratio, own: Ratio, all: Ratio) {
  require all.top != 0 and are_equal(product(found, all), own)
  claim are_equal(product(part, all), own) == are_equal(part, found)

  only_two_shares(found, own, all)
  exact = Ratio { top: own.top * all.bottom, bottom: own.bottom * all.top }
  if are_equal(part, exact) { ratio.equal_in_turn(part, exact, found) }
}
