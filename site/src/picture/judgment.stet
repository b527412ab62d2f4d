// What the master draws on a tablet once he's judged it.
import ../rules/goal { Answer, Goal, Portion, Way }
import ../rules/land { part_beside, sign_of_side }
import ../rules/point { Point }
import ../rules/shares { Fence, shares_left }
import ./sketch { Segment, outline, place }

// This goes under the grooves. It never shows where the right answer is unless it's been found.
pub view Judgment(goal: Goal, answer: Answer, is_correct: Bool) {
  <g class="judgment" class.wrong={not is_correct}>
    match answer {
      :mark(spot) => {
        if is_correct and goal is :way(way) { <EqualParts way={way}/> }
        <circle class="answer" cx={place(spot).x} cy={place(spot).y} r="16"/>
      }
      :line(a, b) => {
        if goal is :portion(portion) { <TwoShares portion={portion} a={a} b={b}/> }
        <path class="answer" class.canal={goal is :canal(_)} d={right_across(a, b)}/>
      }
      :fences(fences) => {
        if goal is :division(division) { <ManyShares field={division.field} fences={fences}/> }
        for at, fence in fences key at { <path class="answer" d={right_across(fence.a, fence.b)}/> }
      }
    }
  </g>
}

fn right_across(a: Point, b: Point) -> Text {
  Segment { from: place(a), to: place(b) }.across().path()
}

view EqualParts(way: Way) {
  (from, to) = (place(way.from), place(way.to))

  for part in 0..max(way.part, way.whole) {
    start = from.toward(to, F64(part) / F64(way.whole))
    end = from.toward(to, F64(part + 1) / F64(way.whole))
    <path class="part" class.other={part % 2 == 1} d={Segment { from: start, to: end }.path()}/>
  }
}

view TwoShares(portion: Portion, a: Point, b: Point) {
  if portion.plots.first() is some(field) {
    <path class="share" d={outline(part_beside(field, a, b))}/>
    <path class="share other" d={outline(part_beside(field, b, a))}/>
  }
}

// Neighbors are on different sides of just one fence, so two tints always tell them apart.
view ManyShares(field: [Point], fences: [Fence]) {
  for at, share in shares_left(field, fences) key at {
    crossed = fences.count(fence => share.any(corner => sign_of_side(fence.a, fence.b, corner) < 0))
    <path class="share" class.other={crossed % 2 == 1} d={outline(share)}/>
  }
}

// The master's seal is the eight-pointed star, in a corner of the clay.
pub view Seal() {
  <g transform="translate({sketch.seal_middle.coordinates()})">
    <g class="seal">
      <circle r={sketch.seal_radius}/>
      <circle class="rim" r="39"/>
      for turn in 0..8 {
        <path transform="rotate({turn * 45})" d="M0-34 6-12 0-3-6-12Z"/>
      }
    </g>
  </g>
}
