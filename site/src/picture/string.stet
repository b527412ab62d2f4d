// The scribe's string, in the hand and just after it's been snapped against the clay.
import math { tau }
import ./sketch { Segment }

// The string sags until its loose end reaches a mark. Then it shows the line that it would press.
pub view String(ends: Segment, is_taut: Bool) {
  middle = ends.from.toward(ends.to, 0.5)
  sag = if is_taut { 0.0 } else { min(ends.from.distance(ends.to) * 0.16, 60.0) }
  path = "M{ends.from.coordinates()}Q{middle.x} {middle.y + sag} {ends.to.coordinates()}"

  <g class="string" class.taut={is_taut}>
    if is_taut { <path class="promise" d={ends.across().path()}/> }
    <path class="shadow" d={path}/>
    <path class="cord" d={path}/>
    <path class="twist" d={path}/>
  </g>
}

// It's laid along the x axis, so that the style sheet can shake it up and down.
pub view Twang(ends: Segment) {
  length = ends.from.distance(ends.to)
  degrees = (ends.to.y - ends.from.y).atan2(ends.to.x - ends.from.x) * 360.0 / tau

  <g transform="translate({ends.from.coordinates()}) rotate({degrees})">
    <path class="twang" d="M0 0Q{length / 2.0} {min(length / 10.0, 36.0)} {length} 0"/>
  </g>
}
