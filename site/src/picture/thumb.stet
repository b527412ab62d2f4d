// The thumb that flattens an attempt. The clay under it is fresh already, so this is only a show.
import ../rules/tablet { Tablet }
import ./drawing { Lines }
import ./sketch

pub const smear_time = 2200ms

pub view Smear(tablet: Tablet) {
  <svg class="smear" viewBox={sketch.view_box} aria-hidden="true">
    <g class="smeared"><Lines tablet={tablet}/></g>
    for at in 0..5 {
      <g transform="translate({90 + at * 195} {if at % 2 == 0 { 230 } else { 480 }}) rotate(-16)">
        <g class="print" style.animation-delay="{250 + at * 170}ms">
          for ring in 1..=7 { <ellipse rx={ring * 9} ry={ring * 12}/> }
        </g>
      </g>
    }
    <g class="thumb">
      <g transform="rotate(-16)">
        <path
          class="skin"
          d="M-84 0C-84-150 84-150 84 0C84 90 98 150 94 210C88 330 130 520 170 900H-170C-120 520-84 330-94 210C-100 150-84 90-84 0Z"
        />
        <path class="nail" d="M-52-40C-50-118 50-118 52-40L50 30C40 72-40 72-50 30Z"/>
        <path
          class="crease"
          d="M-30 48Q0 20 30 48M-48 170Q0 152 48 170M-58 196Q0 190 58 196M-44 222Q0 236 44 222"
        />
      </g>
    </g>
  </svg>
}
