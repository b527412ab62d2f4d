// A tablet's number in its top margin, as a scribe would press it: a corner wedge for each ten, and
// an upright wedge for each one.

const spacing = 17

pub view Numeral(number: Int) {
  (tens, ones) = (number / 10, number % 10)

  <g class="numeral" transform="translate(90 -34) scale(0.92)">
    for ten in 0..tens {
      <path
        class="ten"
        transform="translate({ten * 24} 0)"
        d="M0 15Q12 9 19 0Q12 15 19 30Q12 21 0 15Z"
      />
    }
    for one in 0..ones {
      <path
        class="one"
        transform="translate({tens * 24 + one * spacing} 0)"
        d="M0 0Q7 3 14 0Q9 8 7 30Q5 8 0 0Z"
      />
    }
  </g>
}
