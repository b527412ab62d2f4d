// How many lines have been used, in words and as a row of wedges.

pub view Tally(used: Int, target: Int) {
  <div class="tally">
    <span class="wedges" aria-hidden="true">
      for count in 1..=max(used, target) {
        <svg viewBox="0 0 14 30" class.used={count <= used} class.extra={count > target}>
          <path d="M1 1Q7 4 13 1Q8 8 7 29Q6 8 1 1Z"/>
        </svg>
      }
    </span>
    <p>"{used.with_noun("line", "lines")}, target {target}"</p>
  </div>
}
