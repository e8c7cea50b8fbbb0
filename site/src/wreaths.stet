// A row of three olive wreaths, of which some have been won.

pub view Wreaths(won: Int) {
  <span class="wreaths" role="img" aria-label="{won} of 3 wreaths">
    for place in 1..=3 {
      <svg viewBox="-12 -12 24 24" class.won={place <= won}>
        for side in [-1, 1] {
          for leaf in 0..5 {
            <path
              d="M0,8.5 q3,-4.4 7,-3.4 q-1,2 -4,3 q3,0 5,1.6 q-4,2 -8,-1.2Z"
              transform="scale({side} 1) rotate({-30 * leaf})"
            />
          }
        }
      </svg>
    }
  </span>
}
