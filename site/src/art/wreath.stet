// A ring of laurel and white flowers, tied with a black ribbon. It's drawn resting at the origin.

pub view Wreath() {
  <g class="sprite">
    <g transform="translate(0 -22)" stroke-width="1">
      <circle r="13" fill="none" stroke-width="8"/>
      <circle r="13" fill="none" stroke="#3f7d4a" stroke-width="5"/>

      // Both boughs grow up from the bow, and meet at the top.
      for side in [-1, 1] {
        for sprig in reverse 0..6 {
          <g transform="scale({side} 1) rotate({-12 - 27 * sprig}) translate(0 13)">
            <path d="M-1 0q6 2 10-7q-9-1-10 7z" fill="#4f9a58"/>
            <path d="M-1 0q3 7 12 3q-4-7-12-3z" fill="#7cc674"/>
          </g>
        }
      }
      for turn in [-66, 0, 66] {
        <g transform="rotate({turn}) translate(0 -13.5)">
          <path
            d="M0-3a2.2 2.2 0 1 1 2.9 2.1a2.2 2.2 0 1 1-1.1 3.3a2.2 2.2 0 1 1-3.6 0a2.2 2.2 0 1 1-1.1-3.3a2.2 2.2 0 1 1 2.9-2.1z"
            fill="#fffdf5"
          />
          <circle r="1.5" fill="#f2b53d" stroke="none"/>
        </g>
      }
    </g>
    <g class="ribbon" fill="#17121d" stroke="#b8aecb" stroke-width="0.9">
      <path d="M-1-10l-11 8l5 .5l1 3l6-8l6 8l1-3l5-.5l-11-8z"/>
      <path d="M0-10q-7-8-12-6q-2 5 0 10q6 1 12-4q6 5 12 4q2-5 0-10q-5-2-12 6z"/>
      <circle cy="-10" r="2.7"/>
    </g>
  </g>
}
