pub view Rosette(...svg) {
  <svg viewBox="-20 -20 40 54" aria-hidden="true" ...>
    <path d="M-9 8-15 31-8 27-3 33 0 12 3 33 8 27 15 31 9 8Z" fill="#27548f"/>
    for petal in 0..12 {
      <circle cy="-13" r="5" transform="rotate({30 * petal})" fill="#3a72bd"/>
    }
    <circle r="11" fill="#f3c550" stroke="white" stroke-width="2"/>
    <path d="M0-7 2-2 7-2 3 1 4 6 0 3-4 6-3 1-7-2-2-2Z" fill="white"/>
  </svg>
}
