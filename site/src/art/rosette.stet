import ../score { Rosette }

// A gold one has a star, so that it isn't told by its color alone.
pub view RosetteBadge(rosette: Rosette, ...svg) {
  <svg class="inked rosette {rosette.name}" viewBox="0 0 40 44" aria-hidden="true" ...>
    <path d="M12 28 8 42l7-3 5-7 5 7 7 3-4-14z"/>
    <path d={frill}/>
    if rosette == :gold {
      <path
        class="star"
        d="M20 7l2.9 7.5 8 .4-6.2 5.1 2.1 7.7L20 23.4l-6.8 4.3 2.1-7.7-6.2-5.1 8-.4z"
      />
    } else {
      <circle cx="20" cy="18" r="6" stroke-width="2"/>
    }
  </svg>
}

const frill = "M20 4a6 6 0 0 1 10 4 6 6 0 0 1 4 10 6 6 0 0 1-4 10 6 6 0 0 1-10 4 6 6 0 0 1-10-4"
  + " 6 6 0 0 1-4-10 6 6 0 0 1 4-10 6 6 0 0 1 10-4z"
