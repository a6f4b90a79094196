// The goat faces right, in a space that's 112 wide, with the ground at y = 100.
pub view Goat() {
  <g class="inked">
    <path d="M24 74v25h8l2-25M58 74v25h8l2-25" fill="#8d8794"/>
    <path d="M18 54 7 40q14-1 19 8z" fill="#b9b3bd"/>
    <path d="M14 64q0-18 20-18h26l10-18 18 10-10 26q-2 16-18 16H32q-18 0-18-16z" fill="#b9b3bd"/>
    <path d="M76 22Q72 2 54 6q12 4 14 20z" fill="#f6d58b"/>
    <path d="M90 48q0 12 5 17 6-8 5-19z" fill="white"/>
    <path d="M66 30q3-12 16-10 10 2 23 18 3 11-11 12-24-2-28-20z" fill="#d8d3da"/>
    <path d="M70 28q-14-2-19 9 14 3 19-9z" fill="#8d8794"/>
    <path d="M83 32h4M100 39h.1" stroke-width="4"/>
  </g>
}
