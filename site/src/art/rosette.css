.rosette { fill: #9ec5f0; }
.gold { fill: #ffcb2e; }
.star { fill: var(--ink); stroke: none; }
