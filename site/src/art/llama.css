.cream { --wool: #fff8ea; --shade: #ead9bb; --muzzle: #f5e3c8; }
.caramel { --wool: #e9b677; --shade: #c98f4e; --muzzle: #fbe8cb; }
.smoke { --wool: #d5d6de; --shade: #adafbe; --muzzle: #f5f3f1; }
.rose { --wool: #f7d9cf; --shade: #deafa3; --muzzle: #fff3ec; }
.cocoa { --wool: #b5835f; --shade: #8f6143; --muzzle: #eed7bb; }

.wool { fill: var(--wool); }
.far .wool { fill: var(--shade); }
.muzzle { fill: var(--muzzle); stroke: none; }
.curls { fill: none; stroke: var(--shade); }
.inner-ear, .cheek { fill: #f08f8f; stroke: none; opacity: 0.6; }
.hoof { fill: #6b4f45; }
.pupil { fill: var(--ink); stroke: none; }
.shadow { fill: var(--ink); stroke: none; opacity: 0.14; }

.legs { transform-origin: 0 310px; }
.leg { transform-origin: 9px 0; }
.head { transform-origin: 216px 96px; }

.wary .ear { rotate: -22deg; }
.cross .ear, .haughty .ear { rotate: -58deg; }
.haughty .head { rotate: -17deg; }
.sitting .legs { scale: 1 0.1; opacity: 0; }
.sitting .trunk { translate: 0 52px; }

@media (prefers-reduced-motion: no-preference) {
  .ear, .head { transition: rotate 0.25s; }
  .legs { transition: scale 0.25s, opacity 0.25s; }
  .trunk { transition: translate 0.25s; }
  .sitting .trunk { transition: translate 0.4s cubic-bezier(0.6, 0, 0.5, 1.4); }
  .sitting .legs { transition: scale 0.25s ease-in, opacity 0s 0.25s; }
  .sitting .folded { animation: hidden 0.22s; }
  .walking .leg { animation: stride 0.7s ease-in-out 5; }
  .walking .out-of-step { animation-direction: reverse; }
  .walking .trunk { animation: bob 0.35s ease-in-out 10; }
}

@keyframes hidden { from, to { opacity: 0; } }
@keyframes stride { 25% { rotate: 16deg; } 75% { rotate: -16deg; } }
@keyframes bob { 50% { translate: 0 3px; } }
